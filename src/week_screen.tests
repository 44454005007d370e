import test_tabs { css }
import server/scenarios { wait }
import ../share/dates { weekday_names }
import ./balances
import ./main { play }
import ./office { day, entries_of, lea_and_ann, rows_of, starting_in_march }

with scenarios, test_tabs

test "the totals follow the typing, and stay the same once the week is handed in" {
  play(() => {
    (lea, ann) = lea_and_ann()
    ann.hand_in("2027-02-01", "9 8 8 8 8")
    lea.accept(ann, "2027-02-01")
    lea.accept_as_due(ann, ["2027-02-08", "2027-02-15"])
    ann.hand_in("2027-02-22", "10 8 8 8 8")
    lea.accept(ann, "2027-02-22")

    // This leaves a blank week between one that's waiting and one that's accepted.
    for monday in ["2027-02-08", "2027-02-15"] { lea.reopen(ann, monday) }
    ann.hand_in("2027-02-08", "12 8 8 8 8")
    ann.save("2027-02-15", "_")

    tab = ann.client.open_tab("/weeks/{ann.id}/2027-02-15")
    tab.type("Hours on Monday", "7.5")
    tab.type("Time off on Tuesday", "Half day")
    tab.type("Hours on Tuesday", "3:10")
    tab.type("Time off on Wednesday", "Whole day")
    tab.click("Fill blank days as due")
    totals: List<Text> = [
      "26:40",
      "28:00",
      "−1:20",
      "−0:20",
      "Without 1 earlier week not accepted yet",
    ]
    expect tab.texts(css(".stats dd")) == totals

    tab.click("Hand in")
    expect tab.is_visible("Handed in") and tab.texts(css(".stats dd")) == totals
    expect rows_of(tab, 6) == [
      "Monday Feb 15 | 7:30 |  | 8:00 | −0:30 | +0:30",
      "Tuesday Feb 16 | 3:10 | Half day | 4:00 | −0:50 | −0:20",
      "Wednesday Feb 17 | – | Whole day | 0:00 |  | ",
      "Thursday Feb 18 | 8:00 |  | 8:00 | 0:00 | −0:20",
      "Friday Feb 19 | 8:00 |  | 8:00 | 0:00 | −0:20",
      "Saturday Feb 20 | – |  | 0:00 |  | ",
      "Sunday Feb 21 | – |  | 0:00 |  | ",
    ]
    expect tab.attribute(css(".crossing"), "aria-label") == "Reaches zero on Tuesday"

    tab.click("Take back to edit")
    expect tab.value("Hours on Monday") == "7:30"
  })
}

test "a crossing's mark is explained without a mouse" {
  play(() => {
    (_, ann) = lea_and_ann()
    tab = ann.client.open_tab("/weeks/{ann.id}/2027-02-01")
    expect not tab.is_visible("Touches or crosses zero")
    for button in ["Fill blank days as due", "Hand in"] {
      tab.click(button)
      expect tab.is_visible("Touches or crosses zero")
    }
  })
}

test "a mistake is explained, and what was typed stays" {
  play(() => {
    tab = lea_and_ann().1.client.open_tab("/")
    tab.click("My hours")
    tab.type("Hours on Monday", "8:75")
    tab.type("Hours on Tuesday", "-1")
    tab.click("Save")
    expect tab.has_text(css("form"), "such as 7:30 or 7.5")
      and tab.is_visible("A day has 0 to 24 hours.")

    tab.type("Hours on Monday", "8")
    tab.type("Hours on Tuesday", "8")
    tab.click("Save")
    expect tab.is_visible("Tuesday hasn't come yet, so leave its hours blank.")
    expect tab.value("Hours on Tuesday") == "8"
  })
}

test "filling blank days stops at today" {
  play(() => {
    (_, ann) = lea_and_ann()
    tab = ann.client.open_tab("/weeks/{ann.id}/2027-03-01")
    tab.click("Fill blank days as due")
    expect tab.value("Hours on Monday") == "8:00" and tab.value("Hours on Tuesday") == ""
  })
}

test "a 0 for a free day to come is saved as a blank, and leaves nothing unsaved" {
  play(() => {
    (_, ann) = lea_and_ann()
    tab = ann.client.open_tab("/weeks/{ann.id}/2027-03-01")
    for name in ["Monday", "Sunday"] { tab.type("Hours on {name}", "0") }
    tab.click("Save")
    expect tab.value("Hours on Sunday") == "" and ann.week("2027-03-01").entries == entries_of("0")
    tab.click("Next week")
    expect tab.address() == "/weeks/{ann.id}/2027-03-08"
  })
}

test "what to aim for takes in each day as it's saved" {
  play(() => {
    (lea, ann) = lea_and_ann()
    ann.hand_in("2027-02-01", "9:40 8 8 8 8")
    lea.accept(ann, "2027-02-01")
    tab = ann.client.open_tab("/weeks/{ann.id}/2027-03-01")
    expect tab.texts(css(".suggested")) == List.filled(5, Text("Aim for 7:50"))
    tab.type("Hours on Monday", "7:05")
    tab.click("Save")
    expect tab.texts(css(".suggested")) == List.filled(4, Text("Aim for 7:55"))
  })
}

test "unsaved hours aren't left behind by a slip, or carried into another week" {
  play(() => {
    (_, ann) = lea_and_ann()
    tab = ann.client.open_tab("/weeks/{ann.id}/2027-02-01")
    expect not tab.is_visible("Previous week")
    tab.type("Hours on Monday", "9")
    tab.click("Next week")
    expect tab.address() == "/weeks/{ann.id}/2027-02-01"
    tab.click("Save")
    tab.click("Next week")
    expect tab.address() == "/weeks/{ann.id}/2027-02-08" and tab.value("Hours on Monday") == ""
  })
}

test "a week is handed in once, whatever the network does" {
  play(() => {
    (_, ann) = lea_and_ann()
    tab = ann.client.open_tab("/weeks/{ann.id}/2027-02-01")
    tab.click("Fill blank days as due")
    tab.set_network(each(:lost_request(1), :lost_reply(1), :repeat(5s)))
    tab.click("Hand in")
    wait(45s)
    expect tab.texts(css(".history b")) == ["Ann handed it in"]
    expect ann.week("2027-02-01").entries == entries_of("8 8 8 8 8")
  })
}

test "a day is planned on the form, and its lead sees the plan but has no field for it" {
  play(() => {
    (lea, ann) = starting_in_march(-14)
    tab = ann.client.open_tab("/weeks/{ann.id}/2027-03-01")
    for length in ["24:01", "−1:00"] {
      tab.type("Plan for Saturday", length)
      tab.click("Save")
      expect tab.is_visible("A day has 0 to 24 hours.")
      expect not ann.week("2027-03-01").entries.has_plans()
    }

    tab.type("Plan for Saturday", "5")
    tab.type("Plan for Friday", "0")
    tab.type("Time off on Friday", "Whole day")
    tab.click("Save")
    expect ann.week("2027-03-01").entries == entries_of("_ _ _ _ off@0 _@5")
    expect tab.texts(css(".stats dd")) == ["0:00", "32:00", "0:00", "−14:00"]

    leas = lea.client.open_tab("/weeks/{ann.id}/2027-03-01")
    expect leas.count(css("main input")) == 0
    expect rows_of(leas, 6)[3..6] == [
      "Thursday Mar 4 | – |  | 8:00 |  | ",
      "Friday Mar 5 | – Planned 0:00 | Whole day | 0:00 |  | ",
      "Saturday Mar 6 | – Planned 5:00 |  | 0:00 |  | ",
    ]

    tab.type("Plan for Saturday", "")
    tab.click("Save")
    expect ann.week("2027-03-01").entries == entries_of("_ _ _ _ off@0")
  })
}

test "a plan that's over can't be changed, and filling blank days types it" {
  play(() => {
    (_, ann) = starting_in_march(8)
    ann.save("2027-03-01", "8 _@0")
    wait(48h)
    tab = ann.client.open_tab("/weeks/{ann.id}/2027-03-01")
    expect not tab.is_visible("Plan for Monday") and tab.is_visible("Plan for Wednesday")
    tab.type("Plan for Tuesday", "4")
    tab.click("Save")
    expect tab.is_visible("Tuesday is over, so its plan can only be cleared.")

    tab.type("Plan for Tuesday", "0")
    tab.click("Fill blank days")
    expect tab.value("Hours on Tuesday") == "0:00" and tab.value("Hours on Wednesday") == "8:00"
    tab.click("Save")
    expect ann.week("2027-03-01").entries == entries_of("8 0@0 8")
    shown = ann.client.send(Server.balances.show(ann.id))
    expect shown.preview.map(it => (it.ledger.balance, it.ledger.last_crossing))
      == some((0, some(day("2027-03-03"))))
    expect shown.accepted.ledger.balance == 8 * 60
  })
}

test "filling blank days types a free day's plan, but none on a whole day off or a day to come" {
  play(() => {
    (_, ann) = starting_in_march(0)
    ann.save("2027-03-01", "7@6 off@3 half@2 half _ _@5 _@1")
    wait(24h * 5)
    tab = ann.client.open_tab("/weeks/{ann.id}/2027-03-01")
    tab.click("Fill blank days")
    expect weekday_names.map(name => tab.value("Hours on {name}"))
      == ["7:00", "", "2:00", "4:00", "8:00", "5:00", ""]
  })
}

test "a plan that's typed before midnight, and sent after it, can still be cleared" {
  play(() => {
    (_, ann) = starting_in_march(0)
    wait(14h + 58m)
    tab = ann.client.open_tab("/weeks/{ann.id}/2027-03-01")
    tab.type("Plan for Monday", "4")
    wait(3m)
    tab.click("Save")
    expect tab.is_visible("Monday is over, so its plan can only be cleared.")
    tab.type("Plan for Monday", "")
    tab.type("Hours on Monday", "4")
    tab.click("Save")
    expect ann.week("2027-03-01").entries == entries_of("4")
  })
}

test "a lead who has a week open is told that its plan changed" {
  play(() => {
    (lea, ann) = starting_in_march(0)
    wait(96h)
    ann.hand_in("2027-03-01", "8 8 8 8 8")
    tab = lea.client.open_tab("/weeks/{ann.id}/2027-03-01")
    ann.take_back("2027-03-01")
    ann.hand_in("2027-03-01", "8 8 8 8 8 _@2")
    wait(4s)
    expect tab.texts(css(".changes li"))
      == ["Saturday was 0:00 of 0:00, and is now 0:00 of 0:00 with 2:00 planned."]
    expect not tab.is_visible("Accept")
  })
}

test "the hours to aim for keep each plan, and make up for it on the other days" {
  play(() => {
    (_, ann) = starting_in_march(2)
    tab = ann.client.open_tab("/weeks/{ann.id}/2027-03-01")
    tab.type("Plan for Thursday", "8")
    tab.type("Plan for Friday", "0")
    tab.click("Save")
    expect tab.texts(css(".suggested"))
      == ["Aim for 8:45", "Aim for 8:45", "Aim for 8:45", "Aim for 8:00", "Aim for 0:00"]
  })
}
