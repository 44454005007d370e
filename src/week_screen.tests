import test_tabs { css }
import server/scenarios { wait }
import ./main { play }
import ./office { entries_of, lea_and_ann, rows_of }

with scenarios, test_tabs

test "the totals follow the typing, and stay the same once the week is handed in" {
  play(() => {
    (lea, ann) = lea_and_ann()
    ann.hand_in("2027-02-01", "9 8 8 8 8")
    lea.accept(ann, "2027-02-01")
    lea.accept_as_due(ann, ["2027-02-08", "2027-02-15"])
    ann.hand_in("2027-02-22", "10 8 8 8 8")
    lea.accept(ann, "2027-02-22")

    // This leaves a blank week between one that's waiting and one that's accepted.
    for monday in ["2027-02-08", "2027-02-15"] { lea.reopen(ann, monday) }
    ann.hand_in("2027-02-08", "12 8 8 8 8")
    ann.save("2027-02-15", "_")

    tab = ann.client.open_tab("/weeks/{ann.id}/2027-02-15")
    tab.type("Hours on Monday", "7.5")
    tab.type("Time off on Tuesday", "Half day")
    tab.type("Hours on Tuesday", "3:10")
    tab.type("Time off on Wednesday", "Whole day")
    tab.click("Fill blank days as due")
    totals: List<Text> = [
      "26:40",
      "28:00",
      "−1:20",
      "−0:20",
      "Without 1 earlier week not accepted yet",
    ]
    expect tab.texts(css(".stats dd")) == totals

    tab.click("Hand in")
    expect tab.is_visible("Handed in") and tab.texts(css(".stats dd")) == totals
    expect rows_of(tab, 6) == [
      "Monday Feb 15 | 7:30 |  | 8:00 | −0:30 | +0:30",
      "Tuesday Feb 16 | 3:10 | Half day | 4:00 | −0:50 | −0:20",
      "Wednesday Feb 17 | – | Whole day | 0:00 |  | ",
      "Thursday Feb 18 | 8:00 |  | 8:00 | 0:00 | −0:20",
      "Friday Feb 19 | 8:00 |  | 8:00 | 0:00 | −0:20",
      "Saturday Feb 20 | – |  | 0:00 |  | ",
      "Sunday Feb 21 | – |  | 0:00 |  | ",
    ]
    expect tab.attribute(css(".crossing"), "aria-label") == "Reaches zero on Tuesday"

    tab.click("Take back to edit")
    expect tab.value("Hours on Monday") == "7:30"
  })
}

test "a crossing's mark is explained without a mouse" {
  play(() => {
    (_, ann) = lea_and_ann()
    tab = ann.client.open_tab("/weeks/{ann.id}/2027-02-01")
    expect not tab.is_visible("Touches or crosses zero")
    for button in ["Fill blank days as due", "Hand in"] {
      tab.click(button)
      expect tab.is_visible("Touches or crosses zero")
    }
  })
}

test "a mistake is explained, and what was typed stays" {
  play(() => {
    tab = lea_and_ann().1.client.open_tab("/")
    tab.click("My hours")
    tab.type("Hours on Monday", "8:75")
    tab.type("Hours on Tuesday", "-1")
    tab.click("Save")
    expect tab.has_text(css("form"), "such as 7:30 or 7.5")
      and tab.is_visible("A day has 0 to 24 hours.")

    tab.type("Hours on Monday", "8")
    tab.type("Hours on Tuesday", "8")
    tab.click("Save")
    expect tab.is_visible("Tuesday hasn't come yet, so leave its hours blank.")
    expect tab.value("Hours on Tuesday") == "8"
  })
}

test "filling blank days stops at today" {
  play(() => {
    (_, ann) = lea_and_ann()
    tab = ann.client.open_tab("/weeks/{ann.id}/2027-03-01")
    tab.click("Fill blank days as due")
    expect tab.value("Hours on Monday") == "8:00" and tab.value("Hours on Tuesday") == ""
  })
}

test "a 0 for a free day to come is saved as a blank, and leaves nothing unsaved" {
  play(() => {
    (_, ann) = lea_and_ann()
    tab = ann.client.open_tab("/weeks/{ann.id}/2027-03-01")
    for name in ["Monday", "Sunday"] { tab.type("Hours on {name}", "0") }
    tab.click("Save")
    expect tab.value("Hours on Sunday") == "" and ann.week("2027-03-01").entries == entries_of("0")
    tab.click("Next week")
    expect tab.address() == "/weeks/{ann.id}/2027-03-08"
  })
}

test "what to aim for takes in each day as it's saved" {
  play(() => {
    (lea, ann) = lea_and_ann()
    ann.hand_in("2027-02-01", "9:40 8 8 8 8")
    lea.accept(ann, "2027-02-01")
    tab = ann.client.open_tab("/weeks/{ann.id}/2027-03-01")
    expect tab.texts(css(".suggested")) == List.filled(5, Text("Aim for 7:50"))
    tab.type("Hours on Monday", "7:05")
    tab.click("Save")
    expect tab.texts(css(".suggested")) == List.filled(4, Text("Aim for 7:55"))
  })
}

test "unsaved hours aren't left behind by a slip, or carried into another week" {
  play(() => {
    (_, ann) = lea_and_ann()
    tab = ann.client.open_tab("/weeks/{ann.id}/2027-02-01")
    expect not tab.is_visible("Previous week")
    tab.type("Hours on Monday", "9")
    tab.click("Next week")
    expect tab.address() == "/weeks/{ann.id}/2027-02-01"
    tab.click("Save")
    tab.click("Next week")
    expect tab.address() == "/weeks/{ann.id}/2027-02-08" and tab.value("Hours on Monday") == ""
  })
}

test "a week is handed in once, whatever the network does" {
  play(() => {
    (_, ann) = lea_and_ann()
    tab = ann.client.open_tab("/weeks/{ann.id}/2027-02-01")
    tab.click("Fill blank days as due")
    tab.set_network(each(:lost_request(1), :lost_reply(1), :repeat(5s)))
    tab.click("Hand in")
    wait(45s)
    expect tab.texts(css(".history b")) == ["Ann handed it in"]
    expect ann.week("2027-02-01").entries == entries_of("8 8 8 8 8")
  })
}
