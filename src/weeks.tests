import server/scenarios { kill, start, wait }
import ./main { play }
import ./office { colleague, day, entries_of, from_blank, lea_and_ann, starting_in_march }

with scenarios

test "a week is saved, handed in, taken back and changed" {
  play(() => {
    (_, ann) = lea_and_ann()
    ann.save("2027-02-01", "8 9")
    expect ann.week("2027-02-04").entries == entries_of("8 9")
    ann.hand_in("2027-02-01", "8 9 8 8 off")
    expect ann.save("2027-02-01", "9") fails e and e.message.contains("take it back first")

    seen = Seen.of(ann.week("2027-02-01").version)
    ann.client.send(Server.weeks.take_back(seen))
    expect ann.client.send(Server.weeks.take_back(seen)) fails e
      and e.message == "You already have this week back."
    ann.hand_in("2027-02-01", "9 9 8 8 off")
    expect ann.client.send(Server.weeks.take_back(seen)) fails e and e.code == "changed_elsewhere"
    expect ann.week("2027-02-01").history.map(it => it.step)
      == [:handed_in, :taken_back, :handed_in]
  })
}

test "any date in a week stands for that week, so no day is counted twice" {
  play(() => {
    (_, ann) = lea_and_ann()
    ann.hand_in("2027-02-03", "8 8 8 8 8")
    expect ann.week("2027-02-01").status is :handed_in
  })
}

test "a week with a blank workday can't be handed in" {
  play(() => {
    (_, ann) = lea_and_ann()
    for hours in ["8 8 _ 8 8", "8 8 half 8 8"] {
      expect ann.hand_in("2027-02-01", hours) fails e
        and e.message.starts_with("Enter Wednesday's hours")
    }
  })
}

test "hours wait for their day, but time off can be entered ahead" {
  play(() => {
    (_, ann) = lea_and_ann()
    for hours in ["8 8", "8 0"] {
      expect ann.save("2027-03-01", hours) fails e
        and e.message.starts_with("Tuesday hasn't come yet")
    }

    expect ann.hand_in("2027-03-01", "8") fails e
      and e.message.contains("hand this week in on Friday")
    ann.save("2027-03-08", "off off off off off")
    expect ann.hand_in("2027-03-08", "off off off off off") fails e
      and e.message.contains("before it has begun")
    wait(96h)
    ann.hand_in("2027-03-01", "8 8 8 8 8 0 0")
    expect ann.week("2027-03-01").entries == entries_of("8 8 8 8 8")
  })
}

test "today is the date in the server's time zone" {
  play(() => {
    (_, ann) = lea_and_ann()
    start(["TZ=HST10"])
    expect ann.save("2027-03-01", "8") fails e and e.message.starts_with("Monday hasn't come yet")
    wait(1h)
    ann.save("2027-03-01", "8")
  })
}

test "there are no weeks outside an agreement, or without one" {
  play(() => {
    (_, ann) = lea_and_ann()
    change = from_blank(entries_of("off"))
    for date in ["0000-01-01", "2027-01-31", "2028-03-06", "9999-12-31"] {
      expect ann.client.send(Server.weeks.save(day(date), change, :keep)) fails e
        and e.message.starts_with("That week is")
    }

    expect colleague("Bo").client.send(Server.weeks.save(day("2027-02-01"), change, :keep)) fails e
      and e.message == "A team lead has to set up your hours first."
  })
}

test "a device that's behind can't overwrite newer hours" {
  play(() => {
    (_, ann) = lea_and_ann()
    ann.save("2027-02-01", "8 9")
    stale = Server.weeks.save(day("2027-02-01"), from_blank(entries_of("7")), :keep)
    expect ann.client.send(stale) fails e and e.code == "changed_elsewhere"
  })
}

test "a week is handed in once, even if it's sent again after the server is killed" {
  play(() => {
    (_, ann) = lea_and_ann()
    same_call = ann.client.with_header("idempotency-key", "k1")
    handing_in = Server.weeks.save(day("2027-02-01"), from_blank(entries_of("8 8 8 8 9")), :hand_in)
    _ = same_call.send(handing_in)
    kill()
    start([])
    _ = same_call.send(handing_in)
    expect ann.week("2027-02-01").history.size == 1
    expect ann.week("2027-02-01").entries == entries_of("8 8 8 8 9")
  })
}

test "any day from today on can be planned, changed and cleared, as far ahead as time off goes" {
  play(() => {
    (_, ann) = starting_in_march(0)
    for monday in ["2027-03-01", "2028-02-28"] {
      for plans in ["_@0 off@3 half@2 _ _ _@24 _@0:01", "_@4 off", "_"] {
        ann.save(monday, plans)
        expect ann.week(monday).entries == entries_of(plans)
      }
    }

    expect ann.save("2028-03-06", "_@0") fails e and e.message == "That week is over a year away."
  })
}

test "once a day is over, its plan can only be kept or cleared" {
  play(() => {
    (_, ann) = starting_in_march(8)
    ann.save("2027-03-01", "8 _@0")
    wait(48h)
    expect ann.save("2027-03-01", "8 _@4") fails e
      and e.message == "Tuesday is over, so its plan can only be cleared."
    expect ann.save("2027-03-01", "8@8 _@0") fails e and e.message.starts_with("Monday is over")

    ann.save("2027-03-01", "8 0@0 _@5")
    kill()
    start([])
    expect ann.week("2027-03-01").entries == entries_of("8 0@0 _@5")
    ann.save("2027-03-01", "8 0")
    expect ann.save("2027-03-01", "8 0@0") fails e and e.message.starts_with("Tuesday is over")
  })
}

test "a plan isn't hours, and can't be changed in a week that's handed in or accepted" {
  play(() => {
    (lea, ann) = starting_in_march(0)
    wait(96h)
    expect ann.hand_in("2027-03-01", "8 8 8 8 _@0 _@2") fails e
      and e.message.starts_with("Enter Friday's hours")
    ann.hand_in("2027-03-01", "8 8 8 8 0@0 _@2")
    expect ann.save("2027-03-01", "8 8 8 8 0@0 _@3") fails e and e.message.contains("handed in")
    lea.accept(ann, "2027-03-01")
    expect ann.save("2027-03-01", "8 8 8 8 0@0") fails e and e.message.contains("been accepted")
    expect ann.week("2027-03-01").entries == entries_of("8 8 8 8 0@0 _@2")
    expect lea.ledger_of(ann).balance == -8 * 60
  })
}

test "a device that's behind can't wipe out a plan" {
  play(() => {
    (_, ann) = starting_in_march(0)
    ann.save("2027-03-01", "_ _@0")
    stale = Server.weeks.save(day("2027-03-01"), from_blank(entries_of("7")), :keep)
    expect ann.client.send(stale) fails e and e.code == "changed_elsewhere"
  })
}

test "a save doesn't blank a 0 that was saved already, if its day is ahead again" {
  play(() => {
    (_, ann) = starting_in_march(0)
    wait(24h * 5)
    ann.save("2027-03-01", "8 8 8 8 8 0")
    start(["TZ=HST10"])
    expect ann.save("2027-03-01", "9 8 8 8 8 0") fails e
      and e.message == "Saturday hasn't come yet, so leave its hours blank."
    ann.save("2027-03-01", "9 8 8 8 8")
  })
}

test "a hand-in with several faults is refused for the first, and saves nothing" {
  play(() => {
    (_, ann) = starting_in_march(0)
    wait(48h)
    blank = ann.week("2027-03-01")
    for (hours, refusal) in [
      ("_@4 _ _ _ 8", "Friday hasn't come yet, so leave its hours blank."),
      ("_@4", "Monday is over, so its plan can only be cleared."),
      ("8 8 8", "You can hand this week in on Friday, its last workday."),
      ("_ 8 8 off off", "Enter Monday's hours, even if that's 0, or mark it as time off."),
    ] {
      expect ann.hand_in("2027-03-01", hours) fails e and e.message == refusal
      expect ann.week("2027-03-01") == blank
    }
  })
}
