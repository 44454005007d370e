// The preview of a draft that's ready to hand in. Ann opens at +1:00 on March 1.
import test_tabs
import server/scenarios { wait }
import ./main { play }
import ./office { advice, day, figures, lengths, promises, starting_in_march }

with scenarios, test_tabs

test "the deadline that's promised for a ready draft is the one that accepting it gives" {
  play(() => {
    (lea, ann) = starting_in_march(1)
    wait(24h * 7)
    hours = each("7 8 8 8 8", "7 off off off off")
    ann.save("2027-03-01", hours)
    expect promises(ann.client.open_tab("/"), "Mar 21")
    ann.hand_in("2027-03-01", hours)
    lea.accept(ann, "2027-03-01")
    expect lea.ledger_of(ann).deadline == day("2027-03-21")
  })
}

test "a draft with a blank workday only counts the days that have hours" {
  play(() => {
    (_, ann) = starting_in_march(1)
    wait(24h * 7)
    ann.save("2027-03-01", "7 8 8 8")
    expect promises(ann.client.open_tab("/"), "Mar 18")
  })
}

test "the advice after a ready draft doesn't warn of a deadline that has moved" {
  play(() => {
    (_, ann) = starting_in_march(1, week_limit: 1)
    wait(24h * 7)
    ann.save("2027-03-01", "7 off off off off")
    ann.save("2027-03-08", "9")
    wait(24h)
    tab = ann.client.open_tab("/")
    expect promises(tab, "Mar 14")
    expect advice(tab)
      == "Work 15 minutes less on each of the next 4 workdays. That adds up to −1:00, and reaches zero on Mar 12, 2027."
  })
}

test "a ready draft's plans still count" {
  play(() => {
    (_, ann) = starting_in_march(1, week_limit: 1)
    wait(96h)
    ann.save("2027-03-01", "8 8 8 off 5 _@2")
    tab = ann.client.open_tab("/")
    expect promises(tab, "Mar 12") and lengths(tab) == "2:00 8:00 8:00 8:00 8:00 8:00"
  })
}

test "the promised deadline moves on as a ready draft's weekend ends, and the real one stays" {
  play(() => {
    (_, ann) = starting_in_march(1)
    wait(96h)
    ann.save("2027-03-01", "7 8 8 8 8")

    // These are what she's told from Friday to Monday.
    for promised in ["Mar 19", "Mar 19", "Mar 20", "Mar 21"] {
      tab = ann.client.open_tab("/")
      expect promises(tab, promised) and figures(tab).contains(" | Mar 14 | ")
      tab.close()
      wait(24h)
    }
  })
}
