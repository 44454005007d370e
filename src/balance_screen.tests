import test_tabs { BrowserTab, css }
import server/scenarios { becomes_true, kill, start, wait }
import ./agreements
import ./agreements { set_schedule }
import ./main { play }
import ./office {
  Colleague, badge, colleague, day_hours, figures, full_time, lengths, notices, rows_of,
  starting_in_march,
}
import ./weeks { Intent }

with scenarios, test_tabs

// Ann opens at +1:00, crosses to −0:30 on February 2, and ends her accepted weeks at −2:04. Her
// second week was reopened, and her fourth, which would cross on February 23, is waiting.
fn anns_february() -> (Colleague, Colleague) {
  lea = colleague("Lea", :lead)
  ann = lea.hire("Ann", opening: 60)
  ann.hand_in("2027-02-01", "8:30 6 8 8 8")
  ann.hand_in("2027-02-08", "8 8 8 8 18")
  ann.hand_in("2027-02-15", "off 7 8 8 7:26")
  ann.hand_in("2027-02-22", "9 10 8 8 8")
  for monday in ["2027-02-01", "2027-02-08", "2027-02-15"] { lea.accept(ann, monday) }
  lea.reopen(ann, "2027-02-08")
  (lea, ann)
}

test "an employee and their lead see the same figures, from accepted weeks alone" {
  play(() => {
    (lea, ann) = anns_february()
    kill()
    start([])
    for tab in [ann.client.open_tab("/"), lea.client.open_tab("/team/{ann.id}")] {
      expect tab.is_visible("40:00 a week · Back to zero within 6 weeks · Led by Lea")
      expect figures(tab)
        == "−2:04 | 2 past weeks not accepted yet | Feb 2 | 27 days ago | Mar 16 | In 15 days"
      expect notices(tab) == [
        "If the hours entered so far are accepted, the deadline will move to Apr 6, 2027. That leaves out returned weeks, which may change it.",
        "The week of Feb 8 was returned.",
      ]
      expect rows_of(tab, 6, ".weeks") == [
        "Mar 1 – Mar 7 | Not handed in | – | 40:00 | – | Not counted",
        "Feb 22 – Feb 28 | Handed in | 43:00 | 40:00 | +3:00 | Not counted",
        "Feb 15 – Feb 21 | Accepted | 30:26 | 32:00 | −1:34 | −2:04",
        "Feb 8 – Feb 14 | Returned | 50:00 | 40:00 | +10:00 | Not counted",
        "Feb 1 – Feb 7 | Accepted | 38:30 | 40:00 | −1:30 | −0:30",
      ]
    }
  })
}

test "a promised deadline comes true, unless the screen said what it left out" {
  play(() => {
    lea = colleague("Lea", :lead)
    ann = lea.hire("Ann", opening: 60)
    lea.accept_as_due(ann, ["2027-02-01"])
    ann.hand_in("2027-02-15", "6 8 8 8 8")

    // The earlier week is left as a draft, handed in, accepted or reopened.
    (hours, steps) = (each("8 8 8 8 8", "8 8 8 8 11", "5 8 8 8 8"), each(0..4))
    ann.save("2027-02-08", hours, if steps > 0 { :hand_in } else { :keep })
    if steps > 1 { lea.accept(ann, "2027-02-08") }
    if steps > 2 { lea.reopen(ann, "2027-02-08") }

    tab = ann.client.open_tab("/")
    promise = copy (notices(tab, "primary").first() else return)
    if ann.week("2027-02-08").status is :draft | :returned { ann.hand_in("2027-02-08", hours) }
    for monday in ["2027-02-08", "2027-02-15"] {
      if ann.week(monday).status is :handed_in { lea.accept(ann, monday) }
    }

    wait(4s)
    deadline = Text(figures(tab).split_text(" | ").list()[4])
    expect promise.contains("move to {deadline},") or promise.contains("leaves out")
    expect steps == 3 or not promise.contains("leaves out")
  })
}

test "an open screen follows an acceptance" {
  play(() => {
    (lea, ann) = anns_february()
    tab = ann.client.open_tab("/")
    lea.accept_as_due(ann, ["2027-02-08"])
    expect becomes_true(4s, () => tab.is_visible("1 past week not accepted yet"))
    lea.accept(ann, "2027-02-22")
    wait(4s)
    expect figures(tab) == "+0:56 | Up to date | Feb 23 | 6 days ago | Apr 6 | In 36 days"
  })
}

test "the heading and the suggestion follow new contracted hours" {
  play(() => {
    (lea, ann) = anns_february()
    set_schedule(lea, ann, "2027-03-01", "0 6 0 0 0 4 0")
    tab = ann.client.open_tab("/")
    expect tab.has_text(css("main > header"), "10:00 a week")
    tab.click("Accepted weeks")
    expect tab.texts(css(".way-back thead th")) == ["Tue", "Sat", "Week"]
    expect lengths(tab) == "6:25 4:25 6:25 4:25 6:24"
  })
}

test "a deadline is missed the day after it, and a late acceptance makes that good" {
  play(() => {
    (lea, ann) = anns_february()
    wait(24h * 15)
    on_the_day = ann.client.open_tab("/")
    expect badge(on_the_day) == "Due soon"
    on_the_day.close()

    wait(24h)
    tab = ann.client.open_tab("/")
    expect badge(tab) == "Overdue" and notices(tab)[0].contains("had to reach zero by Mar 16")
    lea.accept_as_due(ann, ["2027-02-08"])
    lea.accept(ann, "2027-02-22")
    expect becomes_true(4s, () => tab.is_visible("On track"))
  })
}

test "a newcomer waits for their lead, and then starts with an empty sheet" {
  play(() => {
    (lea, ann) = (colleague("Lea", :lead), colleague("Ann"))
    tab = ann.client.open_tab("/")
    expect tab.is_visible("Welcome, Ann") and tab.count(css("nav a")) == 0
    lea.client.send(Server.agreements.set_up(ann.id, full_time(lea.id, "2027-03-08")))
    expect becomes_true(4s, () => tab.is_visible("The first week hasn't begun yet."))
    expect figures(tab)
      == "0:00 | Up to date | None yet | Counting from Mar 8 | Apr 18 | In 48 days"
    wait(1s)
    tab.click("Enter hours")
    expect tab.address() == "/weeks/{ann.id}/2027-03-08"
  })
}

test "an agreement that starts a year from now has a way back, and a first week that opens" {
  play(() => {
    wait(24h * 5)
    ann = colleague("Lea", :lead).hire("Ann", "2028-03-06", opening: -300)
    tab = ann.client.open_tab("/")
    expect badge(tab) == "On track"
    expect tab.is_visible("Work 10 minutes more on each of the next 30 workdays.")
    tab.click("Enter hours")
    expect tab.is_visible("Week 10 of 2028")
  })
}

test "the suggestion skips time off, and adds up to the balance" {
  play(() => {
    (_, ann) = anns_february()
    ann.save("2027-03-08", "off off off off half")
    tab = ann.client.open_tab("/")

    // That's 124 minutes over eight days.
    tab.click("Accepted weeks")
    expect tab.is_visible("Work 15 to 19 minutes more on each of the next 8 workdays.")
    expect tab.is_visible("That adds up to +2:04, and reaches zero on Mar 16, 2027.")
    expect rows_of(tab, 6, ".way-back") == [
      "Mar 1 8:19 +0:19 | Mar 2 8:15 +0:15 | Mar 3 8:15 +0:15 | Mar 4 8:15 +0:15 | Mar 5 8:15 +0:15 | +1:19",
      " |  |  |  | Mar 12 4:15 +0:15 | +0:15",
      "Mar 15 8:15 +0:15 | Mar 16 8:15 +0:15 |  |  |  | +0:30",
    ]

    // The preview has 56 minutes to clear, which takes the first 12 of its 23 days.
    expect tab.is_visible("This leaves out +3:00 that's entered, but isn't accepted yet.")
    tab.click("Preview with entered hours")
    expect tab.is_visible("This counts +3:00 that isn't accepted yet, for a balance of +0:56.")
    expect tab.is_visible("Work 1 to 5 minutes less on 12 of the next 23 workdays.")
    expect tab.is_visible("That adds up to −0:56, and reaches zero on Mar 22, 2027.")
    expect figures(tab).starts_with("−2:04 | ")
  })
}

test "someone who works just what's suggested is at zero on its last day" {
  play(() => {
    lea = colleague("Lea", :lead)
    ann = lea.hire("Ann", opening: each(217, -433))
    first_tab = ann.client.open_tab("/")
    hours = lengths(first_tab).split(' ').list().map(it => Text(it))
    first_tab.close()

    wait(24h * 11)
    ann.hand_in("2027-03-01", hours[..5].join(" "))
    ann.hand_in("2027-03-08", hours[5..].join(" "))
    lea.accept_as_due(ann, ["2027-02-01", "2027-02-08", "2027-02-15", "2027-02-22"])
    for monday in ["2027-03-01", "2027-03-08"] { lea.accept(ann, monday) }
    tab = ann.client.open_tab("/")
    expect figures(tab) == "0:00 | Up to date | Mar 12 | Today | Apr 23 | In 42 days"
    expect tab.is_visible("At zero") and tab.is_visible("There's nothing to clear.")
  })
}

test "someone who keeps to the suggestion, and saves each day, isn't told that it's too late" {
  play(() => {
    lea = colleague("Lea", :lead)
    ann = lea.hire("Ann", opening: -1200)
    tab = ann.client.open_tab("/")
    expect tab.is_visible("Work 120 minutes more on each of the next 10 workdays.")
    expect tab.count(css(".way-back .alert")) == 0

    ann.save("2027-03-01", "10")
    wait(4s)
    expect badge(tab) == "On track" and notices(tab, "danger") == []
    expect lea.client.open_tab("/team").texts(css(".balances .badge")) == ["On track"]

    // The accepted balance's suggestion asks for Monday's minutes again, and so runs late.
    tab.click("Accepted weeks")
    expect tab.texts(css(".way-back .alert"))
      == ["This doesn't allow for the +2:00 that's already entered, so go by the preview instead."]
    tab.click("Preview with entered hours")
    expect tab.is_visible("Work 120 minutes more on each of the next 9 workdays.")
    expect tab.count(css(".way-back .alert")) == 0
  })
}

test "the screen opens on the preview, and the figures at the top stay the accepted ones" {
  play(() => {
    lea = colleague("Lea", :lead)
    ann = lea.hire("Ann", "2027-02-22", week_limit: 3, opening: -600)
    ann.hand_in("2027-02-22", "9 9 9 9 9")
    for tab in [ann.client.open_tab("/"), lea.client.open_tab("/team/{ann.id}")] {
      expect tab.is_visible("Work 30 minutes more on each of the next 10 workdays.")
      expect figures(tab).starts_with("−10:00 | ")
      tab.click("Accepted weeks")
      expect tab.is_visible("Work 60 minutes more on each of the next 10 workdays.")
    }

    expect lea.client.open_tab("/team").texts(css(".balances .signed")) == ["−10:00"]
  })
}

test "the first suggestion clears just what's left, however and whenever the hours were entered" {
  play(() => {
    (opening, hours, intent) = (each(-600, 600), each(7, 9), each(Intent.keep, :hand_in))
    lea = colleague("Lea", :lead)
    ann = lea.hire("Ann", opening: opening)
    already_open = ann.client.open_tab("/")
    ann.save("2027-02-22", "{hours} 8 8 8 8", intent)
    wait(4s)

    left = opening + (hours - 8) * 60
    for tab in [already_open, ann.client.open_tab("/"), lea.client.open_tab("/team/{ann.id}")] {
      expect left + lengths(tab).words().list().sum(it => day_hours(it).minutes - 8 * 60) == 0
    }
  })
}

test "a few minutes are cleared before the deadline" {
  play(() => {
    tab = colleague("Lea", :lead).hire("Ann", opening: 3).client.open_tab("/")
    expect tab.is_visible("Work 3 minutes less on 1 of the next 10 workdays.")
    expect tab.is_visible("That adds up to −0:03, and reaches zero on Mar 1, 2027.")
  })
}

test "a shortfall that can't be cleared in time says so" {
  play(() => {
    lea = colleague("Lea", :lead)
    late = lea.hire("Ann", opening: -1500).client.open_tab("/")
    expect late.is_visible("Too few workdays are left to clear this balance by Mar 14, 2027.")
    expect late.is_visible("Work 100 minutes more on each of the next 15 workdays.")
    expect late.has_text(css(".way-back"), "on Mar 19, 2027, which is after the deadline.")
    hopeless = lea.hire("Bo", opening: -60_000).client.open_tab("/")
    expect hopeless.is_visible("The coming year has too few workdays to clear this balance.")
  })
}

// Ann has this week to clear her opening balance, and half of its Friday off.
fn ann_with_a_half_day(opening_hours: Int) -> Colleague {
  (_, ann) = starting_in_march(opening_hours, week_limit: 1)
  ann.save("2027-03-01", "_ _ _ _ half")
  ann
}

test "a half day off can grow by two hours" {
  play(() => {
    tab = ann_with_a_half_day(-10).client.open_tab("/")
    expect lengths(tab) == "10:00 10:00 10:00 10:00 6:00"
    expect badge(tab) == "Due soon"
  })
}

test "a balance that would need more of a half day off is out of reach" {
  play(() => {
    tab = ann_with_a_half_day(-14).client.open_tab("/")
    expect tab.texts(css(".suggested-day"))[4] == "Mar 5 5:25 +1:25"
    expect badge(tab) == "Out of reach"
    expect tab.is_visible("Work 80 to 85 minutes more on each of the next 10 workdays.")
    expect tab.has_text(css(".way-back"), "reaches zero on Mar 12, 2027")
    tab.click("Enter hours")
    expect tab.texts(css(".suggested"))[3..] == ["Aim for 9:25", "Aim for 5:25"]
  })
}

fn drawn(tab: BrowserTab, selector: Str, attribute: Str) -> Text {
  tab.attribute(css(selector), attribute) else panic("it's drawn")
}

// A point is the days since January 31, and then the minutes below zero.
test "the chart draws each accepted day, the crossing, the deadline and the way back" {
  play(() => {
    (_, ann) = anns_february()
    ann.save("2027-03-08", "off off off off half")
    tab = ann.client.open_tab("/")
    tab.click("Accepted weeks")
    first_week = "1,-90 2,30 3,30 4,30 5,30 6,30 7,30"
    third_week = "15,30 16,90 17,90 18,90 19,124 20,124 21,124"
    for side in [".above polyline", ".below polyline"] {
      expect drawn(tab, side, "points") == "0,-60 {first_week} 14,30 {third_week}"
    }

    expect drawn(tab, ".suggestion polyline", "points")
      == "21,124 28,124 29,105 30,90 31,75 32,60 33,45 39,45 40,30 42,30 43,15 44,0"

    // The chart is 46 days wide, and runs from +2:00 down to −3:00.
    expect tab.texts(css(".level")) == ["+2:00", "+1:00", "0:00", "−1:00", "−2:00", "−3:00"]
    expect tab.texts(css(".date")) == ["Feb 1", "Feb 15", "Mar 1", "Mar 15"]
    expect drawn(tab, ".above", "viewBox") == "0 -120 46 120"
    expect drawn(tab, ".below", "viewBox") == "0 0 46 180"
    expect drawn(tab, ".suggestion", "viewBox") == "0 -120 46 300"
    expect drawn(tab, ".zero", "style").contains("top: 40")
    crossing = drawn(tab, ".dot.latest", "style")
    expect crossing.contains("left: 4.35%") and crossing.contains("top: 50%")
    expect drawn(tab, ".today", "style").contains("left: 63.04%")
    expect drawn(tab, ".deadline", "style").contains("left: 95.65%")
  })
}

test "a long history is charted from three months back, unless all of it is asked for" {
  play(() => {
    lea = colleague("Lea", :lead)
    ann = lea.hire("Ann", "2026-06-01")
    set_schedule(lea, ann, "2026-06-08", "0 0 0 0 0 0 0")
    set_schedule(lea, ann, "2027-02-22", "8 8 8 8 8 0 0")
    ann.hand_in("2026-06-01", "9 8 8 8 8")
    ann.hand_in("2027-02-22", "6 8 8 8 8")
    for monday in ["2026-06-01", "2027-02-22"] { lea.accept(ann, monday) }

    tab = ann.client.open_tab("/")
    expect tab.texts(css(".date"))[0] == "Nov 30"
    level = List.filled_by(84, i => "{i},-60").join(" ")
    expect drawn(tab, ".above polyline", "points").starts_with("{level} 84,60")
    tab.click("All")
    expect tab.texts(css(".date"))[0] == "Jun 1"
  })
}
