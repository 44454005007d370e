// The balance's screen, once days are planned.
import test_tabs { BrowserTab, css }
import time { Date }
import server/scenarios { wait }
import ./balances
import ./main { play }
import ./office {
  Colleague, advice, badge, day, figures, lengths, notices, rows_of, starting_in_march,
}

with scenarios, test_tabs

fn later_plans(tab: BrowserTab) -> List<Text> { rows_of(tab, 3, ".later-plans") }

test "a planned day off clears a surplus once, and moves no figure" {
  play(() => {
    (_, ann) = starting_in_march(8)
    tab = ann.client.open_tab("/")
    unplanned = "Work 45 to 50 minutes less on each of the next 10 workdays. That adds up to −8:00, and reaches zero on Mar 12, 2027."
    expect advice(tab) == unplanned

    ann.save("2027-03-08", "_ _ _ _ _@0")
    wait(4s)
    expect advice(tab)
      == "The planned day comes to −8:00. Work what's due on each of the other 9 workdays. That adds up to −8:00, and reaches zero on Mar 12, 2027."
    expect lengths(tab) == "8:00 ".repeat(9) + "0:00"
    expect tab.texts(css(".suggested-day")).filter(it => it.contains("Planned"))
      == ["Mar 12 0:00 −8:00 Planned"]
    expect figures(tab)
      == "+8:00 | Up to date | None yet | Counting from Mar 1 | Mar 14 | In 13 days"
    expect tab.count(css(".later-plans")) == 0 and not tab.is_visible("Accepted weeks")

    ann.save("2027-03-08", "_ _ _ _ _@3")
    wait(4s)
    expect advice(tab)
      .starts_with("The planned day comes to −5:00. Work 20 minutes less on each of the other 9 ")

    ann.save("2027-03-08", "_")
    ann.save("2027-03-15", "_ _ _ _ _@0")
    wait(4s)
    expect advice(tab) == unplanned and later_plans(tab) == ["Fri, Mar 19, 2027 | 0:00 | −8:00"]
    tab.click("Fri, Mar 19, 2027")
    expect tab.address() == "/weeks/{ann.id}/2027-03-15"
  })
}

test "the advice names the first crossing, and the chart goes through the plan" {
  play(() => {
    (_, ann) = starting_in_march(2)
    ann.save("2027-03-01", "_ _ _ _ _@0")
    tab = ann.client.open_tab("/")
    expect advice(tab)
      == "The planned day comes to −8:00. Work 40 minutes more on each of the other 9 workdays. That adds up to −2:00, and crosses zero on Mar 5, 2027."

    // A point is the days since February 28, and then the minutes below zero.
    expect tab.attribute(css(".suggestion polyline"), "points")
      == "0,-120 1,-160 2,-200 3,-240 4,-280 5,200 7,200 8,160 9,120 10,80 11,40 12,0"
    expect tab.texts(css(".level")) == ["+6:00", "+4:00", "+2:00", "0:00", "−2:00", "−4:00"]
  })
}

test "a balance of zero has a way back when any plan counts" {
  play(() => {
    (_, ann) = starting_in_march(0)
    tab = ann.client.open_tab("/")
    expect advice(tab) == "There's nothing to clear." and not tab.is_visible("Suggested")

    ann.save("2027-03-15", "_@6")
    wait(4s)
    expect advice(tab).starts_with("Work what's due on each of the next 10 workdays.")
    expect later_plans(tab) == ["Mon, Mar 15, 2027 | 6:00 | −2:00"]

    ann.save("2027-03-01", "_ _ _ _ _@0")
    wait(4s)
    expect badge(tab) == "At zero" and tab.is_visible("Suggested")
    expect lengths(tab) == "8:55 8:55 8:55 8:55 0:00 8:55 8:55 8:50 8:50 8:50"
    expect advice(tab).ends_with("That adds up to 0:00, and crosses zero on Mar 5, 2027.")
  })
}

test "a shortfall is cleared before the plans, if it can't be with them" {
  play(() => {
    (_, ann) = starting_in_march(-5, week_limit: 1)
    ann.save("2027-03-01", "_ _ _ _@0 _@0")
    tab = ann.client.open_tab("/")
    expect badge(tab) == "Due soon" and lengths(tab) == "9:40 9:40 9:40"
    expect later_plans(tab)
      == ["Thu, Mar 4, 2027 | 0:00 | −8:00", "Fri, Mar 5, 2027 | 0:00 | −8:00"]
  })
}

test "plans that put a balance out of reach do so for the lead too, with a warning" {
  play(() => {
    (lea, ann) = starting_in_march(-7, week_limit: 1)
    (tab, team) = (ann.client.open_tab("/"), lea.client.open_tab("/team"))
    expect badge(tab) == "Due soon" and team.texts(css(".balances .badge")) == ["Due soon"]

    ann.save("2027-03-01", "_ _ _ _@0 _@0")
    wait(4s)
    expect badge(tab) == "Out of reach" and team.texts(css(".balances .badge")) == ["Out of reach"]
    expect advice(tab)
      == "The planned days come to −16:00. Work 105 to 110 minutes more on each of the other 13 workdays. That adds up to +7:00, and reaches zero on Mar 19, 2027, which is after the deadline."
  })
}

test "a suggestion that runs late has no warning if it crosses zero in time" {
  play(() => {
    (_, ann) = starting_in_march(3, week_limit: 1)
    ann.save("2027-03-01", "_@0 _@0")
    tab = ann.client.open_tab("/")
    expect badge(tab) == "Due soon"
    expect lengths(tab) == "0:00 0:00 9:40 9:40 9:40 9:40 9:35 9:35 9:35 9:35"
    expect advice(tab).ends_with("That adds up to −3:00, and crosses zero on Mar 1, 2027.")
  })
}

test "a planned Saturday gets a column in the calendar" {
  play(() => {
    (_, ann) = starting_in_march(-14, week_limit: 1)
    ann.save("2027-03-01", "_ _ _ _ _ _@5")
    tab = ann.client.open_tab("/")
    expect badge(tab) == "Due soon"
    expect rows_of(tab, 7, ".way-back")[0]
      .ends_with("Mar 5 9:45 +1:45 | Mar 6 5:00 +5:00 Planned | +14:00")
    expect advice(tab).ends_with("reaches zero on Mar 6, 2027.")
  })
}

test "both tabs keep the plans" {
  play(() => {
    (lea, ann) = starting_in_march(8)
    ann.save("2027-03-01", "10@6 _ _ _ _@0")
    tab = lea.client.open_tab("/team/{ann.id}")
    expect lengths(tab) == "7:45 7:45 7:45 0:00 7:45 7:45 7:45 7:45 7:45"
    tab.click("Accepted weeks")
    expect lengths(tab) == "8:00 8:00 8:00 0:00 8:00 8:00 8:00 8:00 8:00"
  })
}

test "plans are still listed when there's no suggestion" {
  play(() => {
    (_, ann) = starting_in_march(-1000)
    ann.save("2027-03-01", "_@9")
    tab = ann.client.open_tab("/")
    expect advice(tab)
      == "The coming year has too few workdays to clear this balance and keep the plans."
    expect later_plans(tab) == ["Mon, Mar 1, 2027 | 9:00 | +1:00"]
  })
}

test "a planned day that's over no longer counts, and the screen asks for its hours" {
  play(() => {
    (_, ann) = starting_in_march(8)
    ann.save("2027-03-01", "8 _@0")
    wait(48h)
    tab = ann.client.open_tab("/")
    expect notices(tab) == ["Mar 2 was planned, and still needs its hours in the week of Mar 1."]
    expect advice(tab).starts_with("Work 60 minutes less on each of the next 8 workdays.")

    tab.click("the week of Mar 1")
    tab.click("Fill blank days")
    tab.click("Save")
    tab.visit("/")
    expect notices(tab, "warning") == []
  })
}

test "the earliest planned day that needs its hours is named, in a week that can be edited" {
  play(() => {
    (lea, ann) = starting_in_march(0)
    ann.save("2027-03-01", "_ off@3 _@8 _ _ _@0 _@2")
    ann.save("2027-03-08", "_@0 _@0")
    wait(24h * 8)
    expect awaiting_hours(ann) == day("2027-03-03")
    ann.save("2027-03-01", "8 off@3 8@8 8 8 _@0 _@2")
    expect awaiting_hours(ann) == day("2027-03-07")
    ann.hand_in("2027-03-01", "8 off@3 8@8 8 8 _@0 _@2")
    expect awaiting_hours(ann) == day("2027-03-08")
    lea.accept(ann, "2027-03-01")
    ann.save("2027-03-08", "_ _@0")
    expect awaiting_hours(ann) is none
    lea.reopen(ann, "2027-03-01")
    expect awaiting_hours(ann) == day("2027-03-07")
  })
}

test "a planned free day that's over needs its hours, unless it was planned as 0:00" {
  play(() => {
    (_, ann) = starting_in_march(0)
    ann.save("2027-03-01", "_ _ _ _ _ _@2 _@0")
    wait(24h * 7)
    ann.save("2027-03-01", "8 8 8 8 8 _@2 _@0")
    tab = ann.client.open_tab("/")
    not_handed_in = "The week of Mar 1 hasn't been handed in."
    expect notices(tab, "warning")
      == ["Mar 6 was planned, and still needs its hours in the week of Mar 1.", not_handed_in]

    ann.save("2027-03-01", "8 8 8 8 8 2@2 _@0")
    wait(4s)
    expect notices(tab, "warning") == [not_handed_in]
  })
}

fn awaiting_hours(employee: Colleague) -> Date? {
  employee.client.send(Server.balances.show(employee.id)).awaiting_hours
}
