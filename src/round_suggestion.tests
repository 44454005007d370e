// The screens, with a suggestion in steps of five minutes.
import test_tabs { css }
import server/scenarios
import ./agreements { set_schedule }
import ./main { play }
import ./office { Colleague, advice, badge, lengths, starting_in_march }

with scenarios, test_tabs

fn aims(employee: Colleague, monday: Str = "2027-03-01") -> Text {
  tab = employee.client.open_tab("/weeks/{employee.id}/{monday}")
  tab.texts(css(".suggested")).map(it => Text(it.replace("Aim for ", ""))).join(" ")
}

test "earlier days get the extra steps, whoever is looking" {
  play(() => {
    (lea, ann) = starting_in_march(8)
    for tab in [ann.client.open_tab("/"), lea.client.open_tab("/team/{ann.id}")] {
      expect lengths(tab) == "7:10 7:10 7:10 7:10 7:10 7:10 7:15 7:15 7:15 7:15"
      expect advice(tab)
        == "Work 45 to 50 minutes less on each of the next 10 workdays. That adds up to −8:00, and reaches zero on Mar 12, 2027."
    }

    expect aims(ann) == "7:10 7:10 7:10 7:10 7:10"
  })
}

test "both tabs are in steps" {
  play(() => {
    (_, ann) = starting_in_march(-7)
    expect lengths(ann.client.open_tab("/")) == "8:45 8:45 8:45 8:45 8:40 8:40 8:40 8:40 8:40 8:40"
    ann.save("2027-03-01", "9")
    expect aims(ann) == "8:40 8:40 8:40 8:40"
    tab = ann.client.open_tab("/")
    expect lengths(tab) == "8:40 8:40 8:40 8:40 8:40 8:40 8:40 8:40 8:40"
    tab.click("Accepted weeks")
    expect lengths(tab) == "8:50 8:50 8:50 8:45 8:45 8:45 8:45 8:45 8:45"
  })
}

test "a small balance leaves some days as they're due, and the advice counts the others" {
  play(() => {
    (_, ann) = starting_in_march(0, minutes: 15)
    tab = ann.client.open_tab("/")
    expect lengths(tab) == "7:55 7:55 7:55 8:00 8:00 8:00 8:00 8:00 8:00 8:00"
    expect advice(tab)
      == "Work 5 minutes less on 3 of the next 10 workdays. That adds up to −0:15, and reaches zero on Mar 3, 2027."

    // A point is the days since February 28, and then the minutes below zero.
    expect tab.attribute(css(".suggestion polyline"), "points")
      == "0,-15 1,-10 2,-5 3,0 4,0 5,0 7,0 8,0 9,0 10,0 11,0 12,0"
    expect aims(ann) == "7:55 7:55 7:55"
  })
}

test "a plan keeps its length to the minute" {
  play(() => {
    (_, ann) = starting_in_march(8, minutes: 3)
    ann.save("2027-03-08", "_ _ _ _ _@3:07")
    tab = ann.client.open_tab("/")
    expect lengths(tab) == "7:35 7:35 7:40 7:40 7:40 7:40 7:40 7:40 7:40 3:07"
    expect tab.texts(css(".suggested-day"))[9] == "Mar 12 3:07 −4:53 Planned"
    expect aims(ann, "2027-03-08") == "7:40 7:40 7:40 7:40 3:07"
  })
}

test "with plans, the advice counts those of the other days that change" {
  play(() => {
    (_, ann) = starting_in_march(5, minutes: 3)
    ann.save("2027-03-08", "_ _ _ _ _@3:07")
    tab = ann.client.open_tab("/")
    expect lengths(tab) == "7:55 7:55 8:00 8:00 8:00 8:00 8:00 8:00 8:00 3:07"
    expect advice(tab).starts_with(
      "The planned day comes to −4:53. Work 5 minutes less on 2 of the other 9 workdays."
    )
  })
}

test "the other days share the steps that a short day can't take" {
  play(() => {
    (lea, ann) = starting_in_march(8, minutes: 10, week_limit: 1)
    set_schedule(lea, ann, "2027-03-01", "8 8 8 8 1 0 0")
    tab = ann.client.open_tab("/")
    expect lengths(tab) == "6:10 6:10 6:15 6:15 0:00"
    expect badge(tab) == "Due soon"
  })
}

test "a suggestion that runs late is in steps too" {
  play(() => {
    (_, ann) = starting_in_march(-14, week_limit: 1)
    tab = ann.client.open_tab("/")
    expect badge(tab) == "Out of reach"
    expect lengths(tab) == "9:25 9:25 9:25 9:25 9:25 9:25 9:25 9:25 9:20 9:20"
    expect advice(tab).ends_with("reaches zero on Mar 12, 2027, which is after the deadline.")
  })
}

test "it's the change that's round, and not the day's length" {
  play(() => {
    (lea, ann) = starting_in_march(2)
    set_schedule(lea, ann, "2027-03-01", "7:42 7:42 7:42 7:42 7:42 0 0")
    expect lengths(ann.client.open_tab("/")) == "7:27 7:27 7:27 7:27 7:32 7:32 7:32 7:32 7:32 7:32"
  })
}

test "a balance that isn't round is still cleared exactly, with one odd day" {
  play(() => {
    (_, ann) = starting_in_march(8, minutes: 3)
    tab = ann.client.open_tab("/")
    expect lengths(tab) == "7:10 7:10 7:10 7:10 7:10 7:10 7:12 7:15 7:15 7:15"
    expect advice(tab).ends_with("That adds up to −8:03, and reaches zero on Mar 12, 2027.")
  })
}

test "a balance that only fits to the minute keeps its days and its badge" {
  play(() => {
    (lea, ann) = starting_in_march(-9, minutes: -45, week_limit: 1)
    set_schedule(lea, ann, "2027-03-01", "8:03 8:03 8:03 8:03 8:03 0 0")
    tab = ann.client.open_tab("/")
    expect lengths(tab) == "10:00 10:00 10:00 10:00 10:00"
    expect badge(tab) == "Due soon"
  })
}
