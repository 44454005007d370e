// Weeks with no contracted hours. Ann's first week is March 1, and she's then away until April 4.
import test_tabs { BrowserTab, css }
import server/scenarios { wait }
import ./account { signed_in }
import ./agreements { set_schedule }
import ./main { play }
import ./office {
  Colleague, badge, figures, notices, promises, rows_of, starting_in_march, under_team,
}

with scenarios, test_tabs

// This ends on March 22, with her first week handed in.
fn two_weeks_into_leave(opening_hours: Int) -> (Colleague, Colleague) {
  (lea, ann) = starting_in_march(opening_hours)
  set_schedule(lea, ann, "2027-03-08", "0 0 0 0 0 0 0")
  set_schedule(lea, ann, "2027-04-05", "8 8 8 8 8 0 0")
  wait(96h)
  ann.hand_in("2027-03-01", "8 8 8 8 8")
  wait(24h * 17)
  (lea, ann)
}

fn statuses(tab: BrowserTab) -> List<Text> { tab.texts(css(".weeks .badge")) }

test "a balance of zero keeps moving its deadline through weeks of leave" {
  play(() => {
    (lea, ann) = two_weeks_into_leave(0)
    lea.accept(ann, "2027-03-01")
    expect under_team(lea) == ["Ann | At zero | 0:00 | Mar 21, 2027 | Apr 4, 2027 | – | Lea"]
    tab = ann.client.open_tab("/")
    expect badge(tab) == "At zero"
    expect figures(tab) == "0:00 | Up to date | Mar 21 | Yesterday | Apr 4 | In 13 days"
    expect notices(tab) == []
    expect statuses(tab) == ["On leave", "On leave", "On leave", "Accepted"]
    tab.close()

    wait(24h * 14)  // Her session has ended by then.
    phone = signed_in("Ann").open_tab("/", browser: "phone")
    expect badge(phone) == "At zero"
    expect figures(phone) == "0:00 | Up to date | Apr 4 | Yesterday | Apr 18 | In 13 days"
  })
}

test "a week with hours entered is owed, and isn't judged, though it has no contracted hours" {
  play(() => {
    (lea, ann) = two_weeks_into_leave(0)
    lea.accept(ann, "2027-03-01")
    ann.save("2027-03-15", each("3", "0"))
    tab = ann.client.open_tab("/")
    expect badge(tab) == "At zero"
    expect figures(tab)
      == "0:00 | 1 past week not accepted yet | Mar 14 | 8 days ago | Mar 28 | In 6 days"
    expect notices(tab).last() == "The week of Mar 15 hasn't been handed in."
    expect statuses(tab) == ["On leave", "Not handed in", "On leave", "Accepted"]
    expect under_team(lea) == ["Ann | At zero | 0:00 | Mar 14, 2027 | Mar 28, 2027 | 1 week | Lea"]
  })
}

test "any other balance keeps its deadline through weeks of leave" {
  play(() => {
    (lea, ann) = two_weeks_into_leave(1)
    lea.accept(ann, "2027-03-01")
    expect under_team(lea) == ["Ann | Overdue | +1:00 | None yet | Mar 14, 2027 | – | Lea"]
    expect notices(ann.client.open_tab("/"))
      == ["The balance had to reach zero by Mar 14, 2027, and no accepted week shows that it did."]
  })
}

test "weeks of leave aren't judged until the week in their way is accepted" {
  play(() => {
    (lea, ann) = two_weeks_into_leave(0)
    tab = ann.client.open_tab("/")
    expect badge(tab) == "Overdue"
    expect figures(tab).starts_with("0:00 | 1 past week not accepted yet | None yet")
    expect notices(tab).size == 2 and promises(tab, "Apr 4")
    lea.accept(ann, "2027-03-01")
    wait(4s)
    expect badge(tab) == "At zero"
    expect figures(tab) == "0:00 | Up to date | Mar 21 | Yesterday | Apr 4 | In 13 days"
  })
}

test "a week of leave says so on its own screen, and can still be edited and handed in" {
  play(() => {
    (lea, ann) = two_weeks_into_leave(0)
    lea.accept(ann, "2027-03-01")
    for viewer in [lea, ann] {
      ahead = viewer.client.open_tab("/weeks/{ann.id}/2027-03-29")
      expect badge(ahead) == "On leave"
      expect not ahead.has_text(css(".stats"), "not accepted yet")
      ahead.close()
    }

    tab = ann.client.open_tab("/weeks/{ann.id}/2027-03-08")
    tab.type("Note for your lead", "Away")
    tab.click("Save")
    expect badge(tab) == "On leave"
    tab.click("Hand in")
    expect badge(tab) == "Handed in"
    lea.accept(ann, "2027-03-08")
  })
}

test "no notice asks for the hours of a day that was planned in a week of leave" {
  play(() => {
    (lea, ann) = starting_in_march(0)
    ann.save("2027-03-01", "_ _@4")
    set_schedule(lea, ann, "2027-03-01", "0 0 0 0 0 0 0")
    wait(24h * 7)
    expect notices(ann.client.open_tab("/")) == []
  })
}

test "a week of leave that's handed in waits like any other, until it's taken back" {
  play(() => {
    (lea, ann) = two_weeks_into_leave(0)
    lea.accept(ann, "2027-03-01")
    ann.hand_in("2027-03-08", "_")
    tab = ann.client.open_tab("/")
    expect badge(tab) == "Overdue" and promises(tab, "Apr 4")
    expect figures(tab)
      == "0:00 | 1 past week not accepted yet | Mar 7 | 15 days ago | Mar 21 | Yesterday"
    expect under_team(lea) == ["Ann | Overdue | 0:00 | Mar 7, 2027 | Mar 21, 2027 | – | Lea"]

    ann.take_back("2027-03-08")
    wait(4s)
    expect statuses(tab) == ["On leave", "On leave", "On leave", "Accepted"]
    expect badge(tab) == "At zero"
    expect figures(tab) == "0:00 | Up to date | Mar 21 | Yesterday | Apr 4 | In 13 days"
  })
}

test "hours that are entered during leave hold up no later week until they're handed in" {
  play(() => {
    (lea, ann) = two_weeks_into_leave(0)
    lea.accept(ann, "2027-03-01")
    wait(24h)
    ann.save("2027-03-15", "3")
    tab = ann.client.open_tab("/")
    expect badge(tab) == "At zero" and promises(tab, "Mar 28")
    expect figures(tab).ends_with("Mar 22 | Yesterday | Apr 5 | In 13 days")

    ann.hand_in("2027-03-15", "3")
    wait(4s)
    expect figures(tab).ends_with("Mar 14 | 9 days ago | Mar 28 | In 5 days")

    lea.accept(ann, "2027-03-15")
    wait(4s)
    expect badge(tab) == "Out of reach"
    expect figures(tab) == "+3:00 | Up to date | Mar 14 | 9 days ago | Mar 28 | In 5 days"
  })
}

test "weeks of leave sort last by status" {
  play(() => {
    (lea, ann) = two_weeks_into_leave(0)
    lea.accept(ann, "2027-03-01")
    wait(24h * 6)
    ann.save("2027-03-15", "3")
    ann.hand_in("2027-03-22", "_")
    tab = ann.client.open_tab("/")
    expect statuses(tab) == ["Handed in", "Not handed in", "On leave", "Accepted"]
    tab.click("Status")
    expect statuses(tab) == ["Not handed in", "Handed in", "Accepted", "On leave"]
  })
}
