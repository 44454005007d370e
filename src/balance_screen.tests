import calls { Seen }
import test_tabs { css }
import server/scenarios { becomes_true, kill, start, wait }
import ./agreements
import ./main { play }
import ./office { Colleague, colleague, full_time, lea_and_ann, rows_of }
import ./reviews

with scenarios, test_tabs

// Ann opens at +1:00, crosses to −0:30 on February 2, and ends her accepted weeks at −2:04. Her
// second week was returned, and her fourth, which would cross on February 23, is waiting.
fn anns_february() -> (Colleague, Colleague) {
  lea = colleague("Lea", :lead)
  ann = lea.hire("Ann", opening: 60)
  ann.hand_in("2027-02-01", "8:30 6 8 8 8")
  ann.hand_in("2027-02-08", "8 8 8 8 18")
  ann.hand_in("2027-02-15", "off 7 8 8 7:26")
  ann.hand_in("2027-02-22", "9 10 8 8 8")
  for monday in ["2027-02-01", "2027-02-15"] { lea.accept(ann, monday) }
  lea.client.send(Server.reviews.send_back(Seen.of(ann.week("2027-02-08").version), "Friday?"))
  (lea, ann)
}

test "an employee and their lead see the same figures, from accepted weeks alone" {
  play(() => {
    (lea, ann) = anns_february()
    kill()
    start([])
    for tab in [ann.client.open_tab("/"), lea.client.open_tab("/team/{ann.id}")] {
      expect tab.is_visible("40:00 a week · Back to zero within 6 weeks · Led by Lea")
      expect tab.texts(css(".stats dd"))[..6].join(" | ")
        == "−2:04 | 2 past weeks not accepted yet | Feb 2 | 27 days ago | Mar 16 | In 15 days"
      expect tab.texts(css(".notices p")) == [
        "If the hours entered so far are accepted, the deadline will move to Apr 6, 2027.",
        "The week of Feb 8 was returned.",
      ]
      expect rows_of(tab, 6, ".weeks") == [
        "Mar 1 – Mar 7 | Not handed in | – | 40:00 | – | Not counted",
        "Feb 22 – Feb 28 | Handed in | 43:00 | 40:00 | +3:00 | Not counted",
        "Feb 15 – Feb 21 | Accepted | 30:26 | 32:00 | −1:34 | −2:04",
        "Feb 8 – Feb 14 | Returned | 50:00 | 40:00 | +10:00 | Not counted",
        "Feb 1 – Feb 7 | Accepted | 38:30 | 40:00 | −1:30 | −0:30",
      ]
    }
  })
}

test "an open screen follows an acceptance" {
  play(() => {
    (lea, ann) = anns_february()
    tab = ann.client.open_tab("/")
    lea.accept(ann, "2027-02-22")
    wait(4s)
    expect tab.texts(css(".stats dd"))[..6].join(" | ")
      == "+0:56 | 1 past week not accepted yet | Feb 23 | 6 days ago | Apr 6 | In 36 days"
  })
}

test "a deadline is missed the day after it, and a late acceptance makes that good" {
  play(() => {
    (lea, ann) = anns_february()
    wait(24h * 15)
    on_the_day = ann.client.open_tab("/")
    expect on_the_day.is_visible("Too few workdays are left to clear this balance by Mar 16, 2027.")
    on_the_day.close()

    wait(24h)
    tab = ann.client.open_tab("/")
    expect tab.is_visible("Overdue")
      and tab.has_text(css(".notices"), "had to reach zero by Mar 16")
    lea.accept(ann, "2027-02-22")
    expect becomes_true(4s, () => tab.is_visible("On track"))
  })
}

test "a newcomer waits for their lead, and then starts with an empty sheet" {
  play(() => {
    (lea, ann) = (colleague("Lea", :lead), colleague("Ann"))
    tab = ann.client.open_tab("/")
    expect tab.is_visible("Welcome, Ann") and tab.count(css("nav a")) == 0
    lea.client.send(Server.agreements.set_up(ann.id, full_time(lea.id, "2027-03-08")))
    expect becomes_true(4s, () => tab.is_visible("The first week hasn't begun yet."))
    expect tab.texts(css(".stats dd"))[..6].join(" | ")
      == "0:00 | Up to date | None yet | Counting from Mar 8 | Apr 18 | In 48 days"
    wait(1s)
    tab.click("Enter hours")
    expect tab.address() == "/weeks/{ann.id}/2027-03-08"
  })
}
