// Each screen counts the weeks that are owed in its own way.
import test_tabs { css }
import server/scenarios { wait }
import ./main { play }
import ./office { Colleague, figures, notices, starting_in_march, under_team }

with scenarios, test_tabs

// This ends on March 19. The week of March 1 is handed in, the next is blank, and this one has
// been returned.
fn three_weeks_in() -> (Colleague, Colleague) {
  (lea, ann) = starting_in_march(0, week_limit: 4)
  wait(24h * 18)
  for monday in ["2027-03-01", "2027-03-15"] { ann.hand_in(monday, "8 8 8 8 8") }
  lea.send_back(ann, "2027-03-15")
  (lea, ann)
}

test "a returned week is asked for at once, but isn't counted until it's over" {
  play(() => {
    (lea, ann) = three_weeks_in()
    tab = ann.client.open_tab("/")
    expect figures(tab).starts_with("0:00 | 2 past weeks not accepted yet | ")
    expect notices(tab, "warning")
      == ["The week of Mar 8 hasn't been handed in, and 1 more is outstanding."]
    expect under_team(lea) == ["Ann | At zero | 0:00 | None yet | Mar 28, 2027 | 1 week | Lea"]
  })
}

test "a week's screen counts the earlier weeks that have begun, including this one" {
  play(() => {
    (_, ann) = three_weeks_in()
    tab = ann.client.open_tab("/weeks/{ann.id}/2027-03-29")
    expect tab.texts(css(".stats dd")).last() == "Without 3 earlier weeks not accepted yet"
  })
}
