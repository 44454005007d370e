import test_tabs { BrowserTab, css }
import server/backend { fake_user }
import server/scenarios { wait }
import ../share/dates { weeks_after }
import ./main { play }
import ./office {
  Colleague, colleague, day, full_time, lea_and_ann, schedule_of, starting_in_march,
}
import ./reviews
import ./state { with_hidden_week }
import ./team
import ./weeks { check_in_range }

with scenarios

test "a lead sets up someone's hours once, and never their own" {
  play(() => {
    (lea, ann) = (colleague("Lea", :lead), colleague("Ann"))
    for_ann = Server.agreements.set_up(ann.id, full_time(lea.id))
    expect ann.client.send(for_ann) fails e and e.kind is :forbidden
    lea.client.send(for_ann)
    expect lea.client.send(for_ann) fails e and e.message.contains("already set up")
    expect lea.client.send(Server.agreements.set_up(lea.id, full_time(lea.id))) fails e
      and e.message == "Another lead has to set up your hours."
  })
}

test "an agreement needs a real person, a lead who is someone else, and a week near today" {
  play(() => {
    (lea, max, ann) = (colleague("Lea", :lead), colleague("Max", :lead), colleague("Ann"))
    expect lea.client.send(Server.agreements.set_up("nobody", full_time(lea.id))) fails e
      and e.kind is :not_found
    expect lea.client.send(Server.agreements.set_up(max.id, full_time(ann.id))) fails e
      and e.message == "That person isn't a team lead."
    expect lea.client.send(Server.agreements.set_up(max.id, full_time(max.id))) fails e
      and e.message == "Nobody can be their own team lead."
    for first_week in ["0000-01-01", "2026-02-01", "9999-12-31"] {
      expect lea.client.send(
        Server.agreements.set_up(ann.id, full_time(lea.id, first_week))
      ) fails e and e.message == "Choose a week within a year of today."
    }
  })
}

fn agreement_of(lead: Colleague, employee: Colleague) -> Agreed {
  lead.client.send(Server.agreements.show(employee.id)).agreed else panic("it's set up")
}

pub fn set_terms(lead: Colleague, employee: Colleague, changed: Terms) {
  change = Edit.of(agreement_of(lead, employee).terms, changed)
  _ = lead.client.send(Server.agreements.change_terms(employee.id, change))
}

pub fn set_schedule(lead: Colleague, employee: Colleague, from_week: Str, hours: Str) {
  seen = Seen.of(agreement_of(lead, employee))
  lead.client.send(
    Server.agreements.change_schedule(employee.id, seen, day(from_week), schedule_of(hours))
  )
}

test "the start can be corrected until a week is accepted, and the limit at any time" {
  play(() => {
    (lea, ann) = lea_and_ann()
    set_terms(lea, ann, full_time(lea.id, "2027-02-10", opening: 30).terms)
    ann.hand_in("2027-02-08", "8 8 8 8 8")
    lea.accept(ann, "2027-02-08")
    for moved in [full_time(lea.id, "2027-02-08"), full_time(lea.id, opening: 30)] {
      expect set_terms(lea, ann, moved.terms) fails e and e.message.contains("are fixed")
    }

    set_terms(lea, ann, full_time(lea.id, "2027-02-08", week_limit: 9, opening: 30).terms)
  })
}

test "new contracted hours apply from their week on, and never to an accepted one" {
  play(() => {
    (lea, ann) = lea_and_ann()
    lea.accept_as_due(ann, ["2027-02-01", "2027-02-08"])
    expect set_schedule(lea, ann, "2027-02-14", "6 6 6 6 0 0 0") fails e
      and e.message.starts_with("Accepted weeks keep their hours")

    set_schedule(lea, ann, "2027-03-15", "1 1 1 1 0 0 0")
    set_schedule(lea, ann, "2027-02-24", "6 6 6 6 0 0 0")
    set_schedule(lea, ann, "2027-03-22", "5 5 5 5 0 0 0")
    mondays = ["2027-02-15", "2027-02-22", "2027-03-15", "2027-03-22"]
    expect mondays.map(monday => "{ann.week(monday).version.schedule[0]}")
      == ["8:00", "6:00", "6:00", "5:00"]
  })
}

test "a week can't be accepted unseen, or incomplete, after its contract has changed" {
  play(() => {
    (lea, ann) = lea_and_ann()
    ann.hand_in("2027-02-01", "8 8 8 8 8")
    seen = Seen.of(ann.week("2027-02-01").version)
    set_schedule(lea, ann, "2027-02-01", "7 7 7 7 7 5 0")
    expect lea.client.send(Server.reviews.accept(seen)) fails e
      and e.message.contains("changed after you opened it")
    expect lea.accept(ann, "2027-02-01") fails e and e.message.contains("now due on Saturday")
  })
}

test "a 0 that's typed for a free day to come doesn't become a shortfall when work falls due" {
  play(() => {
    (lea, ann) = lea_and_ann()
    lea.accept_as_due(ann, ["2027-02-01", "2027-02-08", "2027-02-15", "2027-02-22"])
    wait(96h)
    ann.hand_in("2027-03-01", "8 8 8 8 8 0 0")
    set_schedule(lea, ann, "2027-03-01", "8 8 8 8 8 5 0")

    // That's Friday, and then the Monday after.
    for _ in 0..2 {
      expect lea.accept(ann, "2027-03-01") fails e and e.message.contains("now due on Saturday")
      wait(72h)
    }
  })
}

test "a contract that's changed and changed back doesn't stop a week being accepted as it was seen" {
  play(() => {
    (lea, ann) = lea_and_ann()
    ann.hand_in("2027-02-01", "8 8 8 8 8")
    seen = Seen.of(ann.week("2027-02-01").version)
    for hours in ["7 7 7 7 7 0 0", "8 8 8 8 8 0 0"] { set_schedule(lea, ann, "2027-02-01", hours) }
    lea.client.send(Server.reviews.accept(seen))
    expect ann.week("2027-02-01").version.schedule == seen.value.schedule
  })
}

test "the first week can't move past a week that's handed in, until that's returned" {
  play(() => {
    (lea, ann) = lea_and_ann()
    ann.hand_in("2027-02-01", "8 8 8 8 8")
    later = full_time(lea.id, "2027-02-08").terms
    expect set_terms(lea, ann, later) fails e
      and e.message
        == "The week of Feb 1 is handed in. Return it before you move the first week past it."
    expect lea.client.send(Server.team.show()).waiting.map(it => "{it.week.monday}")
      == ["2027-02-01"]

    lea.client.send(Server.reviews.send_back(Seen.of(ann.week("2027-02-01").version), "Too early."))
    set_terms(lea, ann, later)
    expect agreement_of(lea, ann).terms == later
  })
}

test "the first week can move past a draft, and up to the earliest week that's handed in" {
  play(() => {
    (lea, ann) = lea_and_ann()
    lea.hire("Bo").hand_in("2027-02-01", "8 8 8 8 8")
    ann.save("2027-02-01", "8 8 8 8 8")
    for monday in ["2027-02-15", "2027-02-08"] { ann.hand_in(monday, "8 8 8 8 8") }
    expect set_terms(lea, ann, full_time(lea.id, "2027-02-22").terms) fails e
      and e.message.starts_with("The week of Feb 8 is handed in.")

    set_terms(lea, ann, full_time(lea.id, "2027-02-14").terms)
    expect agreement_of(lea, ann).terms.first_week == day("2027-02-08")
  })
}

test "a handed-in week that older data has before the agreement isn't waiting, or in range" {
  db = with_hidden_week()
  ann = access.visible(db, fake_user("ann"), "ann")
  expect ann.weeks_waiting(db).is_empty()
  expect check_in_range(ann, day("2027-02-01"), day("2027-03-01")) fails e
    and e.message.contains("before the agreement starts")
}

test "someone who is handed to another lead is out of the first one's reach" {
  play(() => {
    ((lea, ann), max) = (lea_and_ann(), colleague("Max", :lead))
    ann.hand_in("2027-02-01", "8 8 8 8 8")
    set_terms(lea, ann, full_time(max.id).terms)

    saved = agreement_of(max, ann)
    taking_back =
      Server.agreements.change_terms(ann.id, Edit.of(saved.terms, full_time(lea.id).terms))
    rescheduling = Server.agreements.change_schedule(
      ann.id,
      Seen.of(saved),
      day("2027-03-01"),
      schedule_of("1 1 1 1 1 0 0"),
    )
    expect agreement_of(lea, ann) fails e and e.kind is :not_found
    expect lea.client.send(taking_back) fails e and e.kind is :not_found
    expect lea.client.send(rescheduling) fails e and e.kind is :not_found
    expect ann.client.send(rescheduling) fails e and e.kind is :forbidden
    max.accept(ann, "2027-02-01")
  })
}

test "a screen that's behind can't undo a newer agreement" {
  play(() => {
    (lea, ann) = lea_and_ann()
    stale = agreement_of(lea, ann)
    set_terms(lea, ann, full_time(lea.id, week_limit: 9).terms)

    editing = Server.agreements.change_terms(ann.id, Edit.of(stale.terms, Terms {
      ..stale.terms,
      week_limit: 2,
    }))

    rescheduling = Server.agreements.change_schedule(
      ann.id,
      Seen.of(stale),
      day("2027-03-01"),
      schedule_of("1 1 1 1 1 0 0"),
    )
    expect lea.client.send(editing) fails e and e.code == "changed_elsewhere"
    expect lea.client.send(rescheduling) fails e and e.code == "changed_elsewhere"
  })
}

// ## Through the page

test "a lead sets up a part-timer, and is told of each slip" with test_tabs {
  play(() => {
    (lea, ann) = (colleague("Lea", :lead), colleague("Ann"))
    tab = lea.client.open_tab("/team")
    tab.click("Set up hours for Ann")
    tab.type("Weeks to get back to zero", "0")
    tab.type("Friday", "25")
    tab.click("Start flexible hours")
    expect tab.is_visible("Choose from 1 to 52 weeks.")
      and tab.is_visible("A day has 0 to 24 hours.")

    tab.type("Weeks to get back to zero", "4")
    tab.type("Friday", "3.5")
    tab.type("First week", "2027-02-18")
    tab.type("Opening balance", "-2:15")
    expect tab.is_visible("That's 35:30 hours a week.")
    tab.click("Start flexible hours")
    expect tab.address() == "/team"
    expect agreement_of(lea, ann).terms == full_time(lea.id, "2027-02-15", 4, -135).terms
    expect ann.week("2027-02-15").version.schedule == schedule_of("8 8 8 8 3:30 0 0")
  })
}

test "a lead changes the terms and the hours, and then hands someone over" with test_tabs {
  play(() => {
    ((lea, ann), max) = (lea_and_ann(), colleague("Max", :lead))
    ann.hand_in("2027-02-01", "8 8 8 8 8")
    lea.accept(ann, "2027-02-01")
    tab = lea.client.open_tab("/team/{ann.id}/agreement")
    expect tab.is_disabled("First week") and tab.is_disabled("Opening balance")
    tab.type("Weeks to get back to zero", "10")
    tab.click("Save terms")
    tab.type("Friday", "0")
    tab.type("From the week of", "2027-03-08")
    tab.click("Change hours")
    expect tab.texts(css(".list b")) == ["From Feb 1, 2027", "From Mar 8, 2027"]
    expect tab.texts(css(".list span")) == ["40:00 a week", "32:00 a week"]

    tab.type("Team lead", "Max")
    tab.click("Save terms")
    expect tab.address() == "/team"
    expect agreement_of(max, ann).terms == full_time(max.id, week_limit: 10).terms
  })
}

fn contracts(tab: BrowserTab) -> List<Text> {
  tab.texts(css(".list b, .list span")).chunks(2).map(it => it.join(": "))
}

test "pressing Change hours again asks for a date, and leaves the contract where it is"
    with test_tabs {
  play(() => {
    (lea, ann) = starting_in_march(0)
    tab = lea.client.open_tab("/team/{ann.id}/agreement")
    tab.type("Friday", "4")
    tab.type("From the week of", "2027-06-07")
    tab.click("Change hours")
    for reloads in [false, true] {
      wait(1s)
      if reloads { tab.reload() }
      tab.click("Change hours")
      expect contracts(tab) == ["From Mar 1, 2027: 40:00 a week", "From Jun 7, 2027: 36:00 a week"]
      expect tab.is_focused("From the week of")
        and tab.texts(css(".field-error")) == ["This is required."]
    }
  })
}

type WeeksAhead = Int where 0 <= it <= 20
type FridayHours = Int where 0 <= it <= 8

type FormStep =
  | choose_week(WeeksAhead)
  | set_friday(FridayHours)
  | press
  | save_terms
  | reload
  | leave_and_return

type FormSteps = List<FormStep> where it.size <= 8

test "contracted hours only change from a week that their lead chose for that change" (
  steps: FormSteps,
) with test_tabs {
  set_time_limit(5m)
  play(() => {
    (lea, ann) = starting_in_march(0)
    tab = lea.client.open_tab("/team/{ann.id}/agreement")
    var chosen = "", fridays = [(day("2027-03-01"), Text("8:00"))].list()
    for step in steps + [:set_friday(1), :press, :set_friday(2), :press] {
      match step {
        :choose_week(weeks) => {
          chosen = "{weeks_after(day("2027-03-01"), weeks)}"
          tab.type("From the week of", chosen)
        }
        :set_friday(hours) => tab.type("Friday", "{hours}:00")
        :press => {
          if Date.parse(chosen) is some(monday) {
            fridays.retain(it => it.0 < monday)
            if fridays.last()?.1 != tab.value("Friday") {
              fridays.push((monday, tab.value("Friday")))
            }
          }

          tab.click("Change hours")
          chosen = ""
        }
        :save_terms => tab.click("Save terms")
        :reload => tab.reload()
        :leave_and_return => {
          tab.click("See the balance")
          tab.back()
        }
      }

      // A date that was typed needn't outlast its screen.
      wait(1s)
      if step is :reload | :leave_and_return and tab.value("From the week of") == "" { chosen = "" }
      expect agreement_of(lea, ann).schedules.map(it => (it.from_week, "{it.schedule[4]}"))
        == fridays
    }
  })
}
