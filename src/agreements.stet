// How a lead sets up someone's flexible hours, and changes them.
import calls { Edit, Seen }
import time { Date }
import server/backend { Now, ServerZone, Staff, Tx, User }
import server/private_rows { Private }
import ../share/dates { monday_of, month_and_day }
import ../share/terms { Agreement, Schedule, ScheduleChange, Terms }
import ./access
import ./account
import ./people { can_lead }
import ./state { State }
import ./today { is_within_a_year, today_in }

// The earliest of the `schedules` comes first, and starts with the first week.
pub data Agreed { terms: Terms, schedules: List<ScheduleChange> }

fn Agreed.new(saved: Agreement) -> Agreed {
  first_week = saved.terms.first_week
  var schedules = saved.changes.filter(change => change.from_week > first_week)
  schedules.insert(0, ScheduleChange {
    from_week: first_week,
    schedule: saved.schedule_for(first_week),
  })

  Agreed { terms: saved.terms, schedules }
}

// `agreed` is none for someone whose hours have yet to be set up.
pub data ShownAgreement { name: Text, agreed: Agreed?, is_start_fixed: Bool, today: Date }

export query show(
  staff: Staff,
  db: State,
  now: Now,
  zone: ServerZone,
  employee_id: Text,
) -> ShownAgreement {
  claim if succeeds and db.saved_agreement(employee_id) is not none {
    access.may_see(db, User.of_staff(staff), employee_id)
  }

  claim if succeeds {
    result.agreed?.terms == db.saved_agreement(employee_id)?.terms
  }

  ShownAgreement {
    agreed: access.agreement_to_edit(db, User.of_staff(staff), employee_id).map(it => Agreed(it)),
    name: account.name_of(db, employee_id),
    is_start_fixed: db.has_accepted_week(employee_id),
    today: today_in(zone, now),
  }
}

pub data NewAgreement { terms: Terms, schedule: Schedule }

export mutation set_up(
  _: Staff,
  edit db: State,
  edit tx: Tx,
  zone: ServerZone,
  employee_id: Text,
  agreed: NewAgreement,
) {
  access.check_may_set_up(db, tx, employee_id)
  check_lead(tx, employee_id, agreed.terms.lead_id)
  first_week = week_near(agreed.terms.first_week, today_in(zone, tx.now))
  agreement = Agreement {
    terms: Terms { ..agreed.terms, first_week },
    first_schedule: agreed.schedule,
  }

  db.agreements.insert(employee_id, Private(employee_id, agreement))
}

export mutation change_terms(
  _: Staff,
  edit db: State,
  edit tx: Tx,
  zone: ServerZone,
  employee_id: Text,
  change: Edit<Terms>,
) -> Terms {
  claim if succeeds and (old db).is_valid() { db.is_valid() }

  employee = access.overseen(db, tx, employee_id)
  saved = employee.agreement.terms
  var changed = change.over(saved)
  if changed.lead_id != saved.lead_id { check_lead(tx, employee_id, changed.lead_id) }
  if changed.first_week != saved.first_week {
    changed.first_week = week_near(changed.first_week, today_in(zone, tx.now))
  }

  moves_start =
    changed.first_week != saved.first_week or changed.opening_balance != saved.opening_balance
  if moves_start and db.has_accepted_week(employee_id) {
    fail calls.invalid(
      "The first week and the opening balance are fixed while any week is accepted."
    )
  }

  if employee.weeks_waiting(db).min() is some(monday) and monday < changed.first_week {
    fail calls.invalid(
      "The week of {month_and_day(monday)} is handed in. Return it before you move the first week past it."
    )
  }

  db.agreements.put(employee_id, Private(employee_id, Agreement {
    ..employee.agreement,
    terms: changed,
  }))

  prove db.saved_agreement(employee_id)?.terms == changed
  changed
}

export mutation change_schedule(
  _: Staff,
  edit db: State,
  edit tx: Tx,
  zone: ServerZone,
  employee_id: Text,
  seen: Seen<Agreed>,
  from_week: Date,
  schedule: Schedule,
) {
  claim if succeeds {
    db.saved_agreement(employee_id)?.terms == (old db).saved_agreement(employee_id)?.terms
  }

  claim if succeeds and (old db).is_valid() { db.is_valid() }

  employee = access.overseen(db, tx, employee_id)
  seen.check_unchanged(Agreed(employee.agreement))
  monday = week_near(from_week, today_in(zone, tx.now))
  if employee.accepted_weeks(db).any(accepted => accepted >= monday) {
    fail calls.invalid(
      "Accepted weeks keep their hours. Choose a week after the last accepted one.",
      field: "from_week",
    )
  }

  db.agreements.put(
    employee_id,
    Private(employee_id, employee.agreement.with_schedule(monday, schedule)),
  )
}

fn check_lead(tx: Tx, employee_id: Str, lead_id: Str) {
  if lead_id == employee_id { fail calls.invalid("Nobody can be their own team lead.") }
  if tx.members.get(lead_id) is some(lead) and can_lead(lead) { return }
  fail calls.invalid("That person isn't a team lead.")
}

// Returns the Monday of the date's week. A date that's far off is most likely a mistyped year.
fn week_near(date: Date, today: Date) -> Date {
  if not is_within_a_year(date, today) {
    fail calls.invalid("Choose a week within a year of today.")
  }

  monday_of(date)
}
