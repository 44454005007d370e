// How a lead sets up someone's flexible hours.
import calls
import time { Date }
import server/backend { Now, ServerZone, Staff, Tx }
import server/private_rows { Private }
import ../share/terms { Agreement, Schedule, Terms }
import ./access
import ./roles { Role }
import ./state { State }
import ./today { is_within_a_year, today_in }

pub data NewAgreement { terms: Terms, schedule: Schedule }

export mutation set_up(
  _: Staff,
  edit db: State,
  edit tx: Tx,
  zone: ServerZone,
  employee_id: Text,
  agreed: NewAgreement,
) {
  access.check_may_set_up(db, tx, employee_id)
  check_lead(tx, employee_id, agreed.terms.lead_id)
  first_week = week_near(agreed.terms.first_week, today_in(zone, tx.now))
  agreement = Agreement {
    terms: Terms { ..agreed.terms, first_week },
    first_schedule: agreed.schedule,
  }

  db.agreements.insert(employee_id, Private(employee_id, agreement))
}

fn check_lead(tx: Tx, employee_id: Str, lead_id: Str) {
  if lead_id == employee_id { fail calls.invalid("Nobody can be their own team lead.") }
  if tx.members.get(lead_id) is some(lead) and lead.role >= Role.lead.rank() and not lead.disabled {
    return
  }

  fail calls.invalid("That person isn't a team lead.")
}

// Returns the Monday of the date's week. A date that's far off is most likely a mistyped year.
fn week_near(date: Date, today: Date) -> Date {
  if not is_within_a_year(date, today) {
    fail calls.invalid("Choose a week within a year of today.")
  }

  date.monday()
}
