// One employee's balance, with the weeks behind it.
import time { Date }
import server/backend { Now, ServerZone, User }
import ../share/terms { Terms, weekly_minutes }
import ./access
import ./access { Employee }
import ./account
import ./sheet { Status }
import ./standing
import ./standing { Standing }
import ./state { State }
import ./timesheet { Week }
import ./today { today_in }

// `worked` is none if no hours are entered.
pub data WeekSummary { monday: Date, status: Status, worked: Int?, due: Int, difference: Int }

pub fn WeekSummary.new(week: Week) -> WeekSummary {
  entered = week.days.filter_map(day => day.worked)
  WeekSummary {
    monday: week.monday,
    status: week.status,
    worked: if entered.is_empty() { none } else { entered.sum(minutes => minutes) },
    due: week.days.sum(day => day.due),
    difference: week.difference(),
  }
}

pub data Overview {
  employee_id: Text,
  name: Text,
  is_own: Bool,
  lead_name: Text,
  terms: Terms,
  weekly_minutes: Int,
  today: Date,
  accepted: Standing,
  preview: Standing?,  // It's none if there are no other hours to count.
  weeks: List<WeekSummary>,
}

// Gives none until a lead has set up the caller's hours.
export query mine(user: User, db: State, now: Now, zone: ServerZone) -> Overview? {
  access.myself(db, user).map(employee => overview(db, employee, today_in(zone, now)))
}

export query show(
  user: User,
  db: State,
  now: Now,
  zone: ServerZone,
  employee_id: Text,
) -> Overview {
  overview(db, access.visible(db, user, employee_id), today_in(zone, now))
}

fn overview(db: State, employee: Employee, today: Date) -> Overview {
  timesheet = employee.timesheet(db, today)
  (accepted, preview) = (standing.accepted(timesheet), standing.preview(timesheet))
  terms = employee.agreement.terms
  Overview {
    employee_id: employee.id,
    name: employee.name,
    is_own: employee.is_caller,
    lead_name: account.name_of(db, terms.lead_id),
    terms,
    weekly_minutes: weekly_minutes(
      employee.agreement.schedule_for(max(today.monday(), terms.first_week))
    ),
    today,
    preview: if preview.ledger == accepted.ledger { none } else { preview },
    accepted,
    weeks: timesheet.weeks_so_far().map(week => WeekSummary(week)),
  }
}
