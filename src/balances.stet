// One employee's balance, with the weeks behind it.
import time { Date }
import server/backend { Now, ServerZone, User }
import ../share/terms { Terms, weekly_minutes }
import ../share/week_status { WeekStatus }
import ./access
import ./access { Employee }
import ./owed
import ./owed { Reminder }
import ./standing
import ./standing { Standing }
import ./state { State }
import ./timesheet { Timesheet, Week }
import ./today { today_in }

// `worked` is none if no hours are entered.
pub data WeekSummary { monday: Date, status: WeekStatus, worked: Int?, due: Int, difference: Int }

pub fn WeekSummary.new(week: Week) -> WeekSummary {
  entered = week.days.filter_map(day => day.worked)
  WeekSummary {
    monday: week.monday,
    status: week.status,
    worked: if entered.is_empty() { none } else { entered.sum(minutes => minutes) },
    due: week.days.sum(day => day.due),
    difference: week.difference(),
  }
}

pub data Overview {
  employee_id: Text,
  name: Text,
  is_own: Bool,
  lead_name: Text?,  // It's none if their lead's invitation was withdrawn.
  terms: Terms,
  weekly_minutes: Int,
  today: Date,
  accepted: Standing,
  preview: Standing?,  // It's none if there are no other hours to count.
  weeks: List<WeekSummary>,
  unaccepted_weeks: Int,  // This only counts weeks that are over.
  reminder: Reminder?,
  awaiting_hours: Date?,  // The earliest planned day that's over, and still needs its hours.
}

// Both standings are those of this employee's agreement and all of their weeks, just as they're
// saved. The preview is only left out if the accepted standing would do for it.
pub spec fn is_as_saved(db: State, employee_id: Text, today: Date, shown: Overview) -> Bool {
  any timesheet: Timesheet {
    is_saved_timesheet(db, employee_id, today, timesheet)
      and shown.accepted.is_from(timesheet, :accepted)
      and (shown.preview else shown.accepted).is_from(timesheet, :preview)
  }
}

pub spec fn is_saved_timesheet(
  db: State,
  employee_id: Text,
  today: Date,
  timesheet: Timesheet,
) -> Bool {
  timesheet.today == today
    and db.saved_agreement(employee_id) == timesheet.agreement
    and every monday: Date {
      timesheet.sheets.get(monday) == db.saved_sheet(employee_id, monday)
    }
}

// Gives none until a lead has set up the caller's hours.
export query mine(user: User, db: State, now: Now, zone: ServerZone) -> Overview? {
  claim if succeeds and result is some(shown) and db.is_valid() {
    shown.employee_id == user.id and is_as_saved(db, user.id, today_in(zone, now), shown)
  }

  claim if db.is_valid() {
    succeeds and (result is none) == (db.saved_agreement(user.id) is none)
  }

  access.myself(db, user).map(employee => overview(db, employee, today_in(zone, now)))
}

export query show(
  user: User,
  db: State,
  now: Now,
  zone: ServerZone,
  employee_id: Text,
) -> Overview {
  claim if db.is_valid() { succeeds == access.may_see(db, user, employee_id) }

  claim if succeeds and db.is_valid() { is_as_saved(db, employee_id, today_in(zone, now), result) }

  overview(db, access.visible(db, user, employee_id), today_in(zone, now))
}

fn overview(db: State, employee: Employee, today: Date) -> Overview {
  proved require db.saved_agreement(employee.id) == employee.agreement
  claim result.employee_id == employee.id
  claim if db.is_valid() { is_as_saved(db, employee.id, today, result) }

  timesheet = employee.timesheet(db, today)
  (accepted, preview) = (standing.accepted(timesheet), standing.preview(timesheet))
  (terms, weeks) = (employee.agreement.terms, timesheet.weeks_so_far())
  Overview {
    employee_id: employee.id,
    name: employee.name,
    is_own: employee.is_caller,
    lead_name: db.names.get(terms.lead_id),
    terms,
    weekly_minutes: weekly_minutes(
      employee.agreement.schedule_for(max(today.monday(), terms.first_week))
    ),
    today,
    preview: if preview.ledger == accepted.ledger { none } else { preview },
    accepted,
    weeks: weeks.map(week => WeekSummary(week)),
    unaccepted_weeks: owed.unaccepted_before(weeks, today.monday()),
    reminder: owed.reminder(weeks, today),
    awaiting_hours: owed.planned_day_without_hours(weeks, today),
  }
}
