// What an employee still owes, for each screen that says so. `WeekStatus` has what a week needs,
// and these differ on purpose in which need they look for, and from when. Each takes the weeks so
// far, with the earliest first.
import time { Date }
import ./timesheet { Week }

// The weeks that a balance leaves out, even those that are just waiting for the lead. A balance's
// screen counts up to this week, and a week's screen up to its own.
pub fn unaccepted_before(weeks: [Week], monday: Date) -> Int {
  weeks.count(week => week.status.needs_accepting and week.monday < monday)
}

// Team only counts what the employee is late with, so a week has to be over, even a returned one.
pub fn weeks_behind(weeks: [Week], today: Date) -> Int { weeks.count(week => is_late(week, today)) }

fn is_late(week: Week, today: Date) -> Bool {
  week.status.needs_handing_in and week.monday < today.monday()
}

// It names the oldest week to hand in, and counts the `others`.
pub data Reminder { monday: Date, is_returned: Bool, others: Int }

pub fn reminder(weeks: [Week], today: Date) -> Reminder? {
  oldest = try weeks.first_where(week => is_asked_for(week, today))
  others = weeks.count(week => is_asked_for(week, today)) - 1
  Reminder { monday: oldest.monday, is_returned: oldest.status is :returned, others }
}

// A returned week is asked for at once, since its employee may think that it's done.
fn is_asked_for(week: Week, today: Date) -> Bool {
  is_late(week, today) or week.status is :returned
}

// A plan stops counting once its day is over, so its hours are asked for before its week ends. A
// free day that was planned as 0:00 has none to wait for.
pub fn planned_day_without_hours(weeks: [Week], today: Date) -> Date? {
  for week in weeks {
    if not week.status.needs_handing_in { continue }
    for day in week.days {
      length = day.planned else continue
      if day.date < today and day.worked is none and (day.due > 0 or length > 0) { return day.date }
    }
  }

  none
}
