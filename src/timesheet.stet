// All of one employee's weeks as they stand today, and the balance that they come to.
import time { Date }
import ../share/balance { Ledger, Movement, ledger }
import ../share/dates { weeks_after }
import ../share/terms { Agreement, Terms }
import ../share/week { Day, days_of }
import ./plan { Workday }
import ./sheet { Sheet, Status }

// `sheets` has the weeks that were ever saved, by their Mondays.
pub data Timesheet { agreement: Agreement, sheets: Map<Date, Sheet>, today: Date }

pub data Week { monday: Date, status: Status, days: List<Day> }

pub fn Week.difference(self) -> Int { @days.sum(day => day.difference()) }

fn Timesheet.week(self, monday: Date) -> Week {
  blank = Sheet {}
  saved = @sheets.get(monday) else blank
  Week {
    monday,
    status: saved.status,
    days: days_of(monday, saved.entries, saved.schedule(@agreement, monday)),
  }
}

fn Timesheet.weeks_between(self, first: Date, last: Date) -> List<Week> {
  var weeks = List<Week>(), monday = max(first, @agreement.terms.first_week)
  while monday <= last {
    weeks.push(@week(monday))
    monday = weeks_after(monday, 1)
  }

  weeks
}

pub fn Timesheet.weeks_so_far(self) -> List<Week> {
  @weeks_between(@agreement.terms.first_week, @today)
}

// The furthest week ahead that can be entered or planned.
pub fn last_open_week(today: Date) -> Date { weeks_after(today.monday(), 52) }

pub fn Timesheet.remaining_workdays(self) -> List<Workday> {
  var workdays = List<Workday>()
  for week in @weeks_between(@today.monday(), last_open_week(@today)) {
    if week.status is :handed_in | :accepted { continue }
    for day in week.days {
      if day.date >= @today and day.is_open() {
        workdays.push(Workday { date: day.date, due: day.due })
      }
    }
  }

  workdays
}

pub fn accepted_ledger(terms: Terms, weeks: [Week], today: Date) -> Ledger {
  // Only accepted weeks move the balance, and each does so by exactly its difference.
  claim result.balance == terms.opening_balance.minutes + weeks.sum(accepted_minutes)

  var movements = List<Movement>()
  for week in weeks {
    if week.status is :accepted { add_movements(edit movements, week.days, today) }
  }

  ledger(terms, movements)
}

spec fn extra_minutes(day: Day) -> Int {
  if day.worked is some(worked) { worked - day.due } else { 0 }
}

spec fn accepted_minutes(week: Week) -> Int {
  if week.status is :accepted { week.days.sum(extra_minutes) } else { 0 }
}

// What the ledger would be if every hour that's entered were accepted, except in returned weeks.
pub fn preview_ledger(terms: Terms, weeks: [Week], today: Date) -> Ledger {
  var movements = List<Movement>()
  for week in weeks {
    match week.status {
      :accepted | :handed_in => add_movements(edit movements, week.days, today)
      :draft =>
        add_movements(edit movements, week.days.filter(day => day.worked is not none), today)
      :returned => {}
    }
  }

  ledger(terms, movements)
}

// A week can be accepted on its Friday. Its free weekend isn't judged until those days have ended.
fn add_movements(edit movements: List<Movement>, days: [Day], today: Date) {
  claim movements.sum(it => it.minutes)
    == (old movements).sum(it => it.minutes) + days.sum(extra_minutes)

  for day in days {
    has_ended = day.date < today or (day.date == today and day.worked is not none)
    if has_ended or day.difference() != 0 {
      movements.push(Movement { date: day.date, minutes: day.difference() })
    }
  }
}
