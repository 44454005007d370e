// All of one employee's weeks as they stand today, and the balance that they come to.
import time { Date, epoch_day, weekday_of }
import ../share/balance { Ledger, Movement, ledger }
import ../share/dates { monday_of, weeks_after }
import ../share/hours { DayHours }
import ../share/terms { Agreement, Schedule, Terms, weekly_minutes }
import ../share/week { Day, DayEntry, Entries, days_of }
import ../share/week_status { WeekStatus }
import ./sheet { Sheet, Status }
import ./suggestion { Workday, are_in_order }

part timesheet_rules, timesheet_lemmas

// `sheets` has the weeks that were ever saved, by their Mondays.
pub data Timesheet { agreement: Agreement, sheets: Map<Date, Sheet>, today: Date }

pub type Week {
  pub readonly monday: Date,
  pub readonly status: WeekStatus,
  pub readonly days: List<Day>,
}
  // So judging a week of leave moves no balance.
  claim if @status is :on_leave {
    every day in @days { day.worked is none }
  }

pub fn Week.difference(self) -> Int { @days.sum(day => day.difference()) }

// Whether every day on which work is due has its hours.
fn Week.is_ready(self) -> Bool { @days.all(day => not day.is_open()) }

pub fn Timesheet.week(self, monday: Date) -> Week {
  claim result.monday == monday
  claim if weekday_of(monday) == 1 { @has_week(result) }

  blank = Sheet {}
  saved = @sheets.get(monday) else blank
  schedule = saved.schedule(@agreement, monday)
  Week {
    monday,
    status: status_of(saved, schedule),
    days: days_of(monday, saved.entries, schedule),
  }
}

// A week of leave is a draft with no contracted hours and no hours entered. Even a 0 counts as
// entered, but time off or a plan doesn't.
fn status_of(saved: Sheet, schedule: Schedule) -> WeekStatus {
  match saved.status {
    :draft if weekly_minutes(schedule) == 0 and not saved.entries.has_hours() => :on_leave
    :draft => :draft
    :handed_in => :handed_in
    :returned => :returned
    :accepted => :accepted
  }
}

fn Timesheet.weeks_between(self, first: Date, last: Date) -> List<Week> {
  spec start = max(first, @agreement.terms.first_week)
  claim if weekday_of(start) == 1 { @has_weeks(result, start, last) }
  claim every week in result { week.monday <= last }

  var weeks = List<Week>(), monday = max(first, @agreement.terms.first_week)
  while monday <= last {
    invariant epoch_day(monday) == epoch_day(start) + 7 * weeks.size

    // Each week so far is as it was saved.
    invariant if weekday_of(start) == 1 {
      every week in weeks { @has_week(week) }
    }

    weeks.push(@week(monday))
    monday = weeks_after(monday, 1)
  }

  weeks
}

pub fn Timesheet.weeks_so_far(self) -> List<Week> {
  @weeks_between(@agreement.terms.first_week, @today)
}

// The earliest week that has to be accepted before this one can be.
pub fn Timesheet.week_in_the_way(self, monday: Date) -> Date? {
  claim if result is some(found) { found < monday and @holds_up_later_weeks(found) }
  claim every date: Date {
    if date < (result else monday) { not @holds_up_later_weeks(date) }
  }

  var earlier = @agreement.terms.first_week
  while earlier < monday {
    invariant weekday_of(earlier) == weekday_of(@agreement.terms.first_week)
    invariant earlier >= @agreement.terms.first_week
    invariant every date: Date {
      if date < earlier { not @holds_up_later_weeks(date) }
    }

    status = @sheets.get(earlier)?.status else :draft
    can_be_skipped = status is :draft and weekly_minutes(@agreement.schedule_for(earlier)) == 0
    if status is not :accepted and not can_be_skipped { return earlier }
    earlier = weeks_after(earlier, 1)
  }

  none
}

// The furthest week ahead that can be entered or planned.
pub fn last_open_week(terms: Terms, today: Date) -> Date {
  weeks_after(max(today.monday(), terms.first_week), 52)
}

pub fn Timesheet.remaining_workdays(self) -> List<Workday> {
  claim if @agreement.starts_on_monday() { @has_workdays(result, @end_of_planning()) }

  var workdays = List<Workday>()
  spec start = epoch_day(max(@today.monday(), @agreement.terms.first_week))
  weeks = @weeks_between(monday_of(@today), last_open_week(@agreement.terms, @today))
  for i, week in weeks {
    invariant if @agreement.starts_on_monday() { @has_workdays(workdays, start + 7 * i) }

    if not week.status.is_editable {
      proof if @agreement.starts_on_monday() { passes_week(self, workdays, week) }
      continue
    }

    for j, day in week.days {
      invariant if @agreement.starts_on_monday() { @has_workdays(workdays, start + 7 * i + j) }

      spec earlier = workdays
      if day.date >= @today and day.is_expected() {
        workdays.push(Workday { date: day.date, due: day.due, planned: day.planned })
      }

      proof if @agreement.starts_on_monday() { passes_day(self, earlier, workdays, day) }
    }
  }

  proof if @agreement.starts_on_monday() {
    has_all_workdays(self, workdays, start + 7 * weeks.size)
  }

  workdays
}

// Which hours a balance counts. The preview is what it would be if every hour that's entered were
// accepted, except in returned weeks.
pub type Basis = accepted | preview

pub fn Timesheet.ledger(self, basis: Basis) -> Ledger {
  claim if @agreement.starts_on_monday() { @has_ledger(basis, result) }
  claim if @is_valid() { result.balance == @balance(basis) }

  // No workday up to the deadline is too far off for a suggestion.
  claim if @agreement.starts_on_monday() { epoch_day(result.deadline) < @end_of_planning() }

  weeks = @weeks_so_far()
  proof if @is_valid() { adds_up_balance(self, basis, weeks) }
  found = ledger(@agreement.terms, @movements_in(basis, weeks))
  proof if @agreement.starts_on_monday() { lists_all_days(self, basis, weeks, found) }
  proof if @agreement.starts_on_monday() { plans_to_deadline(self, basis, found) }
  found
}

fn Timesheet.movements_in(self, basis: Basis, weeks: [Week]) -> List<Movement> {
  require every week in weeks { week.monday <= @today }
  claim are_movements_of(result, @judged_days(basis, weeks))
  claim result.sum(it => it.minutes) == counted_minutes(basis, weeks)

  var movements = List<Movement>()
  leave_cutoff = @leave_cutoff(basis)
  for i, week in weeks {
    invariant are_movements_of(movements, @judged_days(basis, weeks[..i]))
    invariant movements.sum(it => it.minutes) == counted_minutes(basis, weeks[..i])

    match (basis, week.status) {
      (_, :accepted) | (:preview, :handed_in) => add_movements(edit movements, week.days, @today)
      (_, :on_leave) if week.monday <= leave_cutoff =>
        add_movements(edit movements, week.days, @today)
      (:preview, :draft) if week.is_ready() => add_movements(edit movements, week.days, @today)
      (:preview, :draft) =>
        add_movements(edit movements, week.days.filter(day => day.worked is not none), @today)
      else => {}
    }
  }

  movements
}

// Leave isn't judged if it begins after this date. Nobody has to accept it, so otherwise a balance
// of zero could keep moving its deadline behind a week whose hours may yet change that balance. The
// preview counts such hours already, and waits for nothing.
fn Timesheet.leave_cutoff(self, basis: Basis) -> Date {
  if basis is :preview { return @today }
  @week_in_the_way(@today) else @today
}

// A week can be accepted on its Friday. Its free weekend isn't judged until those days have ended.
fn add_movements(edit movements: List<Movement>, days: [Day], today: Date) {
  claim movements.sum(it => it.minutes)
    == (old movements).sum(it => it.minutes) + days.sum(extra_minutes)
  spec count = (old movements).size
  claim movements.size >= count
    and movements[..count] == old movements
    and are_movements_of(movements[count..], judged(days, today))

  for i, day in days {
    invariant movements.size >= count
      and movements[..count] == old movements
      and are_movements_of(movements[count..], judged(days[..i], today))

    has_ended = day.date < today or (day.date == today and day.worked is not none)
    if has_ended or day.difference() != 0 {
      movements.push(Movement { date: day.date, minutes: day.difference() })
    }
  }
}

// The accepted balance after just these weeks, for a caller who needs no crossings.
pub fn Timesheet.balance_after(self, weeks: [Week]) -> Int {
  // Only accepted weeks move the balance, and each does so by exactly its difference.
  claim result == @agreement.terms.opening_balance.minutes + counted_minutes(:accepted, weeks)

  moved = weeks.sum(week => if week.status is :accepted { week.difference() } else { 0 })
  @agreement.terms.opening_balance.minutes + moved
}
