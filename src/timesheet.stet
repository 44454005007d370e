// All of one employee's weeks as they stand today, and the balance that they come to.
import time { Date, epoch_day, weekday_of }
import ../share/balance { Ledger, Movement, ledger }
import ../share/dates { monday_of, weeks_after }
import ../share/hours { DayHours }
import ../share/terms { Agreement, Schedule, Terms, weekly_minutes }
import ../share/week { Day, DayEntry, Entries, days_of }
import ../share/week_status { WeekStatus }
import ./sheet { Sheet, Status }
import ./suggestion { Workday, are_in_order }

part timesheet_rules, timesheet_lemmas

// `sheets` has the weeks that were ever saved, by their Mondays.
pub data Timesheet { agreement: Agreement, sheets: Map<Date, Sheet>, today: Date }

pub data Week { monday: Date, status: WeekStatus, days: List<Day> }

pub fn Week.difference(self) -> Int { @days.sum(day => day.difference()) }

// Whether every day on which work is due has its hours.
fn Week.is_ready(self) -> Bool { @days.all(day => not day.is_open()) }

pub fn Timesheet.week(self, monday: Date) -> Week {
  claim result.monday == monday
  claim if weekday_of(monday) == 1 { @has_week(result) }

  blank = Sheet {}
  saved = @sheets.get(monday) else blank
  schedule = saved.schedule(@agreement, monday)
  Week {
    monday,
    status: status_of(saved, schedule),
    days: days_of(monday, saved.entries, schedule),
  }
}

// A week of leave is a draft with no contracted hours and no hours entered. Even a 0 counts as
// entered, but time off or a plan doesn't.
fn status_of(saved: Sheet, schedule: Schedule) -> WeekStatus {
  match saved.status {
    :draft if weekly_minutes(schedule) == 0 and not saved.entries.has_hours() => :on_leave
    :draft => :draft
    :handed_in => :handed_in
    :returned => :returned
    :accepted => :accepted
  }
}

fn Timesheet.weeks_between(self, first: Date, last: Date) -> List<Week> {
  spec start = max(first, @agreement.terms.first_week)
  claim if weekday_of(start) == 1 { @has_weeks(result, start, last) }
  claim every week in result { week.monday <= last }

  var weeks = List<Week>(), monday = max(first, @agreement.terms.first_week)
  while monday <= last {
    invariant epoch_day(monday) == epoch_day(start) + 7 * weeks.size

    // Each week so far is as it was saved.
    invariant if weekday_of(start) == 1 {
      every week in weeks { @has_week(week) }
    }

    weeks.push(@week(monday))
    monday = weeks_after(monday, 1)
  }

  weeks
}

pub fn Timesheet.weeks_so_far(self) -> List<Week> {
  @weeks_between(@agreement.terms.first_week, @today)
}

// The earliest week that has to be accepted before this one can be.
pub fn Timesheet.week_in_the_way(self, monday: Date) -> Date? {
  claim if result is some(found) { found < monday and @holds_up_later_weeks(found) }
  claim every date: Date {
    if date < (result else monday) { not @holds_up_later_weeks(date) }
  }

  var earlier = @agreement.terms.first_week
  while earlier < monday {
    invariant weekday_of(earlier) == weekday_of(@agreement.terms.first_week)
    invariant earlier >= @agreement.terms.first_week
    invariant every date: Date {
      if date < earlier { not @holds_up_later_weeks(date) }
    }

    status = @sheets.get(earlier)?.status else :draft
    can_be_skipped = status is :draft and weekly_minutes(@agreement.schedule_for(earlier)) == 0
    if status is not :accepted and not can_be_skipped { return earlier }
    earlier = weeks_after(earlier, 1)
  }

  none
}

// The furthest week ahead that can be entered or planned.
pub fn last_open_week(terms: Terms, today: Date) -> Date {
  weeks_after(max(today.monday(), terms.first_week), 52)
}

pub fn Timesheet.remaining_workdays(self) -> List<Workday> {
  claim if @agreement.starts_on_monday() { @has_workdays(result, @end_of_planning()) }

  var workdays = List<Workday>()
  spec start = epoch_day(max(@today.monday(), @agreement.terms.first_week))
  weeks = @weeks_between(monday_of(@today), last_open_week(@agreement.terms, @today))
  for i, week in weeks {
    invariant if @agreement.starts_on_monday() { @has_workdays(workdays, start + 7 * i) }

    if not week.status.is_editable {
      proof if @agreement.starts_on_monday() { passes_week(self, workdays, week) }
      continue
    }

    for j, day in week.days {
      invariant if @agreement.starts_on_monday() { @has_workdays(workdays, start + 7 * i + j) }

      spec earlier = workdays
      if day.date >= @today and day.is_expected() {
        workdays.push(Workday { date: day.date, due: day.due, planned: day.planned })
      }

      proof if @agreement.starts_on_monday() { passes_day(self, earlier, workdays, day) }
    }
  }

  proof if @agreement.starts_on_monday() {
    has_all_workdays(self, workdays, start + 7 * weeks.size)
  }

  workdays
}

pub fn Timesheet.ledger(self) -> Ledger {
  claim if @agreement.starts_on_monday() { @has_ledger(:accepted, result) }
  claim if @is_valid() { result.balance == @balance(:accepted) }

  // No workday up to the deadline is too far off for a suggestion.
  claim if @agreement.starts_on_monday() { epoch_day(result.deadline) < @end_of_planning() }

  weeks = @weeks_so_far()
  proof if @is_valid() { adds_up_balance(self, :accepted, weeks) }
  found = @accepted_ledger(weeks)
  proof if @agreement.starts_on_monday() { lists_all_days(self, :accepted, weeks, found) }
  proof if @agreement.starts_on_monday() { plans_to_deadline(self, found) }
  found
}

// `weeks` are some of those so far.
pub fn Timesheet.accepted_ledger(self, weeks: [Week]) -> Ledger {
  spec terms = @agreement.terms

  require every week in weeks { week.monday <= @today }

  // Only accepted weeks move the balance, and each does so by exactly its difference.
  claim result.balance == terms.opening_balance.minutes + counted_minutes(:accepted, weeks)
  claim result.keeps(terms) and lists(result, @judged_days(:accepted, weeks))

  var movements = List<Movement>()
  clear_until = @week_in_the_way(@today) else @today
  for i, week in weeks {
    invariant are_movements_of(movements, @judged_days(:accepted, weeks[..i]))

    if week.status is :accepted or (week.status is :on_leave and week.monday <= clear_until) {
      add_movements(edit movements, week.days, @today)
    }
  }

  ledger(@agreement.terms, movements)
}

spec fn extra_minutes(day: Day) -> Int {
  if day.worked is some(worked) { worked - day.due } else { 0 }
}

spec fn Week.minutes(self, basis: Basis) -> Int {
  is_counted = @status is :accepted or (basis is :preview and @status is not :returned)
  if is_counted { @days.sum(extra_minutes) } else { 0 }
}

spec fn counted_minutes(basis: Basis, weeks: [Week]) -> Int {
  weeks.sum(week => week.minutes(basis))
}

// A day is judged once it's over, or its hours are in. One that moves the balance always is.
spec fn is_judged(date: Date, worked: Int?, due: Int, today: Date) -> Bool {
  date < today or (worked is some(minutes) and (date == today or minutes != due))
}

spec fn judged(days: [Day], today: Date) -> [Day] {
  days.filter(day => is_judged(day.date, day.worked, day.due, today))
}

// `days` are some of the week's.
spec fn Timesheet.counted(self, basis: Basis, week: Week, days: [Day]) -> [Day] {
  match (basis, week.status) {
    (_, :accepted) | (:preview, :handed_in | :on_leave) => days
    (:preview, :draft) if week.is_ready() => days
    (:preview, :draft) => days.filter(day => day.worked is not none)
    (:accepted, :on_leave) if @has_none_in_the_way(week.monday) => days
    else => []
  }
}

spec fn Timesheet.judged_days(self, basis: Basis, weeks: [Week]) -> [Day] {
  weeks.flat_map(week => judged(@counted(basis, week, week.days), @today))
}

// The ledger has just these days, in this order, and each moves it by its extra minutes.
spec fn lists(found: Ledger, days: [Day]) -> Bool {
  found.days.size == days.size and every i, day in found.days {
    day.date == days[i].date and day.balance == found.start_of(i) + extra_minutes(days[i])
  }
}

spec fn are_movements_of(movements: [Movement], days: [Day]) -> Bool {
  movements.size == days.size and every i, movement in movements {
    movement.date == days[i].date and movement.minutes == extra_minutes(days[i])
  }
}

// What the ledger would be if every hour that's entered were accepted, except in returned weeks.
pub fn Timesheet.preview_ledger(self) -> Ledger {
  claim if @agreement.starts_on_monday() { @has_ledger(:preview, result) }
  claim if @is_valid() { result.balance == @balance(:preview) }

  weeks = @weeks_so_far()
  proof if @is_valid() { adds_up_balance(self, :preview, weeks) }
  var movements = List<Movement>()
  for i, week in weeks {
    invariant are_movements_of(movements, @judged_days(:preview, weeks[..i]))
    invariant movements.sum(it => it.minutes) == counted_minutes(:preview, weeks[..i])

    match week.status {
      :accepted | :handed_in | :on_leave => add_movements(edit movements, week.days, @today)
      :draft if week.is_ready() => add_movements(edit movements, week.days, @today)
      :draft =>
        add_movements(edit movements, week.days.filter(day => day.worked is not none), @today)
      :returned => {}
    }
  }

  found = ledger(@agreement.terms, movements)
  proof if @agreement.starts_on_monday() { lists_all_days(self, :preview, weeks, found) }
  found
}

// A week can be accepted on its Friday. Its free weekend isn't judged until those days have ended.
fn add_movements(edit movements: List<Movement>, days: [Day], today: Date) {
  claim movements.sum(it => it.minutes)
    == (old movements).sum(it => it.minutes) + days.sum(extra_minutes)
  spec count = (old movements).size
  claim movements.size >= count
    and movements[..count] == old movements
    and are_movements_of(movements[count..], judged(days, today))

  for i, day in days {
    invariant movements.size >= count
      and movements[..count] == old movements
      and are_movements_of(movements[count..], judged(days[..i], today))

    has_ended = day.date < today or (day.date == today and day.worked is not none)
    if has_ended or day.difference() != 0 {
      movements.push(Movement { date: day.date, minutes: day.difference() })
    }
  }
}
