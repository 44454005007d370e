// Steps of the timesheet's proofs, and the spec functions that say what its loops have done so far.
// None of this runs.
part of timesheet

// ## The remaining workdays

proof fn passes_day(timesheet: Timesheet, before: [Workday], after: [Workday], day: Day) {
  require timesheet.has_workdays(before, epoch_day(day.date))
  require if timesheet.is_remaining(day.date) {
    after == before + [Workday { date: day.date, due: day.due, planned: day.planned }]
      and timesheet.has_day(day)
  } else {
    after == before
  }

  claim timesheet.has_workdays(after, epoch_day(day.date) + 1)
}

proof fn passes_week(timesheet: Timesheet, workdays: [Workday], week: Week) {
  require timesheet.has_workdays(workdays, epoch_day(week.monday))
  require timesheet.has_week(week) and week.status is :handed_in | :accepted
  claim timesheet.has_workdays(workdays, epoch_day(week.monday) + 7)

  prove every i in 0..=7 { timesheet.has_workdays(workdays, epoch_day(week.monday) + i) } by {
    if i > 0 { passes_day(timesheet, workdays, workdays, week.days[i - 1]) }
  }
}

proof fn has_all_workdays(timesheet: Timesheet, workdays: [Workday], end: Int) {
  require timesheet.has_workdays(workdays, end) and end >= timesheet.end_of_planning()
  claim timesheet.has_workdays(workdays, timesheet.end_of_planning())
}

// ## The ledger's days

spec fn extra_minutes(day: Day) -> Int {
  if day.worked is some(worked) { worked - day.due } else { 0 }
}

spec fn judged(days: [Day], today: Date) -> [Day] {
  days.filter(day => is_judged(day.date, day.worked, day.due, today))
}

// `days` are some of the week's.
spec fn Timesheet.counted(self, basis: Basis, week: Week, days: [Day]) -> [Day] {
  match (basis, week.status) {
    (_, :accepted) | (:preview, :handed_in | :on_leave) => days
    (:preview, :draft) if week.is_ready() => days
    (:preview, :draft) => days.filter(day => day.worked is not none)
    (:accepted, :on_leave) if @has_none_in_the_way(week.monday) => days
    else => []
  }
}

spec fn Timesheet.judged_days(self, basis: Basis, weeks: [Week]) -> [Day] {
  weeks.flat_map(week => judged(@counted(basis, week, week.days), @today))
}

// The ledger has just these days, in this order, and each moves it by its extra minutes.
spec fn lists(found: Ledger, days: [Day]) -> Bool {
  found.days.size == days.size and every i, day in found.days {
    day.date == days[i].date and day.balance == found.start_of(i) + extra_minutes(days[i])
  }
}

spec fn are_movements_of(movements: [Movement], days: [Day]) -> Bool {
  movements.size == days.size and every i, movement in movements {
    movement.date == days[i].date and movement.minutes == extra_minutes(days[i])
  }
}

// These are all the judged days before an epoch day, in order, and no others.
spec fn Timesheet.has_judged(self, basis: Basis, days: [Day], end: Int) -> Bool {
  opaque

  (every i in 0..days.size {
    every j in 0..i { days[j].date < days[i].date }
  })
    and (every day in days {
      epoch_day(day.date) < end and @judges(basis, day.date) and @has_day(day)
    })
    and every date: Date {
      if epoch_day(date) < end and @judges(basis, date) {
        any day in days { day.date == date }
      }
    }
}

proof fn judges_day(timesheet: Timesheet, basis: Basis, earlier: [Day], day: Day) {
  require timesheet.has_judged(basis, earlier, epoch_day(day.date)) and timesheet.has_day(day)
  claim if timesheet.judges(basis, day.date) {
    timesheet.has_judged(basis, earlier + [day], epoch_day(day.date) + 1)
  } else {
    timesheet.has_judged(basis, earlier, epoch_day(day.date) + 1)
  }
}

// What the code finds in a week's days is what the rules find in its saved entries.
proof fn reads_week(timesheet: Timesheet, week: Week) {
  require timesheet.has_week(week) and weekday_of(week.monday) == 1
  claim if week.status is :draft { week.is_ready() == timesheet.is_ready(week.monday) }
  claim if week.status is :on_leave { timesheet.is_ready(week.monday) }

  prove every i in 0..7 {
    week.days[i].date.monday() == week.monday and weekday_of(week.days[i].date) == i + 1
  }

  prove timesheet.status_on(week.days[0].date) == saved_as(week.status)
}

proof fn judges_week(timesheet: Timesheet, basis: Basis, earlier: [Day], week: Week, count: Int) {
  require 0 <= count <= 7 and timesheet.has_week(week) and weekday_of(week.monday) == 1
  require timesheet.agreement.terms.first_week <= week.monday <= timesheet.today
  require timesheet.has_judged(basis, earlier, epoch_day(week.monday))

  spec end = epoch_day(week.monday) + count
  spec days = timesheet.counted(basis, week, week.days[..count])
  claim timesheet.has_judged(basis, earlier + judged(days, timesheet.today), end)

  if count == 0 { return }
  judges_week(timesheet, basis, earlier, week, count - 1)
  day = week.days[count - 1]
  prove day.date.monday() == week.monday
  reads_week(timesheet, week)
  days_before = timesheet.counted(basis, week, week.days[..count - 1])
  judges_day(timesheet, basis, earlier + judged(days_before, timesheet.today), day)
}

proof fn judges_weeks(timesheet: Timesheet, basis: Basis, weeks: [Week], count: Int) {
  spec first_week = timesheet.agreement.terms.first_week

  require 0 <= count <= weeks.size and weekday_of(first_week) == 1
  require timesheet.has_weeks(weeks, first_week, timesheet.today)

  claim timesheet.has_judged(
    basis,
    timesheet.judged_days(basis, weeks[..count]),
    epoch_day(first_week) + 7 * count,
  )

  if count == 0 { return }
  judges_weeks(timesheet, basis, weeks, count - 1)
  judges_week(
    timesheet,
    basis,
    timesheet.judged_days(basis, weeks[..count - 1]),
    weeks[count - 1],
    7,
  )
}

proof fn lists_all_days(timesheet: Timesheet, basis: Basis, weeks: [Week], found: Ledger) {
  spec terms = timesheet.agreement.terms

  require weekday_of(terms.first_week) == 1
    and timesheet.has_weeks(weeks, terms.first_week, timesheet.today)
  require found.keeps(terms) and lists(found, timesheet.judged_days(basis, weeks))

  claim timesheet.has_ledger(basis, found)

  judges_weeks(timesheet, basis, weeks, weeks.size)
}

// ## The balance

spec fn Week.minutes(self, basis: Basis) -> Int {
  is_counted = @status is :accepted or (basis is :preview and @status is not :returned)
  if is_counted { @days.sum(extra_minutes) } else { 0 }
}

spec fn counted_minutes(basis: Basis, weeks: [Week]) -> Int {
  weeks.sum(week => week.minutes(basis))
}

// What the weeks that begin before an epoch day come to.
spec fn Timesheet.minutes_before(self, basis: Basis, end: Int) -> Int {
  @sheets.entry_list()
    .sum(it => if epoch_day(it.key) < end { @minutes_in(basis, it.key, it.value) } else { 0 })
}

proof fn adds_up_entries(days: [Day], saved: Sheet, schedule: Schedule) {
  require days.size == 7 and every i, day in days {
    entry = saved.entries.days[i]
    day.worked == entry.worked?.minutes and day.due == minutes_due(entry, schedule[i])
  }

  claim days.sum(extra_minutes) == minutes_against(saved, schedule)
}

proof fn adds_up_days(timesheet: Timesheet, basis: Basis, week: Week) {
  require timesheet.has_week(week) and weekday_of(week.monday) == 1
  require week.monday >= timesheet.agreement.terms.first_week
  claim week.minutes(basis)
    == if timesheet.sheets.get(week.monday) is some(saved) {
      timesheet.minutes_in(basis, week.monday, saved)
    } else {
      0
    }

  prove every i in 0..7 {
    week.days[i].date.monday() == week.monday and weekday_of(week.days[i].date) == i + 1
  }

  prove timesheet.status_on(week.days[0].date) == saved_as(week.status)

  saved = timesheet.sheets.get(week.monday) else return
  schedule = saved.accepted_schedule else timesheet.agreement.schedule_for(week.monday)
  adds_up_entries(week.days, saved, schedule)
}

proof fn adds_week(timesheet: Timesheet, basis: Basis, monday: Date) {
  require timesheet.is_valid() and weekday_of(monday) == 1
  claim timesheet.minutes_before(basis, epoch_day(monday) + 7)
    == timesheet.minutes_before(basis, epoch_day(monday))
      + if timesheet.sheets.get(monday) is some(saved) {
        timesheet.minutes_in(basis, monday, saved)
      } else {
        0
      }
}

proof fn adds_up_weeks(timesheet: Timesheet, basis: Basis, weeks: [Week], count: Int) {
  spec first_week = timesheet.agreement.terms.first_week

  require 0 <= count <= weeks.size and timesheet.is_valid()
  require timesheet.has_weeks(weeks, first_week, timesheet.today)

  claim counted_minutes(basis, weeks[..count])
    == timesheet.minutes_before(basis, epoch_day(first_week) + 7 * count)

  if count == 0 { return }
  adds_up_weeks(timesheet, basis, weeks, count - 1)
  adds_up_days(timesheet, basis, weeks[count - 1])
  adds_week(timesheet, basis, weeks[count - 1].monday)
}

proof fn adds_up_balance(timesheet: Timesheet, basis: Basis, weeks: [Week]) {
  spec terms = timesheet.agreement.terms

  require timesheet.is_valid() and timesheet.has_weeks(weeks, terms.first_week, timesheet.today)

  claim terms.opening_balance.minutes + counted_minutes(basis, weeks) == timesheet.balance(basis)

  adds_up_weeks(timesheet, basis, weeks, weeks.size)
  end = epoch_day(terms.first_week) + 7 * weeks.size
  prove every it in timesheet.sheets.entry_list() {
    timesheet.minutes_in(basis, it.key, it.value) == 0
      or (epoch_day(it.key) < end) == (it.key <= timesheet.today)
  }
}

// ## The deadline

proof fn plans_to_deadline(timesheet: Timesheet, basis: Basis, found: Ledger) {
  require timesheet.has_ledger(basis, found)
  claim epoch_day(found.deadline) < timesheet.end_of_planning()

  prove every day in found.days {
    epoch_day(day.date) < epoch_day(timesheet.today.monday()) + 7
  }

  prove found.last_crossing == found.days.last_where(day => day.is_crossing)?.date
}
