// Steps of the timesheet's proofs.
part of timesheet

proof fn passes_day(timesheet: Timesheet, before: [Workday], after: [Workday], day: Day) {
  require timesheet.has_workdays(before, epoch_day(day.date))
  require if timesheet.is_remaining(day.date) {
    after == before + [Workday { date: day.date, due: day.due }]
      and day.due == timesheet.due_on(day.date)
  } else {
    after == before
  }

  claim timesheet.has_workdays(after, epoch_day(day.date) + 1)
}

proof fn passes_week(timesheet: Timesheet, workdays: [Workday], week: Week) {
  require timesheet.has_workdays(workdays, epoch_day(week.monday))
  require timesheet.has_week(week) and week.status is :handed_in | :accepted
  claim timesheet.has_workdays(workdays, epoch_day(week.monday) + 7)

  prove every i in 0..=7 { timesheet.has_workdays(workdays, epoch_day(week.monday) + i) } by {
    if i > 0 { passes_day(timesheet, workdays, workdays, week.days[i - 1]) }
  }
}

proof fn has_all_workdays(timesheet: Timesheet, workdays: [Workday], end: Int) {
  require timesheet.has_workdays(workdays, end) and end >= timesheet.end_of_planning()
  claim timesheet.has_workdays(workdays, timesheet.end_of_planning())
}

// These are all the judged days before an epoch day, in order, and no others.
spec fn Timesheet.has_judged(self, days: [Day], end: Int) -> Bool {
  opaque

  (every i in 0..days.size {
    every j in 0..i { days[j].date < days[i].date }
  })
    and (every day in days {
      epoch_day(day.date) < end and @judges(day.date) and @has_day(day)
    })
    and every date: Date {
      if epoch_day(date) < end and @judges(date) {
        any day in days { day.date == date }
      }
    }
}

proof fn judges_day(timesheet: Timesheet, earlier: [Day], day: Day) {
  require timesheet.has_judged(earlier, epoch_day(day.date)) and timesheet.has_day(day)
  claim if timesheet.judges(day.date) {
    timesheet.has_judged(earlier + [day], epoch_day(day.date) + 1)
  } else {
    timesheet.has_judged(earlier, epoch_day(day.date) + 1)
  }
}

proof fn judges_week(timesheet: Timesheet, earlier: [Day], week: Week, count: Int) {
  require 0 <= count <= 7 and timesheet.has_week(week) and weekday_of(week.monday) == 1
  require timesheet.agreement.terms.first_week <= week.monday <= timesheet.today
  require timesheet.has_judged(earlier, epoch_day(week.monday))

  spec end = epoch_day(week.monday) + count
  claim if week.status is :accepted {
    timesheet.has_judged(earlier + judged(week.days[..count], timesheet.today), end)
  } else {
    timesheet.has_judged(earlier, end)
  }

  if count == 0 { return }
  judges_week(timesheet, earlier, week, count - 1)
  day = week.days[count - 1]
  prove day.date.monday() == week.monday
  if week.status is :accepted {
    judges_day(timesheet, earlier + judged(week.days[..count - 1], timesheet.today), day)
  }
}

proof fn judges_weeks(timesheet: Timesheet, weeks: [Week], count: Int) {
  spec first_week = timesheet.agreement.terms.first_week

  require 0 <= count <= weeks.size and weekday_of(first_week) == 1
  require timesheet.has_weeks(weeks, first_week, timesheet.today)

  claim timesheet.has_judged(
    judged_days(weeks[..count], timesheet.today),
    epoch_day(first_week) + 7 * count,
  )

  if count == 0 { return }
  judges_weeks(timesheet, weeks, count - 1)
  judges_week(timesheet, judged_days(weeks[..count - 1], timesheet.today), weeks[count - 1], 7)
}

// What the weeks that begin before an epoch day come to.
spec fn Timesheet.minutes_before(self, end: Int) -> Int {
  @sheets.entry_list()
    .sum(it => if epoch_day(it.key) < end { minutes_as_accepted(it.value) } else { 0 })
}

proof fn adds_up_days(timesheet: Timesheet, week: Week) {
  require timesheet.has_week(week) and weekday_of(week.monday) == 1
  claim accepted_minutes(week)
    == if timesheet.sheets.get(week.monday) is some(saved) { minutes_as_accepted(saved) } else { 0 }

  prove every i in 0..7 {
    week.days[i].date.monday() == week.monday and weekday_of(week.days[i].date) == i + 1
  }

  prove timesheet.status_on(week.days[0].date) == week.status
}

proof fn adds_week(timesheet: Timesheet, monday: Date) {
  require timesheet.is_valid() and weekday_of(monday) == 1
  claim timesheet.minutes_before(epoch_day(monday) + 7)
    == timesheet.minutes_before(epoch_day(monday))
      + if timesheet.sheets.get(monday) is some(saved) { minutes_as_accepted(saved) } else { 0 }
}

proof fn adds_up_weeks(timesheet: Timesheet, weeks: [Week], count: Int) {
  spec first_week = timesheet.agreement.terms.first_week

  require 0 <= count <= weeks.size and timesheet.is_valid()
  require timesheet.has_weeks(weeks, first_week, timesheet.today)

  claim weeks[..count].sum(accepted_minutes)
    == timesheet.minutes_before(epoch_day(first_week) + 7 * count)

  if count == 0 { return }
  adds_up_weeks(timesheet, weeks, count - 1)
  adds_up_days(timesheet, weeks[count - 1])
  adds_week(timesheet, weeks[count - 1].monday)
}

proof fn adds_up_balance(timesheet: Timesheet, weeks: [Week]) {
  spec terms = timesheet.agreement.terms

  require timesheet.is_valid() and timesheet.has_weeks(weeks, terms.first_week, timesheet.today)

  claim terms.opening_balance.minutes + weeks.sum(accepted_minutes) == timesheet.accepted_balance()

  adds_up_weeks(timesheet, weeks, weeks.size)
  end = epoch_day(terms.first_week) + 7 * weeks.size
  prove every it in timesheet.sheets.entry_list() {
    it.value.status is not :accepted or (epoch_day(it.key) < end) == (it.key <= timesheet.today)
  }
}

proof fn plans_to_deadline(timesheet: Timesheet, found: Ledger) {
  require timesheet.has_ledger(found)
  claim epoch_day(found.deadline) < timesheet.end_of_planning()

  prove every day in found.days {
    epoch_day(day.date) < epoch_day(timesheet.today.monday()) + 7
  }

  prove found.last_crossing == found.days.last_where(day => day.is_crossing)?.date
}
