// Steps of the timesheet's proofs.
part of timesheet

proof fn passes_day(timesheet: Timesheet, before: [Workday], after: [Workday], day: Day) {
  require timesheet.has_workdays(before, epoch_day(day.date))
  require if timesheet.is_remaining(day.date) {
    after == before + [Workday { date: day.date, due: day.due }]
      and day.due == timesheet.due_on(day.date)
  } else {
    after == before
  }

  claim timesheet.has_workdays(after, epoch_day(day.date) + 1)
}

proof fn passes_week(timesheet: Timesheet, workdays: [Workday], week: Week) {
  require timesheet.has_workdays(workdays, epoch_day(week.monday))
  require timesheet.has_week(week) and week.status is :handed_in | :accepted
  claim timesheet.has_workdays(workdays, epoch_day(week.monday) + 7)

  prove every i in 0..=7 { timesheet.has_workdays(workdays, epoch_day(week.monday) + i) } by {
    if i > 0 { passes_day(timesheet, workdays, workdays, week.days[i - 1]) }
  }
}

proof fn has_all_workdays(timesheet: Timesheet, workdays: [Workday], end: Int) {
  require timesheet.has_workdays(workdays, end) and end >= timesheet.end_of_planning()
  claim timesheet.has_workdays(workdays, timesheet.end_of_planning())
}
