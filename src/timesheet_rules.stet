// What the rules in NOTES.md make of any one date, straight from the saved weeks. This is for
// claims, and never runs. Don't merge it with the code that it checks.
part of timesheet

// The week that a date is in, if that was ever saved.
spec fn Timesheet.sheet_on(self, date: Date) -> Sheet? { @sheets.get(date.monday()) }

spec fn Timesheet.status_on(self, date: Date) -> Status { @sheet_on(date)?.status else :draft }

spec fn Timesheet.entry_on(self, date: Date) -> DayEntry {
  if @sheet_on(date) is some(saved) {
    saved.entries.days[weekday_of(date) - 1]
  } else {
    DayEntry {}
  }
}

// An accepted week keeps the contracted hours that it was accepted with.
spec fn Timesheet.due_on(self, date: Date) -> Int {
  schedule = @sheet_on(date)?.accepted_schedule else @agreement.schedule_for(date.monday())
  minutes_due(@entry_on(date), schedule[weekday_of(date) - 1])
}

spec fn minutes_due(entry: DayEntry, contracted: DayHours) -> Int {
  match entry.time_off {
    :no_time_off => contracted.minutes
    :half_day => contracted.minutes / 2
    :whole_day => 0
  }
}

// A plan is set aside on a whole day of time off.
spec fn Timesheet.plan_on(self, date: Date) -> Int? {
  if @entry_on(date).time_off is :whole_day { none } else { @entry_on(date).planned?.minutes }
}

spec fn Timesheet.has_day(self, day: Day) -> Bool {
  day.due == @due_on(day.date)
    and day.worked == @entry_on(day.date).worked?.minutes
    and day.planned == @plan_on(day.date)
}

spec fn Timesheet.has_week(self, week: Week) -> Bool {
  has_leave = (week.status is :on_leave) == @is_on_leave(week.monday)
  has_leave and week.days.size == 7 and every i, day in week.days {
    epoch_day(day.date) == epoch_day(week.monday) + i
      and @status_on(day.date) == saved_as(week.status)
      and @has_day(day)
  }
}

spec fn saved_as(status: WeekStatus) -> Status {
  match status {
    :draft | :on_leave => :draft
    :handed_in => :handed_in
    :returned => :returned
    :accepted => :accepted
  }
}

// These are all the weeks that begin from `first` to `last`, in order.
spec fn Timesheet.has_weeks(self, weeks: [Week], first: Date, last: Date) -> Bool {
  epoch_day(first) + 7 * weeks.size > epoch_day(last) and every i, week in weeks {
    epoch_day(week.monday) == epoch_day(first) + 7 * i and week.monday <= last and @has_week(week)
  }
}

// ## The order of accepting

pub spec fn Timesheet.holds_up_later_weeks(self, date: Date) -> Bool {
  (first_week, status) = (@agreement.terms.first_week, @sheets.get(date)?.status else :draft)
  begins_a_week = date >= first_week and weekday_of(date) == weekday_of(first_week)
  begins_a_week
    and (status is :handed_in | :returned or (status is :draft and @has_contracted_hours(date)))
}

spec fn Timesheet.has_contracted_hours(self, monday: Date) -> Bool {
  @agreement.schedule_for(monday).any(day => day.minutes > 0)
}

spec fn Timesheet.has_none_in_the_way(self, monday: Date) -> Bool {
  every date: Date { date >= monday or not @holds_up_later_weeks(date) }
}

// ## Leave

spec fn Timesheet.is_on_leave(self, monday: Date) -> Bool {
  saved = @sheets.get(monday) else Sheet {}
  saved.status is :draft
    and not @has_contracted_hours(monday)
    and every entry in saved.entries.days { entry.worked is none }
}

// Someone at zero who was on leave yesterday, with nothing left to accept before it, isn't overdue.
pub proof fn leave_at_zero_is_in_time(timesheet: Timesheet, yesterday: Date, found: Ledger) {
  require timesheet.has_ledger(:accepted, found) and found.balance == 0
  require epoch_day(yesterday) + 1 == epoch_day(timesheet.today)
  require yesterday.monday() >= timesheet.agreement.terms.first_week
  require timesheet.is_on_leave(yesterday.monday())
    and timesheet.has_none_in_the_way(yesterday.monday())

  claim found.deadline >= timesheet.today
}

// A week that isn't accepted never moves the balance. It only puts off a deadline if it has no
// contracted hours, and the balance is zero.
pub proof fn unaccepted_weeks_earn_nothing(timesheet: Timesheet, found: Ledger) {
  require timesheet.has_ledger(:accepted, found)

  claim every i, day in found.days {
    timesheet.status_on(day.date) is :accepted
      or (day.balance == found.start_of(i)
        and day.is_crossing == (day.balance == 0)
        and not timesheet.has_contracted_hours(day.date.monday()))
  }
}

// ## The balance

// `State.invariants` sees to this for every timesheet that's read from the store.
pub spec fn Timesheet.is_valid(self) -> Bool {
  @agreement.starts_on_monday() and every monday, saved in @sheets {
    weekday_of(monday) == 1
      and (saved.status is not :accepted or monday >= @agreement.terms.first_week)
  }
}

// A week with hours can only be after today if the server's clock or time zone has been set back.
pub spec fn Timesheet.balance(self, basis: Basis) -> Int {
  @agreement.terms.opening_balance.minutes + @sheets.entry_list()
    .sum(it => if it.key <= @today { @minutes_in(basis, it.key, it.value) } else { 0 })
}

// An accepted week is measured by what's saved in it, so no change to the agreement can alter it.
// The preview adds every other week of the agreement that isn't returned.
spec fn Timesheet.minutes_in(self, basis: Basis, monday: Date, saved: Sheet) -> Int {
  if saved.accepted_schedule is some(schedule) { return minutes_against(saved, schedule) }
  if basis is :accepted or saved.status is :returned or monday < @agreement.terms.first_week {
    return 0
  }

  minutes_against(saved, @agreement.schedule_for(monday))
}

spec fn minutes_against(saved: Sheet, schedule: Schedule) -> Int {
  range_list(0, 7).sum(i => {
    entry = saved.entries.days[i]
    if entry.worked is some(worked) { worked.minutes - minutes_due(entry, schedule[i]) } else { 0 }
  })
}

// ## The ledger

// It has each judged date once, in order, and no other. Each moves the balance by what was worked
// beyond what was due, and the crossings and the deadline follow from those.
pub spec fn Timesheet.has_ledger(self, basis: Basis, found: Ledger) -> Bool {
  only_judged = every i, day in found.days {
    @judges(basis, day.date) and day.balance == found.start_of(i) + @extra_on(day.date)
  }

  all_judged = every date: Date {
    if @judges(basis, date) {
      any day in found.days { day.date == date }
    }
  }

  only_judged and all_judged and found.is_in_order() and found.keeps(@agreement.terms)
}

spec fn Timesheet.judges(self, basis: Basis, date: Date) -> Bool {
  is_counted = match @status_on(date) {
    :accepted => true
    :handed_in => basis is :preview
    :draft if basis is :preview => @is_ready(date.monday()) or @entry_on(date).worked is not none
    :draft => @is_on_leave(date.monday()) and @has_none_in_the_way(date.monday())
    :returned => false
  }

  is_counted
    and @agreement.terms.first_week <= date.monday() <= @today
    and is_judged(date, @entry_on(date).worked?.minutes, @due_on(date), @today)
}

// A day is judged once it's over, or its hours are in. One that moves the balance always is.
spec fn is_judged(date: Date, worked: Int?, due: Int, today: Date) -> Bool {
  date < today or (worked is some(minutes) and (date == today or minutes != due))
}

spec fn Timesheet.extra_on(self, date: Date) -> Int {
  if @entry_on(date).worked is some(worked) { worked.minutes - @due_on(date) } else { 0 }
}

// Plans aren't hours. Whatever is planned, the same balance, crossings and deadline are right.
pub proof fn plans_move_no_ledger(one: Timesheet, other: Timesheet, basis: Basis, found: Ledger) {
  require one.agreement == other.agreement and one.today == other.today
  require every monday: Date {
    differ_only_in_plans(
      one.sheets.get(monday) else Sheet {},
      other.sheets.get(monday) else Sheet {},
    )
  }

  claim one.has_ledger(basis, found) == other.has_ledger(basis, found)

  prove every date: Date {
    one.judges(basis, date) == other.judges(basis, date)
      and one.extra_on(date) == other.extra_on(date)
  }
}

spec fn differ_only_in_plans(one: Sheet, other: Sheet) -> Bool {
  one.status == other.status
    and one.accepted_schedule == other.accepted_schedule
    and every i, entry in one.entries.days {
      entry == DayEntry { ..other.entries.days[i], planned: entry.planned }
    }
}

// A week that has begun is ready to hand in once every day on which work is due has its hours.
pub spec fn is_complete(entries: Entries, schedule: Schedule) -> Bool {
  every i, entry in entries.days {
    entry.worked is not none or minutes_due(entry, schedule[i]) == 0
  }
}

spec fn Timesheet.is_ready(self, monday: Date) -> Bool {
  is_complete(@sheets.get(monday)?.entries else Entries {}, @agreement.schedule_for(monday))
}

// Handing in a draft unchanged leaves the same balance, crossings and deadline right for the
// preview.
pub proof fn handing_in_keeps_preview(
  before: Timesheet,
  after: Timesheet,
  monday: Date,
  found: Ledger,
) {
  spec draft = before.sheets.get(monday) else Sheet {}

  require before.agreement == after.agreement and before.today == after.today
  require draft.status is :draft and before.is_ready(monday)
  require after.sheets.get(monday) is some(saved)
    and saved.status is :handed_in
    and saved.entries == draft.entries
  require every other: Date {
    other == monday or after.sheets.get(other) == before.sheets.get(other)
  }

  claim before.has_ledger(:preview, found) == after.has_ledger(:preview, found)

  prove every date: Date {
    before.judges(:preview, date) == after.judges(:preview, date)
      and before.extra_on(date) == after.extra_on(date)
  }
}

// ## The remaining workdays

// They run to the end of the 52nd week after this one, or after a first week that's still to come.
spec fn Timesheet.end_of_planning(self) -> Int {
  max(epoch_day(@today.monday()), epoch_day(@agreement.terms.first_week)) + 53 * 7
}

spec fn Timesheet.is_remaining(self, date: Date) -> Bool {
  date >= @today
    and date >= @agreement.terms.first_week
    and epoch_day(date) < @end_of_planning()
    and @status_on(date) is :draft | :returned
    and (@due_on(date) > 0 or @plan_on(date) is not none)
    and @entry_on(date).worked is none
}

// These are all the remaining workdays before an epoch day, in order, and no others.
spec fn Timesheet.has_workdays(self, workdays: [Workday], end: Int) -> Bool {
  opaque

  are_in_order(workdays)
    and (every day in workdays {
      epoch_day(day.date) < end
        and @is_remaining(day.date)
        and day.due == @due_on(day.date)
        and day.planned == @plan_on(day.date)
    })
    and every date: Date {
      if epoch_day(date) < end and @is_remaining(date) {
        any day in workdays { day.date == date }
      }
    }
}
