// What the rules in NOTES.md ask of a suggestion. This is for claims, and never runs. Don't merge
// it with the code that it checks.
part of suggestion

// The earliest comes first, and none comes twice.
pub spec fn are_in_order(workdays: [Workday]) -> Bool {
  every i in 0..workdays.size {
    every j in 0..i { workdays[j].date < workdays[i].date }
  }
}

// There's a plan for each planned workday, and for no other. It comes to its length less what's
// due.
pub spec fn are_plans_of(plans: [Plan], workdays: [Workday]) -> Bool {
  planned = workdays.filter(day => day.planned is not none)
  plans.size == planned.size and every i, plan in plans {
    plan.date == planned[i].date
      and plan.length == planned[i].planned
      and plan.change == plan.length - planned[i].due
  }
}

// ## Its days

// A suggestion's days are the first of the workdays, with none skipped, and with what's due on
// each. A planned day is marked, and keeps its length.
spec fn starts(days: [SuggestedDay], workdays: [Workday]) -> Bool {
  days.size <= workdays.size and every i, day in days {
    day.date == workdays[i].date
      and day.due == workdays[i].due
      and day.is_planned == (workdays[i].planned is not none)
      and if workdays[i].planned is some(length) { day.due + day.change == length }
  }
}

// The balance, plus the plans in the suggestion.
spec fn left_by_plans(balance: Int, days: [SuggestedDay]) -> Int {
  balance + days.sum(day => if day.is_planned { day.change } else { 0 })
}

// A day can shrink to nothing. It can grow to ten hours, or by an hour if that's more, but never by
// over two hours.
spec fn most_cleared(balance: Int, due: Int) -> Int {
  if balance >= 0 { due } else { min(max(10 * 60, due + 60), due + 2 * 60) - due }
}

// This is about the days with no plan. Unless one has no room for another step, no later one clears
// more than it does, and no earlier one clears over five minutes more.
spec fn is_even(balance: Int, days: [SuggestedDay]) -> Bool {
  left = left_by_plans(balance, days)
  every i, day in days {
    day.is_planned or is_full(left, day) or every j, other in days {
      other.is_planned or other.change.abs() <= day.change.abs() + if j < i { 5 } else { 0 }
    }
  }
}

// The days with no plan change by whole steps, if such steps can clear the balance at all.
spec fn is_round_if_it_can_be(balance: Int, days: [SuggestedDay]) -> Bool {
  left = left_by_plans(balance, days)
  if left % 5 == 0 and left.abs() / 5 <= days.sum(day => steps_of_room(left, day)) {
    every day in days { not is_odd(day) }
  }
}

// Two days are only odd if none has room for another step.
spec fn keeps_odd_minutes_together(balance: Int, days: [SuggestedDay]) -> Bool {
  left = left_by_plans(balance, days)
  every i in 0..days.size {
    every j in 0..i {
      if is_odd(days[i]) and is_odd(days[j]) {
        every day in days { day.is_planned or is_full(left, day) }
      }
    }
  }
}

spec fn is_odd(day: SuggestedDay) -> Bool { not day.is_planned and day.change.abs() % 5 != 0 }

spec fn steps_of_room(left: Int, day: SuggestedDay) -> Int {
  if day.is_planned { 0 } else { most_cleared(left, day.due) / 5 }
}

// It has no room for another step.
spec fn is_full(left: Int, day: SuggestedDay) -> Bool {
  day.change.abs() / 5 == most_cleared(left, day.due) / 5
}

// ## Its end

spec fn least_change(day: Workday) -> Int {
  if day.planned is some(length) { length - day.due } else { -most_cleared(1, day.due) }
}

spec fn most_change(day: Workday) -> Int {
  if day.planned is some(length) { length - day.due } else { most_cleared(-1, day.due) }
}

spec fn lowest_on(balance: Int, workdays: [Workday], date: Date) -> Int {
  balance + workdays.sum(day => if day.date <= date { least_change(day) } else { 0 })
}

spec fn highest_on(balance: Int, workdays: [Workday], date: Date) -> Int {
  balance + workdays.sum(day => if day.date <= date { most_change(day) } else { 0 })
}

spec fn can_be_zero_on(balance: Int, workdays: [Workday], date: Date) -> Bool {
  lowest_on(balance, workdays, date) <= 0 <= highest_on(balance, workdays, date)
}

// It's at zero already, or some day that's in time can end at zero or beyond it.
pub spec fn can_reach_zero(balance: Int, workdays: [Workday], today: Date, deadline: Date) -> Bool {
  balance == 0 or any date: Date {
    today <= date <= deadline
      and if balance > 0 {
        lowest_on(balance, workdays, date) <= 0
      } else {
        highest_on(balance, workdays, date) >= 0
      }
  }
}

// After the deadline, a suggestion only ends with a week.
spec fn may_end_on(
  balance: Int,
  workdays: [Workday],
  today: Date,
  deadline: Date,
  end: Date,
) -> Bool {
  today <= end
    and (end <= deadline or weekday_of(end) == 7)
    and can_be_zero_on(balance, workdays, end)
}

// It's the last end that's in time. If none is, it's the first.
spec fn is_best_end(
  balance: Int,
  workdays: [Workday],
  today: Date,
  deadline: Date,
  end: Date,
) -> Bool {
  may_end_on(balance, workdays, today, deadline, end) and every other: Date {
    if may_end_on(balance, workdays, today, deadline, other) {
      if other <= deadline { other <= end <= deadline } else { end <= other }
    }
  }
}

// The first `count` workdays are just those up to a date.
spec fn are_up_to(workdays: [Workday], count: Int, date: Date) -> Bool {
  every i, day in workdays { (i < count) == (day.date <= date) }
}

// ## Meeting the deadline

// Some way of working the first of the workdays, which keeps the plans and the limits.
spec fn is_allowed(changes: [Int], workdays: [Workday]) -> Bool {
  changes.size <= workdays.size and every i, change in changes {
    least_change(workdays[i]) <= change <= most_change(workdays[i])
  }
}

spec fn crosses_on(balance: Int, changes: [Int], at: Int) -> Bool {
  0 <= at < changes.size
    and reaches_zero(balance + changes[..at].sum(), balance + changes[..at + 1].sum())
}

// Take any way of working that touches or crosses zero in time. Then nobody is told that it's out
// of reach, and nobody misses the deadline by doing as they're told.
pub proof fn meets_any_deadline_that_can_be_met(
  balance: Int,
  workdays: [Workday],
  today: Date,
  deadline: Date,
  changes: [Int],
  at: Int,
) {
  require are_in_order(workdays) and every day in workdays { today <= day.date }
  require is_allowed(changes, workdays) and crosses_on(balance, changes, at)
  require workdays[at].date <= deadline

  claim can_reach_zero(balance, workdays, today, deadline)

  // A suggestion with no days is for a balance of zero, on a day that's no remaining workday.
  claim if suggest(balance, workdays, today, deadline) is some(days) {
    (days.is_empty() and balance == 0 and today < workdays[0].date) or any i in 0..days.size {
      days[i].date <= deadline and crosses_on(balance, days.map(day => day.change), i)
    }
  }

  stays_in_reach(balance, workdays, changes, at + 1)
  if at > 0 { stays_in_reach(balance, workdays, changes, at) }
  days = suggest(balance, workdays, today, deadline) else return
  suggested = days.map(day => day.change)
  if any end: Date {
    end <= deadline and may_end_on(balance, workdays, today, deadline, end)
  } {
    prove days.is_empty()
      or (days[days.size - 1].date <= deadline and crosses_on(balance, suggested, days.size - 1))
    return
  }

  // No day can end at zero in time, so every way of working jumps across it on the same day.
  prove not may_end_on(balance, workdays, today, deadline, workdays[at].date)
  stays_in_reach(balance, workdays, suggested, at + 1)
  if at > 0 { stays_in_reach(balance, workdays, suggested, at) }
  prove crosses_on(balance, suggested, at)  // The suggestion is one of those ways.
}
