// Suggests how long each remaining workday should be, so that the balance ends at zero.
import time { Date, epoch_day, weekday_of }
import ../share/balance { reaches_zero }
import ../share/dates { days_after, sunday_of }
import ./spread { spread_in_steps }

part suggestion_rules, suggestion_lemmas

// `planned` is the length of a day whose plan counts.
pub data Workday { date: Date, due: Size, planned: Size? = none }

// `change` is how much longer than `due` to work, so it's negative for a shorter day.
pub data SuggestedDay { key date: Date, due: Size, change: Int, is_planned: Bool = false }

// A plan that counts. `change` is what it comes to.
pub data Plan { date: Date, length: Size, change: Int }

pub fn plans_in(workdays: [Workday]) -> List<Plan> {
  claim are_plans_of(result, workdays)

  workdays.filter_map(day => day.planned.map(length => Plan {
    date: day.date,
    length,
    change: planned_change(day),
  }))
}

const longest_day = 600
const least_extension = 60
const most_extension = 120

// Keeps the plans, and spreads what they leave of the balance over the other workdays, in steps
// of five minutes. Returns none if there's no day on which that could end at exactly zero.
pub fn suggest(
  balance: Int,
  workdays: [Workday],
  today: Date,
  deadline: Date,
) -> List<SuggestedDay>? {
  claim if result is some(days) { balance + days.sum(day => day.change) == 0 }

  // On a day with no plan, nobody is told to go the wrong way, to work less than nothing, or to
  // work an overlong day.
  claim if result is some(days) {
    every day in days {
      day.is_planned
        or if left_by_plans(balance, days) >= 0 {
          0 <= day.due + day.change <= day.due
        } else {
          day.due <= day.due + day.change <= max(10 * 60, day.due + 60)
        }
    }
  }

  // Nor to give up a half day off or part-time hours, by working over two hours more than is due.
  claim if result is some(days) {
    every day in days { day.is_planned or day.change <= 2 * 60 }
  }

  claim if result is some(days) { starts(days, workdays) and is_even(balance, days) }
  claim if result is some(days) { is_round_if_it_can_be(balance, days) }
  claim if result is some(days) { keeps_odd_minutes_together(balance, days) }
  claim if are_in_order(workdays) and result is some(days) {
    any end: Date {
      is_best_end(balance, workdays, today, deadline, end) and are_up_to(workdays, days.size, end)
    }
  }

  claim if are_in_order(workdays) and result is none {
    every end: Date { not may_end_on(balance, workdays, today, deadline, end) }
  }

  end = try best_end(balance, workdays, today, deadline)
  used = workdays[..end.workday_count]
  left = balance + used.sum(planned_change)
  rooms = used.map(day => room(left, day))
  shares = spread_in_steps(left.abs(), rooms)
  var days = List<SuggestedDay>()
  for i, day in used {
    invariant days.sum(it => it.change)
      == used[..i].sum(planned_change)
        + if left >= 0 { -shares[..i].sum() } else { shares[..i].sum() }

    days.push(SuggestedDay {
      date: day.date,
      due: day.due,
      change: planned_change(day) + if left >= 0 { -shares[i] } else { shares[i] },
      is_planned: day.planned is not none,
    })
  }

  // The rooms that were shared out have as many steps as the rules allow these days.
  prove left == left_by_plans(balance, days)
  prove days.size == rooms.size
    and every i, day in days { steps_of_room(left, day) == rooms[i] / 5 }
  prove days.sum(day => steps_of_room(left, day)) == rooms.sum(it => it / 5)
  days
}

// The last day up to the deadline that can end at exactly zero, or else the first such Sunday.
fn best_end(balance: Int, workdays: [Workday], today: Date, deadline: Date) -> Reach? {
  claim if result is some(end) { end.has_zero() and end.adds_up(balance, workdays) }
  claim if are_in_order(workdays) and result is some(end) {
    is_best_end(balance, workdays, today, deadline, end.date)
      and are_up_to(workdays, end.workday_count, end.date)
  }

  claim if are_in_order(workdays) and result is none {
    every end: Date { not may_end_on(balance, workdays, today, deadline, end) }
  }

  last = max(deadline, sunday_of(max(today, workdays.last()?.date else today)))
  reaches = reach_by_day(balance, workdays, today, last)

  // There are no more workdays after that, so no later Sunday could do any better.
  prove every date: Date {
    if are_in_order(workdays) and date > last {
      can_be_zero_on(balance, workdays, date) == can_be_zero_on(balance, workdays, last)
    }
  }

  in_time = reaches.last_where(it => it.has_zero() and it.date <= deadline)
  if in_time is not none { return in_time }
  reaches.first_where(it => it.has_zero() and it.date.weekday() == 7)
}

// Whether the balance can touch or cross zero by the deadline. A plan can carry it across even when
// no day can end at exactly zero.
pub fn is_within_reach(balance: Int, workdays: [Workday], today: Date, deadline: Date) -> Bool {
  claim if are_in_order(workdays) { result == can_reach_zero(balance, workdays, today, deadline) }

  balance == 0 or reach_by_day(balance, workdays, today, deadline)
    .any(it => if balance > 0 { it.lowest <= 0 } else { it.highest >= 0 })
}

// Where the balance can be at the end of a date, with the plans and the limits kept on the workdays
// up to then.
data Reach { date: Date, workday_count: Size, lowest: Int, highest: Int }

fn Reach.has_zero(self) -> Bool { @lowest <= 0 <= @highest }

fn reach_by_day(balance: Int, workdays: [Workday], first: Date, last: Date) -> List<Reach> {
  claim every it in result { it.adds_up(balance, workdays) }
  claim every i, it in result {
    epoch_day(it.date) == epoch_day(first) + i and it.date <= last
  }

  claim every date: Date {
    if first <= date <= last {
      any it in result { it.date == date }
    }
  }

  claim if are_in_order(workdays) {
    every it in result { it.is_for_its_date(balance, workdays) }
  }

  var reaches = List<Reach>()
  var date = first, workday_count: Size = 0, lowest = balance, highest = balance
  while date <= last {
    invariant epoch_day(date) == epoch_day(first) + reaches.size
    invariant every i, it in reaches {
      epoch_day(it.date) == epoch_day(first) + i and it.date <= last
    }

    invariant every i in 0..workday_count { workdays[i].date <= date }

    while workdays.get(workday_count) is some(day) and day.date <= date {
      invariant Reach { date, workday_count, lowest, highest }.adds_up(balance, workdays)
      invariant every i in 0..workday_count { workdays[i].date <= date }

      lowest += planned_change(day) - room_to_shorten(day)
      highest += planned_change(day) + room_to_lengthen(day)
      workday_count += 1
    }

    proof if are_in_order(workdays) { sums_up_to(balance, workdays, workday_count, date) }
    reaches.push(Reach { date, workday_count, lowest, highest })
    date = days_after(date, 1)
  }

  prove every other: Date {
    if first <= other <= last { reaches[epoch_day(other) - epoch_day(first)].date == other }
  }

  reaches
}

fn planned_change(day: Workday) -> Int { Int(day.planned else day.due) - day.due }

// The most of this balance that one day can clear, beyond its plan.
fn room(balance: Int, day: Workday) -> Size {
  if balance >= 0 { room_to_shorten(day) } else { room_to_lengthen(day) }
}

fn room_to_shorten(day: Workday) -> Size {
  if day.planned is none { day.due } else { 0 }
}

fn room_to_lengthen(day: Workday) -> Size {
  if day.planned is not none { return 0 }
  min(max(longest_day - day.due, least_extension), most_extension)
}
