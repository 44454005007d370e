// The running balance, and when it was last back at zero.
import time { Date }
import ./dates { days_after, weeks_after }
import ./terms { Terms }

// How many more minutes were worked on a day than were due.
pub data Movement { date: Date, minutes: Int }

pub data DayEnd { date: Date, balance: Int, is_crossing: Bool }

pub data Ledger {
  opening: Int,
  days: List<DayEnd>,
  balance: Int,
  last_crossing: Date?,
  deadline: Date,  // The last day on which the next crossing is in time.
}

// The balance at the end of any date. It stays level through the days that aren't in the ledger.
pub fn Ledger.balance_on(self, date: Date) -> Int {
  count = @days.partition_point(day => day.date <= date)
  if count == 0 { @opening } else { @days[count - 1].balance }
}

// The movements are in the order of their dates.
pub fn ledger(terms: Terms, movements: [Movement]) -> Ledger {
  claim result.balance == terms.opening_balance.minutes + movements.sum(it => it.minutes)
  claim (result.last_crossing is none) == result.days.all(day => not day.is_crossing)
  claim every i in 0..result.days.size {
    is_last = every later in i + 1..result.days.size { not result.days[later].is_crossing }
    if result.days[i].is_crossing and is_last { result.last_crossing == result.days[i].date }
  }

  opening = terms.opening_balance.minutes
  days = day_ends(opening, movements)
  crossed_on = days.last_where(day => day.is_crossing)?.date
  Ledger {
    opening,
    balance: days.last()?.balance else opening,
    last_crossing: crossed_on,
    deadline: weeks_after(crossed_on else days_after(terms.first_week, -1), terms.week_limit),
    days,
  }
}

// The brief's "touch or cross": the day ends at zero, or zero lies between its two ends.
spec fn reaches_zero(start: Int, end: Int) -> Bool {
  end == 0 or min(start, end) < 0 < max(start, end)
}

spec fn follows(day: DayEnd, start: Int, movement: Movement) -> Bool {
  day.date == movement.date
    and day.balance == start + movement.minutes
    and day.is_crossing == reaches_zero(start, day.balance)
}

spec fn balance_before(opening: Int, days: [DayEnd], at: Int) -> Int {
  if 0 < at <= days.size { days[at - 1].balance } else { opening }
}

pub fn day_ends(opening: Int, movements: [Movement]) -> List<DayEnd> {
  claim result.size == movements.size
  claim every i in 0..result.size {
    follows(result[i], balance_before(opening, result, i), movements[i])
  }

  claim balance_before(opening, result, result.size) == opening + movements.sum(it => it.minutes)

  // Nobody goes from a surplus to a shortfall, or back, without being given a crossing.
  claim every i in 1..result.size {
    result[i].is_crossing or result[i - 1].balance * result[i].balance >= 0
  }

  var days = List<DayEnd>(), balance = opening
  for movement in movements {
    start = balance
    balance += movement.minutes
    is_crossing = balance == 0 or (start < 0 and balance > 0) or (start > 0 and balance < 0)
    days.push(DayEnd { date: movement.date, balance, is_crossing })
  }

  days
}
