// The running balance, and when it was last back at zero.
import time { Date, epoch_day }
import ./dates { days_after, weeks_after }
import ./terms { Terms }

// How many more minutes were worked on a day than were due.
pub data Movement { date: Date, minutes: Int }

pub data DayEnd { date: Date, balance: Int, is_crossing: Bool }

pub data Ledger {
  opening: Int,
  days: List<DayEnd>,
  balance: Int,
  last_crossing: Date?,
  deadline: Date,  // The last day on which the next crossing is in time.
}

// The balance at the end of any date. It stays level through the days that aren't in the ledger.
pub fn Ledger.balance_on(self, date: Date) -> Int {
  claim if @is_in_order() {
    every i in 0..=@days.size {
      has_passed = i == 0 or @days[i - 1].date <= date
      is_to_come = i == @days.size or date < @days[i].date
      if has_passed and is_to_come { result == @start_of(i) }
    }
  }

  count = @days.partition_point(day => day.date <= date)
  if count == 0 { @opening } else { @days[count - 1].balance }
}

// The earliest day comes first, and none comes twice.
pub spec fn Ledger.is_in_order(self) -> Bool {
  every i in 0..@days.size {
    every j in 0..i { @days[j].date < @days[i].date }
  }
}

// The balance with which a day began.
pub spec fn Ledger.start_of(self, at: Int) -> Int { balance_before(@opening, @days, at) }

// What the terms make of a ledger's days, whichever days those are.
pub spec fn Ledger.keeps(self, terms: Terms) -> Bool {
  @opening == terms.opening_balance.minutes
    and @balance == @start_of(@days.size)
    and @marks_each_crossing()
    and @names_last_crossing()
    and @has_deadline_of(terms)
}

spec fn Ledger.marks_each_crossing(self) -> Bool {
  every i, day in @days { day.is_crossing == reaches_zero(@start_of(i), day.balance) }
}

spec fn Ledger.names_last_crossing(self) -> Bool {
  (@last_crossing is none) == @days.all(day => not day.is_crossing) and every i, day in @days {
    is_last = every later in i + 1..@days.size { not @days[later].is_crossing }
    if day.is_crossing and is_last { @last_crossing == day.date }
  }
}

// Until there's a crossing, the first week is the first of the agreed weeks.
spec fn Ledger.has_deadline_of(self, terms: Terms) -> Bool {
  if @last_crossing is some(crossed_on) {
    epoch_day(@deadline) == epoch_day(crossed_on) + 7 * terms.week_limit
  } else {
    epoch_day(@deadline) + 1 == epoch_day(terms.first_week) + 7 * terms.week_limit
  }
}

// The movements are in the order of their dates.
pub fn ledger(terms: Terms, movements: [Movement]) -> Ledger {
  claim result.balance == terms.opening_balance.minutes + movements.sum(it => it.minutes)
  claim result.days.size == movements.size
  claim every i, day in result.days { follows(day, result.start_of(i), movements[i]) }
  claim result.keeps(terms)

  opening = terms.opening_balance.minutes
  days = day_ends(opening, movements)
  crossed_on = days.last_where(day => day.is_crossing)?.date
  Ledger {
    opening,
    balance: days.last()?.balance else opening,
    last_crossing: crossed_on,
    deadline: weeks_after(crossed_on else days_after(terms.first_week, -1), terms.week_limit),
    days,
  }
}

// The brief's "touch or cross": the day ends at zero, or zero lies between its two ends.
pub spec fn reaches_zero(start: Int, end: Int) -> Bool {
  end == 0 or min(start, end) < 0 < max(start, end)
}

spec fn follows(day: DayEnd, start: Int, movement: Movement) -> Bool {
  day.date == movement.date
    and day.balance == start + movement.minutes
    and day.is_crossing == reaches_zero(start, day.balance)
}

spec fn balance_before(opening: Int, days: [DayEnd], at: Int) -> Int {
  if 0 < at <= days.size { days[at - 1].balance } else { opening }
}

pub fn day_ends(opening: Int, movements: [Movement]) -> List<DayEnd> {
  claim result.size == movements.size
  claim every i in 0..result.size {
    follows(result[i], balance_before(opening, result, i), movements[i])
  }

  claim balance_before(opening, result, result.size) == opening + movements.sum(it => it.minutes)

  // Nobody goes from a surplus to a shortfall, or back, without being given a crossing.
  claim every i in 1..result.size {
    result[i].is_crossing or result[i - 1].balance * result[i].balance >= 0
  }

  var days = List<DayEnd>(), balance = opening
  for movement in movements {
    start = balance
    balance += movement.minutes
    is_crossing = balance == 0 or (start < 0 and balance > 0) or (start > 0 and balance < 0)
    days.push(DayEnd { date: movement.date, balance, is_crossing })
  }

  days
}
