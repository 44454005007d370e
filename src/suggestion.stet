// Suggests how long each remaining workday should be, so that the balance ends at zero.
import time { Date, epoch_day }
import ../share/dates { sunday_of }
import ./spread { spread }

pub data Workday { date: Date, due: Size }

// `change` is how much longer than `due` to work, so it's negative for a shorter day.
pub data SuggestedDay { key date: Date, due: Size, change: Int }

const longest_day = 600
const least_extension = 60
const most_extension = 120

// Uses all the workdays up to the deadline. If those aren't enough, it goes on to the end of the
// first week by which there are. Returns none if even all the `workdays` are too few.
pub fn suggest(balance: Int, workdays: [Workday], deadline: Date) -> List<SuggestedDay>? {
  claim (result is none) == (room_in(balance, workdays) < balance.abs())
  claim if result is some(days) { balance + days.sum(day => day.change) == 0 }

  // Nobody is told to go the wrong way, to work less than nothing, or to work an overlong day.
  claim if result is some(days) {
    every day in days {
      if balance >= 0 {
        0 <= day.due + day.change <= day.due
      } else {
        day.due <= day.due + day.change <= max(10 * 60, day.due + 60)
      }
    }
  }

  // Nor to give up a half day off or part-time hours, by working over two hours more than is due.
  claim if result is some(days) {
    every day in days { day.change <= 2 * 60 }
  }

  claim if result is some(days) { starts(days, workdays) and is_even(balance, days) }
  claim if result is some(days) and are_in_order(workdays) {
    ends_when_it_should(balance, workdays, deadline, days.size)
  }

  // If these workdays can clear this balance in time, the suggestion does.
  claim if are_in_order(workdays) and can_clear_by(balance, workdays, epoch_day(deadline)) {
    result is some(days) and every day in days { day.date <= deadline }
  }

  // Nor does a suggestion seem to be in time when it can't be.
  claim if result is some(days) and days.all(day => day.date <= deadline) {
    can_clear_by(balance, workdays, epoch_day(deadline))
  }

  if total_room(balance, workdays) < balance.abs() { return none }
  used = workdays[..days_to_use(balance, workdays, deadline)]
  shares = spread(balance.abs(), used.map(day => room(balance, day)))
  var days = List<SuggestedDay>()
  for i, day in used {
    change = if balance >= 0 { -shares[i] } else { shares[i] }
    days.push(SuggestedDay { date: day.date, due: day.due, change })
  }

  prove if days.all(day => day.date <= deadline) {
    room_in(balance, used) <= room_by(balance, workdays, epoch_day(deadline))
  } by {
    prove every i in 0..used.size { workdays[i].date == days[i].date }
    room_is_of_earlier_days(balance, workdays, used.size, epoch_day(deadline))
  }

  days
}

// The earliest comes first, and none comes twice.
pub spec fn are_in_order(workdays: [Workday]) -> Bool {
  every i in 0..workdays.size {
    every j in 0..i { workdays[j].date < workdays[i].date }
  }
}

// A suggestion's days are the first of the workdays, with none skipped, and with what's due on
// each.
spec fn starts(days: [SuggestedDay], workdays: [Workday]) -> Bool {
  days.size <= workdays.size
    and every i, day in days { day.date == workdays[i].date and day.due == workdays[i].due }
}

// A day can shrink to nothing. It can grow to ten hours, or by an hour if that's more, but never by
// over two hours.
spec fn most_cleared(balance: Int, due: Int) -> Int {
  if balance >= 0 { due } else { min(max(10 * 60, due + 60), due + 2 * 60) - due }
}

// Unless a day is at its limit, no later one clears more than it does, and no earlier one clears
// over a minute more.
spec fn is_even(balance: Int, days: [SuggestedDay]) -> Bool {
  every i, day in days {
    day.change.abs() == most_cleared(balance, day.due) or every j, other in days {
      other.change.abs() <= day.change.abs() + if j < i { 1 } else { 0 }
    }
  }
}

spec fn room_in(balance: Int, workdays: [Workday]) -> Int {
  workdays.sum(day => most_cleared(balance, day.due))
}

// How much of the balance can be cleared by the end of an epoch day.
spec fn room_by(balance: Int, workdays: [Workday], last: Int) -> Int {
  workdays.sum(day => if epoch_day(day.date) <= last { most_cleared(balance, day.due) } else { 0 })
}

pub spec fn can_clear_by(balance: Int, workdays: [Workday], last: Int) -> Bool {
  balance.abs() <= room_by(balance, workdays, last)
}

// The last day before a late `date` on which a suggestion could stop: the deadline, or a later
// Sunday.
spec fn earlier_stop(deadline: Date, date: Date) -> Int {
  max(epoch_day(deadline), epoch_day(date) - time.weekday_of(date))
}

spec fn is_needed(balance: Int, workdays: [Workday], deadline: Date, date: Date) -> Bool {
  date <= deadline or not can_clear_by(balance, workdays, earlier_stop(deadline, date))
}

spec fn ends_when_it_should(balance: Int, workdays: [Workday], deadline: Date, count: Int) -> Bool {
  every i, day in workdays {
    (i < count) == is_needed(balance, workdays, deadline, day.date)
  }
}

fn days_to_use(balance: Int, workdays: [Workday], deadline: Date) -> Size {
  claim result <= workdays.size
  claim result == workdays.size or room_in(balance, workdays[..result]) >= balance.abs()
  claim if are_in_order(workdays) { ends_when_it_should(balance, workdays, deadline, result) }

  var last_date = deadline, room_so_far = 0
  for i, day in workdays {
    invariant room_so_far == room_in(balance, workdays[..i]) and deadline <= last_date
    invariant every j in 0..i { workdays[j].date <= last_date }
    invariant last_date == deadline or time.weekday_of(last_date) == 7
    invariant if are_in_order(workdays) {
      is_needed(balance, workdays, deadline, last_date)
        and every j in 0..i { is_needed(balance, workdays, deadline, workdays[j].date) }
    }

    if day.date > last_date {
      proof room_is_of_earlier_days(balance, workdays, i, earlier_stop(deadline, day.date))
      prove every later in workdays[i..] {
        if are_in_order(workdays) {
          room_so_far <= room_by(balance, workdays, earlier_stop(deadline, later.date))
        }
      } by {
        room_is_of_earlier_days(balance, workdays, i, earlier_stop(deadline, later.date))
      }

      if room_so_far >= balance.abs() { return i }
      last_date = sunday_of(day.date)
    }

    room_so_far += room(balance, day)
  }

  workdays.size
}

// The most of this balance that one day can clear.
fn room(balance: Int, day: Workday) -> Size {
  if balance >= 0 { return day.due }
  min(max(longest_day - day.due, least_extension), most_extension)
}

fn total_room(balance: Int, days: [Workday]) -> Int { days.sum(day => room(balance, day)) }

proof fn room_is_of_earlier_days(balance: Int, workdays: [Workday], count: Int, last: Int) {
  require 0 <= count <= workdays.size
  require every i in 0..count { epoch_day(workdays[i].date) <= last }

  spec earlier = room_in(balance, workdays[..count])
  claim earlier <= room_by(balance, workdays, last)
  claim if every i in count..workdays.size { epoch_day(workdays[i].date) > last } {
    earlier == room_by(balance, workdays, last)
  }
}
