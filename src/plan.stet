// Suggests how long each remaining workday should be, so that the balance ends at zero.
import time { Date }
import ../share/dates { sunday_of }
import ./spread { spread }

pub data Workday { date: Date, due: Size }

// `change` is how much longer than `due` to work, so it's negative for a shorter day.
pub data PlannedDay { key date: Date, due: Size, change: Int }

const longest_day = 600
const least_extension = 60

// Uses all the workdays up to the deadline. If those aren't enough, it goes on to the end of the
// first week by which there are. Returns none if even all the `workdays` are too few.
pub fn plan(balance: Int, workdays: [Workday], deadline: Date) -> List<PlannedDay>? {
  claim (result is none) == (total_room(balance, workdays) < balance.abs())
  claim if result is some(days) { balance + days.sum(day => day.change) == 0 }

  // Nobody is told to go the wrong way, to work less than nothing, or to work an overlong day.
  claim if result is some(days) {
    every day in days {
      if balance >= 0 {
        0 <= day.due + day.change <= day.due
      } else {
        day.due <= day.due + day.change <= max(10 * 60, day.due + 60)
      }
    }
  }

  if total_room(balance, workdays) < balance.abs() { return none }
  used = workdays[..days_to_use(balance, workdays, deadline)]
  shares = spread(balance.abs(), used.map(day => room(balance, day)))
  var days = List<PlannedDay>()
  for i, day in used {
    change = if balance >= 0 { -shares[i] } else { shares[i] }
    days.push(PlannedDay { date: day.date, due: day.due, change })
  }

  days
}

fn days_to_use(balance: Int, workdays: [Workday], deadline: Date) -> Size {
  var last_date = deadline, room_so_far = 0
  for i, day in workdays {
    if day.date > last_date {
      if room_so_far >= balance.abs() { return i }
      last_date = sunday_of(day.date)
    }

    room_so_far += room(balance, day)
  }

  workdays.size
}

// The most of this balance that one day can clear.
fn room(balance: Int, day: Workday) -> Size {
  if balance >= 0 { day.due } else { max(longest_day - day.due, least_extension) }
}

fn total_room(balance: Int, days: [Workday]) -> Int { days.sum(day => room(balance, day)) }
