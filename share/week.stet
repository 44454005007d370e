// What an employee enters for a week, and what that comes to.
import time { Date }
import ./dates { days_after }
import ./hours { DayHours }
import ./terms { Schedule }

pub table TimeOff | label: Str {
  no_time_off     | "None"
  half_day        | "Half day"
  whole_day       | "Whole day"
}

// `planned` is how long the employee means to work. It never stands in for `worked`.
pub data DayEntry {
  worked: DayHours? = none,
  time_off: TimeOff = :no_time_off,
  planned: DayHours? = none,
}

pub type DayEntries = List<DayEntry> where it.size == 7, "A week has seven days."
pub type Note = Text where it.char_count() <= 500, "Keep the note to 500 characters."

pub data Entries { days: DayEntries = List.filled(7, DayEntry {}), note: Note = "" }

pub fn Entries.has_hours(self) -> Bool { @days.any(day => day.worked is not none) }

pub fn Entries.has_plans(self) -> Bool { @days.any(day => day.planned is not none) }

// Entries as a form edits them. It merges two devices' changes field by field only in rows that
// have a key, and would take a plain list of days for one part.
pub data KeyedEntries { days: KeyedDays, note: Note }
pub data KeyedDay { key index: Int, entry: DayEntry }

pub type KeyedDays = List<KeyedDay>
  where it.size == 7 and it.map(day => day.index) == [0, 1, 2, 3, 4, 5, 6], "A week has seven days."

pub fn Entries.keyed(self) -> KeyedEntries {
  claim result.plain() == self

  KeyedEntries {
    days: List.filled_by(7, index => KeyedDay { index, entry: @days[index] }),
    note: @note,
  }
}

pub fn KeyedEntries.plain(self) -> Entries {
  Entries { days: @days.map(day => day.entry), note: @note }
}

// A day's entry beside what was due, in minutes. A whole day of time off sets its plan aside.
pub data Day { key date: Date, due: Size, worked: Int?, planned: Size? }

pub fn Day.new(date: Date, entry: DayEntry, contracted: DayHours) -> Day {
  due = match entry.time_off {
    :no_time_off => contracted.minutes
    :half_day => contracted.minutes / 2
    :whole_day => 0
  }

  var day = Day { date, due, worked: entry.worked?.minutes, planned: none }
  if entry.planned is some(length) and entry.time_off is not :whole_day {
    day.planned = length.minutes
  }

  day
}

// Whether work is due, and its hours have yet to be entered.
pub fn Day.is_open(self) -> Bool { @worked is none and @due > 0 }

// Whether work is due or the day is planned, and its hours have yet to be entered.
pub fn Day.is_expected(self) -> Bool { @worked is none and (@due > 0 or @planned is not none) }

// A blank day makes no difference, whereas 0 hours is a whole day's shortfall.
pub fn Day.difference(self) -> Int { (@worked else @due) - @due }

pub fn days_of(monday: Date, entries: Entries, schedule: Schedule) -> List<Day> {
  List.filled_by(7, i => Day(days_after(monday, i), entries.days[i], schedule[i]))
}
