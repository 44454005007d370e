// A length of time in whole minutes, as people type it and read it.

pub const minutes_per_day = 1440

// It's negative for a shortfall.
pub data Hours { minutes: Int }

pub type DayHours = Hours where 0 <= it.minutes <= minutes_per_day, "A day has 0 to 24 hours."

pub Hours is Shown {
  fn text(self) -> Text { clock(@minutes) }
}

pub Hours is FromText {
  misfit = "must be hours, such as 7:30 or 7.5"

  fn read(text: Str) -> Hours? {
    typed = text.trim()
    if (typed.strip_prefix("-") else typed.strip_prefix("−")) is some(rest) {
      return Hours { minutes: -(try read_minutes(rest)) }
    }

    Hours { minutes: try read_minutes(typed.strip_prefix("+") else typed) }
  }
}

// Reads 7:30, 7.5 or 7,5. A fraction is rounded to the nearest minute.
fn read_minutes(text: Str) -> Int? {
  if text.cut(':') is (hours, some(after_colon)) {
    minutes = try read_digits(after_colon, 2)
    if after_colon.size != 2 or minutes >= 60 { return none }
    return (try read_digits(hours, 4)) * 60 + minutes
  }

  with_point = text.replace(",", ".")
  (whole, after_point) = with_point.cut('.')
  fraction = after_point else "0"
  hundredths = (try read_digits(fraction, 2)) * if fraction.size == 1 { 10 } else { 1 }
  (try read_digits(whole, 4)) * 60 + (hundredths * 60 + 50) / 100
}

fn read_digits(text: Str, most: Int) -> Int? {
  if text.size > most { none } else { text.parse_digits(10) }
}

// Writes 450 as 7:30.
pub fn clock(minutes: Int) -> Text {
  sign = if minutes < 0 { "−" } else { "" }
  "{sign}{minutes.abs() / 60}:{(minutes.abs() % 60).zero_pad(2)}"
}

// Writes a balance or a difference, with its sign.
pub fn signed(minutes: Int) -> Text {
  if minutes > 0 { "+{clock(minutes)}" } else { clock(minutes) }
}
