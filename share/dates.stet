// Steps through the calendar. The server takes only dates that are within years of today, so none
// of these can run off its end.
import time { Date, epoch_day }

pub fn days_after(date: Date, days: Int) -> Date {
  claim epoch_day(result) == epoch_day(date) + days

  date.plus_days(days) else panic("the date is near today")
}

pub fn weeks_after(date: Date, weeks: Int) -> Date { days_after(date, weeks * 7) }

pub fn monday_of(date: Date) -> Date {
  claim time.weekday_of(result) == 1 and 0 <= epoch_day(date) - epoch_day(result) < 7

  days_after(date, 1 - date.weekday())
}

pub fn sunday_of(date: Date) -> Date {
  claim time.weekday_of(result) == 7 and 0 <= epoch_day(result) - epoch_day(date) < 7

  days_after(date, 7 - date.weekday())
}

pub const weekday_names: [Str] = [
  "Monday", "Tuesday", "Wednesday", "Thursday", "Friday", "Saturday", "Sunday",
]

pub fn weekday_name(date: Date) -> Str { weekday_names[date.weekday() - 1] }

// Writes Feb 1, for the server's refusals. The page writes its own dates in the reader's locale.
pub fn month_and_day(date: Date) -> Text {
  "{time.month_names[date.month - 1].first_bytes(3)} {date.day}"
}
