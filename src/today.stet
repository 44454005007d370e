// A workplace has one calendar, so today is the date where the server is.
import time { Date }
import server/backend { ServerZone }

pub fn today_in(zone: ServerZone, now: Moment) -> Date { zone.to_local(now).date }

pub fn is_within_a_year(date: Date, today: Date) -> Bool {
  time.days_between(today, date).abs() <= 366
}
