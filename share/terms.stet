// What an employee and their lead agree on.
import time { Date }
import ./hours { DayHours, Hours }

pub type WeekLimit = Int where 1 <= it <= 52, "Choose from 1 to 52 weeks."

pub type OpeningBalance = Hours
  where -60_000 <= it.minutes <= 60_000, "Enter a balance of up to 1,000 hours either way."

pub data Terms {
  lead_id: Text,
  week_limit: WeekLimit,  // How long the balance may stay away from zero.
  first_week: Date,
  opening_balance: OpeningBalance,
}

// The contracted hours of each day, from Monday to Sunday.
pub type Schedule = List<DayHours> where it.size == 7, "A week has seven days."

pub data ScheduleChange { from_week: Date, schedule: Schedule }

pub data Agreement {
  terms: Terms,
  first_schedule: Schedule,
  changes: List<ScheduleChange> = [],  // The earliest comes first.
}

pub fn Agreement.starts_on_monday(self) -> Bool { @terms.first_week.weekday() == 1 }

pub fn Agreement.schedule_for(self, monday: Date) -> Schedule {
  @changes.last_where(change => change.from_week <= monday)?.schedule else @first_schedule
}

// The new schedule applies from `monday` onward, so it replaces any that was to start later.
pub fn Agreement.with_schedule(self, monday: Date, schedule: Schedule) -> Agreement {
  claim result.terms == @terms
  claim every week: Date {
    if week >= @terms.first_week {
      result.schedule_for(week) == if week >= monday { schedule } else { @schedule_for(week) }
    }
  }

  if monday <= @terms.first_week { return Agreement { terms: @terms, first_schedule: schedule } }

  var changed = Agreement { ..self, changes: @changes.filter(change => change.from_week < monday) }
  if changed.schedule_for(monday) != schedule {
    changed.changes.push(ScheduleChange { from_week: monday, schedule })
  }

  changed
}

pub fn weekly_minutes(schedule: Schedule) -> Int { schedule.sum(day => day.minutes) }
