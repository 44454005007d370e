// One week, and what its employee does with it.
import calls { Edit, Seen }
import time { Date, epoch_day }
import server/backend { Now, ServerZone, Tx, User }
import server/private_rows { Private }
import ../share/dates { days_after, weekday_name, weeks_after }
import ../share/terms { Schedule }
import ../share/week { Day, Entries, KeyedEntries, days_of }
import ../share/week_status { WeekStatus }
import ./access { Employee }
import ./account
import ./owed
import ./sheet { Event, Sheet, Status, Step, long_history }
import ./standing
import ./state { State }
import ./suggestion { SuggestedDay }
import ./timesheet { Timesheet, is_complete, last_open_week }
import ./today { today_in }

// Names a week as it stood at one time. The hours and the contract can't change without it.
pub data Version { employee_id: Text, monday: Date, revision: Int, schedule: Schedule }

pub fn Version.new(employee: Employee, monday: Date, saved: Sheet) -> Version {
  schedule = saved.schedule(employee.agreement, monday)
  Version { employee_id: employee.id, monday, revision: saved.revision, schedule }
}

pub spec fn Version.is_current(self, db: State, employee_id: Text, monday: Date) -> Bool {
  (@employee_id, @monday) == (employee_id, monday)
    and db.saved_sheet(employee_id, monday)?.revision == @revision
    and db.saved_agreement(employee_id)?.schedule_for(monday) == @schedule
}

pub data HistoryLine { step: Step, name: Text, at: Moment, reason: Text }

pub data ShownWeek {
  version: Version,
  employee_name: Text,
  is_own: Bool,
  status: WeekStatus,
  entries: Entries,
  history: List<HistoryLine>,
  balance_before: Int,  // This counts the earlier weeks that are accepted.
  unaccepted_before: Int,
  in_the_way: Date?,  // The earliest week that has to be accepted before this one.
  suggestions: List<SuggestedDay>,
  today: Date,
  previous: Date?,
  next: Date?,
}

// Gives the week that `date` is in.
export query show(
  user: User,
  db: State,
  now: Now,
  zone: ServerZone,
  employee_id: Text,
  date: Date,
) -> ShownWeek {
  claim if succeeds { access.may_see(db, user, employee_id) }

  // The version that a lead sends back to accept a week names the very hours that they were shown.
  claim if succeeds {
    saved = db.saved_sheet(employee_id, date.monday()) else Sheet {}
    result.version.employee_id == employee_id
      and result.version.monday == date.monday()
      and result.version.revision == saved.revision
      and result.entries == saved.entries
  }

  (employee, monday, today) =
    (access.visible(db, user, employee_id), date.monday(), today_in(zone, now))
  check_in_range(employee, monday, today)
  saved = employee.sheet(db, monday)
  (timesheet, terms) = (employee.timesheet(db, today), employee.agreement.terms)
  earlier = timesheet.weeks_so_far().filter(week => week.monday < monday)
  ShownWeek {
    version: Version(employee, monday, saved),
    employee_name: employee.name,
    is_own: employee.is_caller,
    status: timesheet.week(monday).status,
    entries: saved.entries,
    history: saved.history.map(event => history_line(db, event)),
    balance_before: timesheet.balance_after(earlier),
    unaccepted_before: owed.unaccepted_before(earlier, monday),
    in_the_way: timesheet.week_in_the_way(monday),
    suggestions: suggestions_for(timesheet, monday),
    today,
    previous: if monday > terms.first_week { weeks_after(monday, -1) } else { none },
    next: if monday < last_open_week(terms, today) { weeks_after(monday, 1) } else { none },
  }
}

// These follow the preview. Otherwise someone who kept to Monday's suggestion would be asked for
// the same minutes again on Tuesday.
fn suggestions_for(timesheet: Timesheet, monday: Date) -> List<SuggestedDay> {
  suggested = standing.preview(timesheet).suggestion else return []
  suggested.filter(day => day.date.monday() == monday and (day.is_planned or day.change != 0))
}

fn history_line(db: State, event: Event) -> HistoryLine {
  Event { step, by_id, at, reason } = event
  HistoryLine { step, name: account.name_of(db, by_id), at, reason }
}

pub type Intent = keep | hand_in

export mutation save(
  edit db: State,
  edit tx: Tx,
  zone: ServerZone,
  date: Date,
  change: Edit<KeyedEntries>,
  intent: Intent,
) -> KeyedEntries {
  spec before = (old db).saved_sheet((old tx).user_id, date.monday()) else Sheet {}
  claim if succeeds {
    before.is_editable()
      and db.saved_sheet(tx.user_id, date.monday()) is some(after)
      and after.entries == result.plain()
      and after.status == (if intent is :hand_in { Status.handed_in } else { before.status })
      and after.is_successor_of(before)
      and after.lines_once_handed_in() == before.lines_once_handed_in()
  }

  claim if succeeds and (old db).is_valid() { db.is_valid() }

  // No hours are saved for a day that hasn't come, whatever is due on it.
  spec days_gone = epoch_day(today_in(zone, (old tx).now)) - epoch_day(date.monday())
  claim if succeeds {
    every i, entry in result.plain().days { i <= days_gone or entry.worked is none }
  }

  // Once a day is over, its plan can only be kept or cleared.
  claim if succeeds {
    every i, entry in result.plain().days {
      i >= days_gone or entry.planned is none or entry.planned == before.entries.days[i].planned
    }
  }

  // Only a week that's ready can be handed in, which `handing_in_keeps_preview` relies on.
  claim if succeeds and intent is :hand_in {
    (old db).saved_agreement((old tx).user_id) is some(agreed)
      and is_complete(result.plain(), agreed.schedule_for(date.monday()))
  }

  // An entry that the device left alone stays as it was saved.
  claim if succeeds {
    every was: KeyedEntries {
      every now: KeyedEntries {
        if change == Edit.of(was, now) {
          changes_no_more(was.plain(), now.plain(), before.entries, result.plain())
        }
      }
    }
  }

  (employee, monday, today) = (access.author(db, tx), date.monday(), today_in(zone, tx.now))
  check_in_range(employee, monday, today)
  var saved = employee.sheet(db, monday)
  prove saved == before
  if not saved.is_editable() { fail calls.invalid(why_locked(saved.status)) }

  typed = change.over(saved.entries.keyed()).plain()
  days = days_of(monday, typed, employee.agreement.schedule_for(monday))
  check_nothing_ahead(saved.entries, days, today)
  check_past_plans(saved.entries, typed, monday, today)
  entries = without_hours_ahead(typed, monday, today)
  saved.entries = entries
  if intent is :hand_in {
    check_complete(days, today)
    saved.status = :handed_in
    saved.history.push(Event { step: :handed_in, by_id: tx.user_id, at: tx.now })
  }

  put_revision(edit db, employee, monday, saved)
  entries.keyed()
}

// Whatever is the same from `was` to `now` is also the same from `before` to `after`.
spec fn changes_no_more(was: Entries, now: Entries, before: Entries, after: Entries) -> Bool {
  (was.note != now.note or before.note == after.note) and every i, entry in after.days {
    (was.days[i].worked != now.days[i].worked or before.days[i].worked == entry.worked)
      and (was.days[i].planned != now.days[i].planned or before.days[i].planned == entry.planned)
      and (was.days[i].time_off != now.days[i].time_off
        or before.days[i].time_off == entry.time_off)
  }
}

export mutation take_back(edit db: State, edit tx: Tx, seen: Seen<Version>) {
  (employee, monday) = (access.author(db, tx), seen.value.monday)
  var saved = employee.sheet(db, monday)
  if saved.is_editable() { fail calls.invalid("You already have this week back.") }
  if saved.status is :accepted { fail calls.invalid(why_locked(saved.status)) }
  seen.check_unchanged(Version(employee, monday, saved))
  if saved.history.size >= long_history {
    fail calls.invalid(
      "This week has gone back and forth too often, so ask your lead to return it."
    )
  }

  saved.status = :draft
  saved.history.push(Event { step: :taken_back, by_id: tx.user_id, at: tx.now })
  put_revision(edit db, employee, monday, saved)
}

pub fn put_revision(edit db: State, employee: Employee, monday: Date, take changed: Sheet) {
  claim db.saved_sheet(employee.id, monday) is some(saved)
    and saved.revision == (old changed).revision + 1
    and saved == Sheet { ..old changed, revision: saved.revision }

  changed.revision += 1
  db.sheets.put((employee.id, monday), Private(employee.id, changed))
}

table why_locked(status: Status) -> Str {
  :accepted => "This week has been accepted. To change it, ask your lead to reopen it."
  else      => "This week is handed in. To change it, take it back first."
}

pub fn check_in_range(employee: Employee, monday: Date, today: Date) {
  if monday < employee.agreement.terms.first_week {
    fail calls.invalid("That week is before the agreement starts.")
  }

  if monday > last_open_week(employee.agreement.terms, today) {
    fail calls.invalid("That week is over a year away.")
  }
}

// Someone who hands in on Friday may well type 0 for the weekend, so that isn't refused. A 0 that's
// saved already, as in older data, is theirs to clear.
fn check_nothing_ahead(saved: Entries, days: [Day], today: Date) {
  for i, day in days {
    minutes = day.worked else continue
    if day.date > today and (minutes > 0 or day.due > 0 or saved.days[i].worked is not none) {
      fail calls.invalid("{weekday_name(day.date)} hasn't come yet, so leave its hours blank.")
    }
  }
}

fn check_past_plans(saved: Entries, typed: Entries, monday: Date, today: Date) {
  for i, entry in typed.days {
    date = days_after(monday, i)
    if date < today and entry.planned is not none and entry.planned != saved.days[i].planned {
      fail calls.invalid("{weekday_name(date)} is over, so its plan can only be cleared.")
    }
  }
}

// A 0 for a free day to come would turn into a shortfall if work fell due on that day.
fn without_hours_ahead(typed: Entries, monday: Date, today: Date) -> Entries {
  claim result.note == typed.note and every i, entry in result.days {
    has_come = epoch_day(monday) + i <= epoch_day(today)
    entry.time_off == typed.days[i].time_off
      and entry.planned == typed.days[i].planned
      and if has_come { entry.worked == typed.days[i].worked } else { entry.worked is none }
  }

  var kept = copy typed
  for i in 0..7 {
    if i > time.days_between(monday, today) { kept.days[i].worked = none }
  }

  kept
}

fn check_complete(days: [Day], today: Date) {
  if days[0].date > today {
    fail calls.invalid("You can't hand in a week before it has begun.")
  }

  open = days.first_where(day => day.is_open()) else return
  if days.last_where(day => day.is_open() and day.date > today) is some(last) {
    fail calls.invalid("You can hand this week in on {weekday_name(last.date)}, its last workday.")
  }

  fail calls.invalid(
    "Enter {weekday_name(open.date)}'s hours, even if that's 0, or mark it as time off."
  )
}
