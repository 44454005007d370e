// What a lead decides about a week.
import calls { Seen }
import time { Date }
import server/backend { ServerZone, Staff, Tx }
import ../share/dates { month_and_day, weekday_name }
import ../share/week { Day, days_of }
import ./access
import ./access { Employee }
import ./sheet { Event, Sheet, Status }
import ./state { SheetKey, State }
import ./timesheet { Timesheet }
import ./today { today_in }
import ./weeks { Version, check_in_range, put_revision }

pub type Reason = Text
  where not it.is_blank() and it.char_count() <= 500, "Say why, in up to 500 characters."

export mutation accept(
  _: Staff,
  edit db: State,
  edit tx: Tx,
  zone: ServerZone,
  seen: Seen<Version>,
) {
  // A lead can't accept a week that changed after they opened it. `State.rules` sees to it that
  // each change is a new revision.
  claim if succeeds {
    (old db).saved_sheet(seen.value.employee_id, seen.value.monday) is some(before)
      and before.revision == seen.value.revision
      and db.saved_sheet(seen.value.employee_id, seen.value.monday) is some(after)
      and after.is_successor_of(before)
      and after.entries == before.entries
      and after.accepted_schedule == seen.value.schedule
  }

  // Nor one whose contracted hours aren't those that they saw, or that's before the first week.
  claim if succeeds {
    (old db).saved_agreement(seen.value.employee_id) is some(agreed)
      and agreed.schedule_for(seen.value.monday) == seen.value.schedule
      and agreed.terms.first_week <= seen.value.monday
  }

  // Nor one that an earlier week is in the way of.
  claim if succeeds {
    not db.is_held_up((seen.value.employee_id, seen.value.monday))
  }

  // Nor any other week along with it.
  claim if succeeds {
    every key: SheetKey {
      key == (seen.value.employee_id, seen.value.monday)
        or db.saved_sheet(key.0, key.1) == (old db).saved_sheet(key.0, key.1)
    }
  }

  (employee, monday) = (access.overseen(db, tx, seen.value.employee_id), seen.value.monday)
  var saved = sheet_as_seen(db, employee, seen, :handed_in)
  (schedule, today) = (seen.value.schedule, today_in(zone, tx.now))

  // The agreement may have changed since the week was handed in.
  check_in_range(employee, monday, today)
  check_in_order(employee.timesheet(db, today), monday)
  prove not db.is_held_up((employee.id, monday))  // Saving this week then changes no earlier one.
  check_still_complete(days_of(monday, saved.entries, schedule), today)

  saved.history.push(Event { step: :accepted, by_id: tx.user_id, at: tx.now })
  put_revision(edit db, employee, monday, Sheet {
    ..saved,
    status: :accepted,
    accepted_schedule: schedule,
  })
}

fn check_in_order(timesheet: Timesheet, monday: Date) {
  earlier = timesheet.week_in_the_way(monday) else return
  fail calls.invalid("The week of {month_and_day(earlier)} has to be accepted first.")
}

fn check_still_complete(days: [Day], today: Date) {
  missing = days.first_where(day => day.is_open() or (day.due > 0 and day.date > today)) else return
  fail calls.invalid(
    "Work is now due on {weekday_name(missing.date)}, so return the week for those hours."
  )
}

export mutation send_back(
  _: Staff,
  edit db: State,
  edit tx: Tx,
  seen: Seen<Version>,
  reason: Reason,
) {
  employee = access.overseen(db, tx, seen.value.employee_id)
  var saved = sheet_as_seen(db, employee, seen, :handed_in)
  saved.history.push(Event { step: :returned, by_id: tx.user_id, at: tx.now, reason })
  put_revision(edit db, employee, seen.value.monday, Sheet { ..saved, status: :returned })
}

// Takes an accepted week out of the balance, and gives it back to its employee to correct.
export mutation reopen(_: Staff, edit db: State, edit tx: Tx, seen: Seen<Version>, reason: Reason) {
  employee = access.overseen(db, tx, seen.value.employee_id)
  var saved = sheet_as_seen(db, employee, seen, :accepted)
  if tx.members.get(employee.id)?.disabled == true {
    fail calls.invalid(
      "{employee.name} is disabled, and must be enabled first, so that they can hand it in again."
    )
  }

  saved.history.push(Event { step: :reopened, by_id: tx.user_id, at: tx.now, reason })
  reopened = Sheet { ..saved, status: :returned, accepted_schedule: none }
  put_revision(edit db, employee, seen.value.monday, reopened)
}

fn sheet_as_seen(db: State, employee: Employee, seen: Seen<Version>, needed: Status) -> Sheet {
  saved = employee.sheet(db, seen.value.monday)
  if saved.status != needed { fail calls.invalid(what_happened(saved.status)) }
  seen.check_unchanged(
    Version(employee, seen.value.monday, saved),
    message: "This week changed after you opened it. Look at it again before you decide.",
  )
  saved
}

table what_happened(status: Status) -> Str {
  :draft     => "This week isn't handed in. It may have been taken back."
  :handed_in => "This week is waiting to be accepted."
  :returned  => "This week has already been returned."
  :accepted  => "This week has already been accepted."
}
