// These tests break each rule in `State.rules` on purpose. The mutations never do, so nothing else
// would notice if a rule were weakened or removed.
import ./office { day, entries_of, full_time, schedule_of }
import ./sheet { Event, Status }

table role_of(user_id: Str) -> Role {
  "admin"        => :admin
  "lea" or "max" => :lead
  else           => :employee
}

fn put_agreement(edit db: State, employee_id: Str, lead_id: Str, opening: Int = 0) {
  agreed = full_time(lead_id, opening: opening)
  agreement = Agreement { terms: agreed.terms, first_schedule: agreed.schedule }
  db.agreements.put(employee_id, Private(employee_id, agreement))
}

// Lea leads Ann and the admin. Max leads nobody.
fn sample() -> State {
  var db = State {}
  for id in ["ann", "admin"] { put_agreement(edit db, id, "lea") }
  db
}

fn allows(before: State, user_id: Str, make_edit: fn(edit State)) -> Bool {
  var after = copy before
  var tx = saved_state.fake_tx(user_id, Moment.epoch(), role_of(user_id).rank())
  make_edit(edit after)
  saved_state.run_rules(before, after, edit tx)
  tx.broken_rule is none
}

// Returns everyone whom the rules let make this edit.
fn who_may(before: State, make_edit: fn(edit State)) -> Text {
  ["ann", "bo", "lea", "max", "admin"].filter(id => allows(before, id, make_edit)).join(" ")
}

test "only a lead can set someone else's name" {
  expect who_may(sample(), db => db.names.put("ann", "Ann")) == "ann lea max admin"
}

test "no other team's lead changes someone's name" {
  var before = sample()
  for id in ["ann", "bo"] { before.names.put(id, "Old") }
  expect who_may(before, db => db.names.put("ann", "New")) == "ann lea admin"
  expect who_may(before, db => db.names.remove("ann")) == "ann lea admin"
  expect who_may(before, db => db.names.put("bo", "New")) == "bo lea max admin"
}

test "only their lead or an admin writes someone's agreement" {
  expect who_may(sample(), db => put_agreement(edit db, "ann", "max")) == "lea admin"
  expect who_may(sample(), db => put_agreement(edit db, "admin", "max")) == "lea"
  expect who_may(sample(), db => put_agreement(edit db, "bo", "max")) == "lea max admin"
  expect who_may(sample(), db => put_agreement(edit db, "max", "lea")) == "lea admin"
}

fn sheet_at(status: Status, revision: Int, hours: Str = "8 8 8 8 9") -> Sheet {
  Sheet {
    entries: entries_of(hours),
    status,
    accepted_schedule: if status is :accepted { full_time("lea").schedule } else { none },
    history: [Event { step: :handed_in, by_id: "ann", at: Moment.epoch() }],
    revision,
  }
}

fn put_sheet(edit db: State, saved: Sheet, employee_id: Str = "ann", monday: Str = "2027-02-01") {
  db.sheets.put((employee_id, day(monday)), Private(employee_id, saved))
}

fn with_sheet(status: Status, employee_id: Str = "ann") -> State {
  var db = sample()
  put_sheet(edit db, sheet_at(status, 1), employee_id)
  db
}

fn who_may_move(from: Status, to: Status) -> Text {
  who_may(with_sheet(from), db => put_sheet(edit db, sheet_at(to, 2)))
}

test "a balance's start is fixed while any week is accepted" {
  for status in Status.all {
    allowed = who_may(with_sheet(status), db => put_agreement(edit db, "ann", "lea", opening: 60))
    expect allowed == if status is :accepted { "" } else { "lea admin" }
  }
}

test "an employee hands in a week, and their lead decides on it" {
  expect who_may_move(each(:draft, :returned), :handed_in) == "ann"
  expect who_may_move(:handed_in, :draft) == "ann"
  expect who_may_move(:handed_in, each(:accepted, :returned)) == "lea admin"
  expect who_may_move(:accepted, :returned) == "lea admin"
  expect who_may_move(each(:draft, :returned, :accepted), :accepted) == ""
  expect who_may_move(:accepted, each(:draft, :handed_in)) == ""
}

test "only its employee changes a plan, and only while they can edit its week" {
  (from, to) = (each(Status.all), each(Status.all))
  planned = sheet_at(to, 2, "8 8 8 8 9 _@2")
  can_edit = from is :draft | :returned and (to == from or to is :handed_in)
  expect who_may(with_sheet(from), db => put_sheet(edit db, planned))
    == if can_edit { "ann" } else { "" }
}

test "not even an admin accepts their own week" {
  before = with_sheet(:handed_in, "admin")
  expect who_may(before, db => put_sheet(edit db, sheet_at(:accepted, 2), "admin")) == "lea"
}

test "a week is accepted with its contracted hours" {
  part_time = Sheet { ..sheet_at(:accepted, 2), accepted_schedule: schedule_of("8 8 8 8 0 0 0") }
  expect who_may(with_sheet(:handed_in), db => put_sheet(edit db, part_time)) == ""
}

test "no week is accepted while an earlier one is in the way" {
  (earlier, is_on_leave) = (each(Status.draft, :handed_in, :returned, :accepted), each(false, true))
  var before = with_sheet(earlier)
  put_sheet(edit before, sheet_at(:accepted, 1), monday: "2027-02-08")
  put_sheet(edit before, sheet_at(:handed_in, 1), monday: "2027-02-15")
  first_schedule = schedule_of(if is_on_leave { "0 0 0 0 0 0 0" } else { "0 0 0 0 0 0 0:01" })
  agreement = Agreement { terms: full_time("lea").terms, first_schedule }.with_schedule(
    day("2027-02-08"),
    full_time("lea").schedule,
  )
  before.agreements.put("ann", Private("ann", agreement))

  allowed = who_may(before, db => put_sheet(edit db, sheet_at(:accepted, 2), monday: "2027-02-15"))
  is_clear = earlier is :accepted or (earlier is :draft and is_on_leave)
  expect allowed == if is_clear { "lea admin" } else { "" }
}

test "a week that was never saved is in the way of accepting, but not of returning" {
  var before = sample()
  put_sheet(edit before, sheet_at(:handed_in, 1), monday: "2027-02-08")
  for (status, allowed) in [(Status.accepted, ""), (:returned, "lea admin")] {
    decided = sheet_at(status, 2)
    expect who_may(before, db => put_sheet(edit db, decided, monday: "2027-02-08")) == allowed
  }
}

test "a disabled person's accepted weeks stay" {
  var tx = saved_state.fake_tx("lea", Moment.epoch(), Role.lead.rank())
  id = copy members.add_account(edit tx, "cy@example.com", members.no_password(), database).id
  is_disabled = each(false, true)
  if is_disabled {
    members.disable(edit tx, id, members.allowed_by_app(), database)
  }

  var before = with_sheet(:accepted, id)
  put_agreement(edit before, id, "lea")
  var after = copy before
  put_sheet(edit after, sheet_at(:returned, 2), id)
  saved_state.run_rules(before, after, edit tx)
  expect (tx.broken_rule is not none) == is_disabled
}

test "someone with no agreement has no weeks" {
  expect who_may(sample(), db => put_sheet(edit db, sheet_at(:draft, 1), "bo")) == ""
}

test "only an employee changes their hours, and only while they have the week" {
  for from in Status.all {
    for to in Status.all {
      allowed = who_may(with_sheet(from), db => put_sheet(edit db, sheet_at(to, 2, "9 9 9 9 9")))
      is_theirs = from is :draft | :returned and (to == from or to is :handed_in)
      expect allowed == if is_theirs { "ann" } else { "" }
    }
  }
}

test "a week and its history stay, and each change is a new revision" {
  before = with_sheet(:draft)
  expect who_may(before, db => db.sheets.remove(("ann", day("2027-02-01")))) == ""
  expect who_may(before, db => put_sheet(edit db, sheet_at(:draft, 1, "9 9 9 9 9"))) == ""
  expect who_may(before, db => put_sheet(edit db, Sheet { ..sheet_at(:draft, 2), history: [] }))
    == ""
}

test "nobody grows their own week's history without end" {
  for (lines, allowed) in [(100, "ann"), (101, "")] {
    var taken_back = sheet_at(:draft, 2)
    taken_back.history = List.filled(lines, taken_back.history[0])
    expect who_may(with_sheet(:handed_in), db => put_sheet(edit db, taken_back)) == allowed
  }
}

fn put_first_week(edit db: State, employee_id: Str, first_week: Str, owner: Str) {
  agreed = full_time("lea", first_week)
  agreement = Agreement { terms: agreed.terms, first_schedule: agreed.schedule }
  db.agreements.put(employee_id, Private(owner, agreement))
}

test "an agreement is its employee's, and starts on a Monday" {
  expect allows(sample(), "lea", db => put_first_week(edit db, "bo", "2027-02-08", owner: "bo"))
  expect not allows(sample(), "lea", db => put_first_week(edit db, "bo", "2027-02-09", owner: "bo"))
  expect not allows(
    sample(),
    "lea",
    db => put_first_week(edit db, "bo", "2027-02-08", owner: "lea"),
  )
}

test "a week is saved under a Monday, and under the employee who owns it" {
  for (date, owner, allowed) in [
    ("2027-02-08", "ann", "ann"),
    ("2027-02-09", "ann", ""),
    ("2027-02-08", "bo", ""),
  ] {
    row = Private(owner, sheet_at(:draft, 1))
    expect who_may(sample(), db => db.sheets.put(("ann", day(date)), row)) == allowed
  }
}

test "no accepted week is before the first week" {
  starts_later = with_hidden_week()
  expect who_may(starts_later, db => put_sheet(edit db, sheet_at(:returned, 2))) == "lea admin"
  expect who_may(starts_later, db => put_sheet(edit db, sheet_at(:accepted, 2))) == ""

  before = with_sheet(:accepted)
  expect who_may(before, db => put_first_week(edit db, "ann", "2027-02-08", owner: "ann")) == ""
  expect who_may(before, db => db.agreements.remove("ann")) == ""
}

test "the first week doesn't move past a handed-in week" {
  for (status, allowed) in [
    (Status.handed_in, ""),
    (:draft, "lea admin"),
    (:returned, "lea admin"),
  ] {
    before = with_sheet(status)
    expect who_may(before, db => put_first_week(edit db, "ann", "2027-02-08", owner: "ann"))
      == allowed
  }
}

// Ann's week of February 1 is handed in, but she starts on February 8. Only older data has this.
pub fn with_hidden_week() -> State {
  var db = with_sheet(:handed_in)
  put_first_week(edit db, "ann", "2027-02-08", owner: "ann")
  db
}

test "a handed-in week that's hidden already doesn't pin the first week" {
  moved = each("2027-02-01", "2027-02-15")
  expect who_may(with_hidden_week(), db => put_first_week(edit db, "ann", moved, owner: "ann"))
    == "lea admin"
}
