// These tests break each rule in `State.rules` on purpose. The mutations never do, so nothing else
// would notice if a rule were weakened or removed.
import ./office { full_time }

table role_of(user_id: Str) -> Role {
  "admin"        => :admin
  "lea" or "max" => :lead
  else           => :employee
}

fn put_agreement(edit db: State, employee_id: Str, lead_id: Str, opening: Int = 0) {
  agreed = full_time(lead_id, opening: opening)
  agreement = Agreement { terms: agreed.terms, first_schedule: agreed.schedule }
  db.agreements.put(employee_id, Private(employee_id, agreement))
}

// Lea leads Ann and the admin. Max leads nobody.
fn sample() -> State {
  var db = State {}
  for id in ["ann", "admin"] { put_agreement(edit db, id, "lea") }
  db
}

fn allows(before: State, user_id: Str, make_edit: fn(edit State)) -> Bool {
  var after = copy before
  var tx = saved_state.fake_tx(user_id, Moment.epoch(), role_of(user_id).rank())
  make_edit(edit after)
  saved_state.run_rules(before, after, edit tx)
  tx.broken_rule is none
}

// Returns everyone whom the rules let make this edit.
fn who_may(before: State, make_edit: fn(edit State)) -> Text {
  ["ann", "bo", "lea", "max", "admin"].filter(id => allows(before, id, make_edit)).join(" ")
}

test "only a lead can set someone else's name" {
  expect who_may(sample(), db => db.names.put("ann", "Ann")) == "ann lea max admin"
}

test "only their lead or an admin writes someone's agreement" {
  expect who_may(sample(), db => put_agreement(edit db, "ann", "max")) == "lea admin"
  expect who_may(sample(), db => put_agreement(edit db, "admin", "max")) == "lea"
  expect who_may(sample(), db => put_agreement(edit db, "bo", "max")) == "lea max admin"
  expect who_may(sample(), db => put_agreement(edit db, "max", "lea")) == "lea admin"
}
