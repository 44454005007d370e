// The rules that `State.rules` holds every change to. `keeps_rule` tests one as the server runs,
// and the `proved require` after it shows that no mutation breaks it. The mutations make their own
// checks, so don't merge these with them.
part of state

// ## Names

// This one is only tested as the server runs.
fn only_leads_name_others(before: State, after: State, edit tx: Tx) {
  is_own = after.names.all_changes(before.names, (member_id, _, _) => member_id == tx.user_id)
  tx.guard_rule("only a lead can set someone else's name", is_own or tx.role >= Role.lead.rank())
}

fn other_teams_keep_their_names(before: State, after: State, edit tx: Tx) {
  holds = after.names.all_changes(before.names, (id, old_name, _) => {
    old_name is none
      or not before.agreements.has(id)
      or before.party(tx.user_id, tx.role, id) is not :outsider
  })

  is_kept = tx.keeps_rule("no other team's lead changes someone's name", holds)
  proved require is_kept
}

// ## Agreements

// Any lead can take on someone who has no agreement yet.
fn only_their_lead_writes_an_agreement(before: State, after: State, edit tx: Tx) {
  holds = after.agreements.all_changes(before.agreements, (id, old_row, _) => {
    roles.oversees(tx.user_id, tx.role, id, inside(old_row)?.terms.lead_id else tx.user_id)
  })

  is_kept = tx.keeps_rule("only their lead or an admin writes someone's agreement", holds)
  proved require is_kept
}

// A balance starts from the first week and the opening balance, so changing either would rewrite
// what has been accepted.
fn accepted_weeks_fix_the_start(before: State, after: State, edit tx: Tx) {
  holds = after.agreements.all_changes(before.agreements, (id, old_row, new_row) => {
    if old_row is none { return true }
    start_of(inside(old_row)) == start_of(inside(new_row)) or not before.has_accepted_week(id)
  })

  is_kept = tx.keeps_rule("a balance's start is fixed while any week is accepted", holds)
  proved require is_kept
}

// Nobody can see or decide on a week that's before the first week. Older data may have one that's
// handed in, so this only looks at the weeks that a move passes.
fn first_week_passes_no_handed_in_week(before: State, after: State, edit tx: Tx) {
  holds = after.agreements.all_changes(before.agreements, (id, old_row, new_row) => {
    (some(was), some(now)) = (inside(old_row), inside(new_row)) else return true
    handed_in = after.sheets.all_with_key(it => it.handed_in, id).keys()
    not handed_in.any(key => was.terms.first_week <= key.1 < now.terms.first_week)
  })

  is_kept = tx.keeps_rule("the first week doesn't move past a handed-in week", holds)
  proved require is_kept
}

// ## Weeks

fn employee_and_lead_take_turns(before: State, after: State, edit tx: Tx) {
  holds = after.sheets.all_changes(before.sheets, (key, old_row, new_row) => {
    party = before.party(tx.user_id, tx.role, key.0)
    may_change(party, inside(old_row) else Sheet {}, inside(new_row) else Sheet {})
  })

  is_kept = tx.keeps_rule("an employee fills in a week, and their lead decides on it", holds)
  proved require is_kept
}

fn weeks_are_accepted_as_contracted(before: State, after: State, edit tx: Tx) {
  holds = after.sheets.all_changes(before.sheets, (key, _, new_row) => {
    schedule = inside(new_row)?.accepted_schedule else return true
    inside(before.agreements.get(key.0)) is some(agreed) and schedule == agreed.schedule_for(key.1)
  })

  is_kept = tx.keeps_rule("a week is accepted with its contracted hours", holds)
  proved require is_kept
}

// The order isn't one of `State.invariants`, since reopening a week leaves a gap among the accepted
// ones, and older data may have one.
fn weeks_are_accepted_in_order(before: State, after: State, edit tx: Tx) {
  holds = after.sheets.all_changes(before.sheets, (key, _, new_row) => {
    inside(new_row)?.status != :accepted or not after.is_held_up(key)
  })

  is_kept = tx.keeps_rule("no week is accepted while an earlier one is in the way", holds)
  proved require is_kept
}

// A disabled person can't sign in, so they couldn't hand in a reopened week again.
fn disabled_people_keep_accepted_weeks(before: State, after: State, edit tx: Tx) {
  holds = after.sheets.all_changes(before.sheets, (key, old_row, _) => {
    inside(old_row)?.status != :accepted or tx.members.get(key.0)?.disabled != true
  })

  is_kept = tx.keeps_rule("a disabled person's accepted weeks stay", holds)
  proved require is_kept
}

fn each_change_to_a_week_leaves_a_trace(before: State, after: State, edit tx: Tx) {
  holds = after.sheets.all_changes(before.sheets, (_, old_row, new_row) => {
    inside(new_row) is some(changed) and changed.is_successor_of(inside(old_row) else Sheet {})
  })

  is_kept = tx.keeps_rule("a week and its history stay, and each change is a new revision", holds)
  proved require is_kept
}

// An employee can hand in a week that a lead has returned, however long its history is by then.
fn own_history_has_a_limit(before: State, after: State, edit tx: Tx) {
  holds = after.sheets.all_changes(before.sheets, (key, old_row, new_row) => {
    most = max(long_history + 1, (inside(old_row) else Sheet {}).lines_once_handed_in())
    key.0 != tx.user_id or (inside(new_row) else Sheet {}).lines_once_handed_in() <= most
  })

  is_kept = tx.keeps_rule("nobody grows their own week's history without end", holds)
  proved require is_kept
}
