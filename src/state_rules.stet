// What each of `State.rules` asks of a change, given the rows before and after it. The mutations
// make their own checks, so don't merge these with them.
part of state

// ## Names

fn names_others_only_as_a_lead(before: State, after: State, tx: Tx) -> Bool {
  is_own = after.names.all_changes(before.names, (member_id, _, _) => member_id == tx.user_id)
  is_own or tx.role >= Role.lead.rank()
}

fn renames_nobody_on_another_team(before: State, after: State, tx: Tx) -> Bool {
  after.names.all_changes(before.names, (id, old_name, _) => {
    old_name is none
      or not before.agreements.has(id)
      or before.party(tx.user_id, tx.role, id) is not :outsider
  })
}

// ## Agreements

// Any lead can take on someone who has no agreement yet.
fn writes_only_overseen_agreements(before: State, after: State, tx: Tx) -> Bool {
  after.agreements.all_changes(before.agreements, (id, old_row, _) => {
    roles.oversees(tx.user_id, tx.role, id, inside(old_row)?.terms.lead_id else tx.user_id)
  })
}

// A balance starts from the first week and the opening balance, so changing either would rewrite
// what has been accepted.
fn moves_no_accepted_start(before: State, after: State) -> Bool {
  after.agreements.all_changes(before.agreements, (id, old_row, new_row) => {
    if old_row is none { return true }
    start_of(inside(old_row)) == start_of(inside(new_row)) or not before.has_accepted_week(id)
  })
}

// Nobody can see or decide on a week that's before the first week. Older data may have one that's
// handed in, so this only looks at the weeks that a move passes.
fn hides_no_handed_in_week(before: State, after: State) -> Bool {
  after.agreements.all_changes(before.agreements, (id, old_row, new_row) => {
    (some(was), some(now)) = (inside(old_row), inside(new_row)) else return true
    handed_in = after.sheets.all_with_key(it => it.handed_in, id).keys()
    not handed_in.any(key => was.terms.first_week <= key.1 < now.terms.first_week)
  })
}

// ## Weeks

fn changes_weeks_in_turn(before: State, after: State, tx: Tx) -> Bool {
  after.sheets.all_changes(before.sheets, (key, old_row, new_row) => {
    party = before.party(tx.user_id, tx.role, key.0)
    may_change(party, inside(old_row) else Sheet {}, inside(new_row) else Sheet {})
  })
}

fn accepts_as_contracted(before: State, after: State) -> Bool {
  after.sheets.all_changes(before.sheets, (key, _, new_row) => {
    schedule = inside(new_row)?.accepted_schedule else return true
    inside(before.agreements.get(key.0)) is some(agreed) and schedule == agreed.schedule_for(key.1)
  })
}

// The order isn't one of `State.invariants`, since reopening a week leaves a gap among the accepted
// ones, and older data may have one.
fn accepts_in_order(before: State, after: State) -> Bool {
  after.sheets.all_changes(before.sheets, (key, _, new_row) => {
    inside(new_row)?.status != :accepted or not after.is_held_up(key)
  })
}

// A disabled person can't sign in, so they couldn't hand in a reopened week again.
fn reopens_no_disabled_persons_week(before: State, after: State, tx: Tx) -> Bool {
  after.sheets.all_changes(before.sheets, (key, old_row, _) => {
    inside(old_row)?.status != :accepted or tx.members.get(key.0)?.disabled != true
  })
}

fn leaves_a_trace(before: State, after: State) -> Bool {
  after.sheets.all_changes(before.sheets, (_, old_row, new_row) => {
    inside(new_row) is some(changed) and changed.is_successor_of(inside(old_row) else Sheet {})
  })
}

// An employee can hand in a week that a lead has returned, however long its history is by then.
fn keeps_own_history_short(before: State, after: State, tx: Tx) -> Bool {
  after.sheets.all_changes(before.sheets, (key, old_row, new_row) => {
    most = max(long_history + 1, (inside(old_row) else Sheet {}).lines_once_handed_in())
    key.0 != tx.user_id or (inside(new_row) else Sheet {}).lines_once_handed_in() <= most
  })
}
