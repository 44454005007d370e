// What the server saves, and the rules that it follows. Rows are held in memory, and each change is
// synced to a log on disk before the reply is sent.
import time { Date }
import server/members
import server/private_rows { Private, read_as }
import server/saved_state
import server/saved_state { Tx }
import server/store
import ../share/terms { Agreement }
import ./roles { Role }
import ./sheet { Party, Sheet, long_history, may_change }

part state_rules

// A form shows the message that follows each `where`.
pub type UserName = Text
  where not it.is_blank() and it.char_count() <= 100, "Enter a name of up to 100 characters."

// An employee's id, and a week's Monday.
pub type SheetKey = (Text, Date)

// These find an employee's weeks that have a status, by the employee's id.
pub data SheetIndexes { handed_in: store.Index<Text>, accepted: store.Index<Text> }

pub SheetIndexes is store.Indexes<SheetKey, Private<Sheet>> {
  fn add_keys(edit self, key: SheetKey, row: Private<Sheet>) {
    if row.read_for_index(@handed_in).status is :handed_in { @handed_in.add(key.0) }
    if row.read_for_index(@accepted).status is :accepted { @accepted.add(key.0) }
  }
}

// No balance is saved. It's worked out from the accepted sheets, so it can't drift from them.
pub type State {
  // By user id. Show these to others, and not email addresses.
  pub names: store.Table<Text, UserName> = store.Table(),
  pub agreements: store.Table<Text, Private<Agreement>> = store.Table(),  // by employee id
  pub sheets: store.Table<SheetKey, Private<Sheet>, store.InMemory, SheetIndexes> = store.Table(),
}

pub State is store.Tables

pub const database = saved_state.Database<State>.new()

// Users sign in with an email address that they've shown is theirs. Their session is in a cookie.
pub const store_options: saved_state.Options = saved_state.Options {
  members: members.Options {
    token_transport: :cookie,
    names: :confirmed_emails,
    // So that an admin who leaves can be removed by another.
    top_role: Role.admin.rank(),
  },
}

pub State is saved_state.Stored {
  keeps_members = true
  keeps_jobs = true
  staff_role = Role.lead.rank()  // The lowest rank for an export that takes `Staff`.

  // This runs after every change, and nothing is saved if a rule is broken. state_rules.stet has
  // each rule's condition. Its `proved require` shows that no mutation breaks it, and has to stay
  // here, since in a helper it would be asked of any change at all.
  fn rules(before: State, after: State, edit tx: Tx) {
    // A new table won't compile until it's listed here, as a reminder to give it rules.
    State { names: _, agreements: _, sheets: _ } = after

    // ## Names

    tx.guard_rule(
      "only a lead can set someone else's name",
      names_others_only_as_a_lead(before, after, tx),
    )

    other_teams_keep_their_names = tx.keeps_rule(
      "no other team's lead changes someone's name",
      renames_nobody_on_another_team(before, after, tx),
    )
    proved require other_teams_keep_their_names

    // ## Agreements

    only_their_lead_writes_an_agreement = tx.keeps_rule(
      "only their lead or an admin writes someone's agreement",
      writes_only_overseen_agreements(before, after, tx),
    )
    proved require only_their_lead_writes_an_agreement

    accepted_weeks_fix_the_start = tx.keeps_rule(
      "a balance's start is fixed while any week is accepted",
      moves_no_accepted_start(before, after),
    )
    proved require accepted_weeks_fix_the_start

    first_week_passes_no_handed_in_week = tx.keeps_rule(
      "the first week doesn't move past a handed-in week",
      hides_no_handed_in_week(before, after),
    )
    proved require first_week_passes_no_handed_in_week

    // ## Weeks

    employee_and_lead_take_turns = tx.keeps_rule(
      "an employee fills in a week, and their lead decides on it",
      changes_weeks_in_turn(before, after, tx),
    )
    proved require employee_and_lead_take_turns

    weeks_are_accepted_as_contracted = tx.keeps_rule(
      "a week is accepted with its contracted hours",
      accepts_as_contracted(before, after),
    )
    proved require weeks_are_accepted_as_contracted

    weeks_are_accepted_in_order = tx.keeps_rule(
      "no week is accepted while an earlier one is in the way",
      accepts_in_order(before, after),
    )
    proved require weeks_are_accepted_in_order

    disabled_people_keep_accepted_weeks = tx.keeps_rule(
      "a disabled person's accepted weeks stay",
      reopens_no_disabled_persons_week(before, after, tx),
    )
    proved require disabled_people_keep_accepted_weeks

    each_change_to_a_week_leaves_a_trace = tx.keeps_rule(
      "a week and its history stay, and each change is a new revision",
      leaves_a_trace(before, after),
    )
    proved require each_change_to_a_week_leaves_a_trace

    own_history_has_a_limit = tx.keeps_rule(
      "nobody grows their own week's history without end",
      keeps_own_history_short(before, after, tx),
    )
    proved require own_history_has_a_limit
  }

  // A balance finds its weeks by their Mondays, from the first week on, so it would silently leave
  // out any that broke these. A new release also tests them on all the saved rows as it starts.
  fn invariants(before: State, after: State, edit checks: saved_state.Checks) {
    State { names: _, agreements, sheets } = after

    start_on_monday = agreements.all_changes(before.agreements, (id, _, new_row) => {
      row = new_row else return true
      is_sound(id, row)
    })

    checks.guard_rule("an agreement is its employee's, and starts on a Monday", start_on_monday)

    are_in_place = sheets.all_changes(before.sheets, (key, _, new_row) => {
      row = new_row else return true
      after.is_in_place(key, row)
    })

    checks.guard_rule("a week is saved where its employee's balance looks for it", are_in_place)

    none_left_out = agreements.all_changes(before.agreements, (id, old_row, new_row) => {
      if old_row is none { return true }
      start_of(inside(old_row)) == start_of(inside(new_row)) or not after.has_accepted_week(id)
    })

    checks.guard_rule("an agreement doesn't move away from its accepted weeks", none_left_out)
    proved require if before.is_valid() and checks.have_passed() { after.is_valid() }
  }
}

// What's true of the rows whenever a query reads them.
pub spec fn State.is_valid(self) -> Bool {
  all_sound = every id: Text {
    if @agreements.row(id) is some(row) { is_sound(id, row) }
  }

  all_in_place = every key: SheetKey {
    if @sheets.row(key) is some(row) { @is_in_place(key, row) }
  }

  all_sound and all_in_place
}

pub proof fn new_state_is_valid() { claim State {}.is_valid() }

fn is_sound(employee_id: Str, row: Private<Agreement>) -> Bool {
  row.read(read_as(employee_id)) is some(agreed) and agreed.starts_on_monday()
}

// A week is under its own employee and a Monday, and an accepted one isn't before the first week.
fn State.is_in_place(self, key: SheetKey, row: Private<Sheet>) -> Bool {
  reader = read_as(key.0)
  saved = row.read(reader) else return false
  if key.1.weekday() != 1 { return false }
  if saved.status is not :accepted { return true }
  stored = @agreements.get(key.0) else return false
  stored.read(reader) is some(agreed) and agreed.terms.first_week <= key.1
}

// Each earlier week has to be accepted, or else be a draft with no contracted hours.
pub fn State.is_held_up(self, key: SheetKey) -> Bool {
  agreed = inside(@agreements.get(key.0)) else return false
  first_week = agreed.terms.first_week
  first_week.through(key.1).any(date => {
    if date.weekday() != first_week.weekday() or date == key.1 { return false }
    match inside(@sheets.get((key.0, date)))?.status else :draft {
      :accepted => false
      :handed_in | :returned => true
      :draft => agreed.schedule_for(date).any(day => day.minutes > 0)
    }
  })
}

pub fn State.has_accepted_week(self, employee_id: Str) -> Bool {
  claim result == any key: SheetKey {
    key.0 == employee_id and inside(@sheets.row(key))?.status == :accepted
  }

  @sheets.count_by(it => it.accepted, employee_id) > 0
}

// These two are for claims, and never run.
pub spec fn State.saved_agreement(self, employee_id: Text) -> Agreement? {
  inside(@agreements.row(employee_id))
}

pub spec fn State.saved_sheet(self, employee_id: Text, monday: Date) -> Sheet? {
  inside(@sheets.row((employee_id, monday)))
}

fn State.party(self, user_id: Str, rank: Int, employee_id: Str) -> Party {
  agreement = inside(@agreements.get(employee_id)) else return :outsider
  if user_id == employee_id { return :employee }
  if roles.oversees(user_id, rank, employee_id, agreement.terms.lead_id) {
    :lead
  } else {
    :outsider
  }
}

fn start_of(agreement: Agreement?) -> (Date, Int)? {
  agreement.map(it => (it.terms.first_week, it.terms.opening_balance.minutes))
}

// The rules look inside everyone's rows. A claim in main.stet keeps other code from using this.
fn inside<T: Copy + Owned>(row: Private<T>?) -> T? {
  stored = try row
  copy try stored.read(read_as(stored.owner))
}
