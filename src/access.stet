// Who may see and do what. Agreements and weeks are private rows, so every export gets them here.
import calls
import time { Date }
import server/backend { Staff, Tx, User }
import server/members { Member }
import server/private_rows { Private, Reader }
import ../share/terms { Agreement }
import ./account
import ./roles
import ./sheet { Sheet }
import ./state { State }
import ./timesheet { Timesheet }

// An employee whom the caller may see. Only this module can make one.
pub check Employee {
  pub readonly id: Text,
  pub readonly name: Text,
  pub readonly agreement: Agreement,
  pub readonly is_caller: Bool,
  reader: Reader,
}

fn find(db: State, user_id: Str, rank: Int, id: Str) -> Employee? {
  // People see themselves, leads see their team, and admins see everyone.
  claim if result is some(found) {
    found.id == id
      and found.reader.owner == id
      and (user_id == id or roles.oversees(user_id, rank, id, found.agreement.terms.lead_id))
  }

  claim if result is some(found) { db.saved_agreement(found.id) == some(found.agreement) }
  claim if db.is_valid() and is_in_sight(db, user_id, rank, id) { result is not none }

  reader = private_rows.read_as(id)
  stored = try db.agreements.get(id)
  agreement = try stored.read(reader)
  is_caller = user_id == id
  if not is_caller and not roles.oversees(user_id, rank, id, agreement.terms.lead_id) {
    return none
  }

  Employee { id, name: account.name_of(db, id), agreement, is_caller, reader }
}

// Queries claim this of their caller, so none can pass `find` someone else.
pub spec fn may_see(db: State, user: User, id: Text) -> Bool {
  is_in_sight(db, user.id, user.role, id)
}

spec fn is_in_sight(db: State, user_id: Str, rank: Int, id: Text) -> Bool {
  db.saved_agreement(id) is some(agreed)
    and (user_id == id or roles.oversees(user_id, rank, id, agreed.terms.lead_id))
}

const for_your_lead = "That's for your team lead to decide."
const not_yours = "There are no hours here that you can see."

pub fn visible(db: State, user: User, id: Str) -> Employee {
  find(db, user.id, user.role, id) else fail calls.not_found(not_yours)
}

pub fn myself(db: State, user: User) -> Employee? { find(db, user.id, user.role, user.id) }

// Everyone else whom the caller may see.
pub fn team(db: State, user: User) -> List<Employee> {
  claim every found in result {
    may_see(db, user, found.id) and db.saved_agreement(found.id) == found.agreement
  }

  others = db.agreements.all().keys().filter(id => id != user.id)
  others.filter_map(id => find(db, user.id, user.role, id))
}

pub fn newcomer_ids(db: State, lead: User) -> List<Text> {
  db.names.all().keys().filter(id => id != lead.id and not db.agreements.has(id))
}

// The caller, who is changing their own hours.
pub fn author(db: State, tx: Tx) -> Employee {
  find(db, tx.user_id, tx.role, tx.user_id)
    else fail calls.forbidden("A team lead has to set up your hours first.")
}

// An employee whose week or agreement the caller is deciding on.
pub fn overseen(db: State, tx: Tx, id: Str) -> Employee {
  if id == tx.user_id { fail calls.forbidden(for_your_lead) }
  find(db, tx.user_id, tx.role, id) else fail calls.not_found(not_yours)
}

// Returns none for someone whom any lead can take on.
pub fn agreement_to_edit(db: State, lead: User, id: Str) -> Agreement? {
  if id == lead.id { fail calls.forbidden(for_your_lead) }
  if db.names.has(id) and not db.agreements.has(id) { return none }
  visible(db, lead, id).agreement
}

// Any lead can take on someone who has no agreement.
pub fn check_may_set_up(db: State, tx: Tx, employee_id: Str) {
  if employee_id == tx.user_id {
    fail calls.forbidden("Another lead has to set up your hours.")
  }

  if not db.names.has(employee_id) { fail calls.not_found("There's no such person.") }
  if db.agreements.has(employee_id) {
    fail calls.invalid("Someone has already set up their hours.")
  }
}

// Staff can change the accounts of a lower rank, and admins can also change each other's. Stet's
// `members` refuses the rest, so this only decides which buttons People offers.
pub fn rank_allows(staff: Staff, member: Member) -> Bool {
  is_fellow_admin = member.role == staff.role and is_admin(staff.role) and member.id != staff.id
  member.role < staff.role or is_fellow_admin
}

// Who may disable someone, delete them or invite them again: their own lead or an admin, or any
// lead if they have no agreement. Their ranks have to allow it too.
pub fn may_manage(db: State, user_id: Str, rank: Int, id: Str) -> Bool {
  not db.agreements.has(id) or (id != user_id and find(db, user_id, rank, id) is not none)
}

pub fn may_give_roles(rank: Int) -> Bool { is_admin(rank) }

pub fn may_enable(rank: Int) -> Bool { is_admin(rank) }

// Deleting a disabled invitee frees their address, which would let them back in.
pub fn may_delete_disabled(rank: Int) -> Bool { is_admin(rank) }

fn is_admin(rank: Int) -> Bool { rank >= roles.Role.admin.rank() }

// A week that was never saved is a blank draft.
pub fn Employee.sheet(self, db: State, monday: Date) -> Sheet {
  stored = db.sheets.get((@id, monday)) else return Sheet {}
  @open(stored)
}

pub fn Employee.timesheet(self, db: State, today: Date) -> Timesheet {
  claim result.agreement == @agreement and result.today == today
  claim every monday: Date { result.sheets.get(monday) == db.saved_sheet(@id, monday) }

  claim if db.is_valid() and db.saved_agreement(@id) == @agreement { result.is_valid() }

  var sheets = Map<Date, Sheet>()
  for row in db.sheets.all().under(@id) {
    invariant every monday: Date {
      sheets.get(monday)
        == if _rest.rows_left().has((@id, monday)) { none } else { db.saved_sheet(@id, monday) }
    }

    sheets[row.key().1] = @open(row.value())
  }

  Timesheet { agreement: @agreement, sheets, today }
}

fn Employee.open(self, stored: Private<Sheet>) -> Sheet {
  stored.read(@reader) else panic("a week belongs to the employee that it's saved under")
}

pub fn Employee.accepted_weeks(self, db: State) -> List<Date> {
  db.sheets.all_with_key(it => it.accepted, @id).keys().map(key => key.1)
}

// Older data may have a handed-in week before the first week, which nobody can see or decide on.
pub fn Employee.weeks_waiting(self, db: State) -> List<Date> {
  handed_in = db.sheets.all_with_key(it => it.handed_in, @id).keys().map(key => key.1)
  handed_in.filter(monday => monday >= @agreement.terms.first_week)
}
