// Each account has one role, which is saved as its rank (`user.role`). An export that takes `Staff`
// in place of `User` refuses anyone whose rank is below a team lead's.
import calls

pub type Role = employee | lead | admin

// The gap is for roles that you add later, since a saved rank can't change its meaning.
pub table Role.rank(self) -> Int {
  :employee => 0
  :lead     => 1
  :admin    => 5
}

pub fn with_rank(rank: Int) -> Role {
  Role.all.filter(role => role.rank() <= rank).max_by(role => role.rank()) else :employee
}

pub fn check_at_least(rank: Int, least: Role) {
  if rank < least.rank() { fail calls.forbidden("You aren't allowed to do that.") }
}

// Whether a user is in charge of an employee whose agreement names `lead_id`.
pub fn oversees(user_id: Str, rank: Int, employee_id: Str, lead_id: Str) -> Bool {
  claim if user_id == employee_id or rank < Role.lead.rank() { not result }
  claim if user_id != lead_id and rank < Role.admin.rank() { not result }

  is_their_lead = user_id == lead_id and rank >= Role.lead.rank()
  user_id != employee_id and (is_their_lead or rank >= Role.admin.rank())
}
