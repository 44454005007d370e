// Who may see and do what. Agreements are private rows, so every export gets them from here.
import calls
import server/backend { Tx }
import ./state { State }

// Any lead can take on someone who has no agreement.
pub fn check_may_set_up(db: State, tx: Tx, employee_id: Str) {
  if employee_id == tx.user_id {
    fail calls.forbidden("Another lead has to set up your hours.")
  }

  if not db.names.has(employee_id) { fail calls.not_found("There's no such person.") }
  if db.agreements.has(employee_id) {
    fail calls.invalid("Someone has already set up their hours.")
  }
}
