// One employee's week as it's saved, and the ways in which it may change.
import time { Date }
import ../share/terms { Agreement, Schedule }
import ../share/week { Entries }

pub type Status = draft | handed_in | returned | accepted
pub type Step = handed_in | taken_back | accepted | returned | reopened

pub data Event { step: Step, by_id: Text, at: Moment, reason: Text = "" }

pub data Sheet {
  entries: Entries = Entries {},
  status: Status = :draft,
  accepted_schedule: Schedule? = none,  // A later contract can't then rewrite the balance.
  history: List<Event> = [],
  revision: Int = 0,  // This goes up with each change, so a lead can't miss one that was undone.
} where (status is :accepted) == (accepted_schedule is not none)

pub fn Sheet.is_editable(self) -> Bool { @status is :draft | :returned }

// The contracted hours that this week is measured against.
pub fn Sheet.schedule(self, agreement: Agreement, monday: Date) -> Schedule {
  @accepted_schedule else agreement.schedule_for(monday)
}

// Who someone is to the employee whose week it is.
pub type Party = employee | lead | outsider

// `State.rules` holds every change to this, whichever mutation makes it.
pub fn may_change(party: Party, before: Sheet, after: Sheet) -> Bool {
  claim if result and after.entries != before.entries { party is :employee }
  claim if result and after.status is :accepted {
    party is :lead and before.status is :handed_in and after.entries == before.entries
  }

  claim if result and before.status is :accepted { party is :lead and after.status is :returned }

  may_move(party, before.status, after.status)
    and (before.is_editable() or after.entries == before.entries)
}

table may_move(party: Party, from: Status, to: Status) -> Bool {
  :employee | :draft     | :draft or :handed_in    => true
  :employee | :returned  | :returned or :handed_in => true
  :employee | :handed_in | :draft                  => true
  :lead     | :handed_in | :accepted or :returned  => true
  :lead     | :accepted  | :returned               => true
  _         | _          | _                       => false
}

pub fn Sheet.is_successor_of(self, before: Sheet) -> Bool {
  @revision > before.revision
    and @history.size >= before.history.size
    and @history[..before.history.size] == before.history
}

// Each change rewrites the whole history. So once that's this long, it only grows by a lead's
// decisions, and one hand-in after each.
pub const long_history = 100

pub fn Sheet.lines_once_handed_in(self) -> Int {
  @history.size + if @is_editable() { 1 } else { 0 }
}
