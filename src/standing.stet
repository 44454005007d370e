// Where a balance stands against its deadline, and the way back to zero.
import time { Date, epoch_day }
import ../share/balance { Ledger }
import ./suggestion {
  Plan, SuggestedDay, Workday, are_plans_of, can_reach_zero, is_within_reach, plans_in, suggest,
}
import ./timesheet { Basis, Timesheet }

// The most pressing comes first.
pub type Outlook = overdue | out_of_reach | due_soon | on_track | at_zero

pub data Standing {
  ledger: Ledger,
  suggestion: List<SuggestedDay>?,  // It's none if a year of workdays wouldn't clear the balance.
  plans: List<Plan>,                // All that count, even those after the suggestion's end.
  outlook: Outlook,
}

const days_of_warning = 7

pub fn accepted(timesheet: Timesheet) -> Standing {
  claim if timesheet.is_valid() { result.is_from(timesheet, :accepted) }

  Standing(timesheet, timesheet.ledger(:accepted))
}

// All that a screen may rely on.
pub spec fn Standing.is_from(self, timesheet: Timesheet, basis: Basis) -> Bool {
  @ledger.balance == timesheet.balance(basis)
    and timesheet.has_ledger(basis, @ledger)
    and @has_suggestion_for(timesheet)
    and @outlook == outlook_for(timesheet, @ledger)
}

spec fn Standing.has_suggestion_for(self, timesheet: Timesheet) -> Bool {
  @suggestion
      == suggest(@ledger.balance, timesheet.remaining_workdays(), timesheet.today, @ledger.deadline)
    and are_plans_of(@plans, timesheet.remaining_workdays())
}

// This goes by the workdays themselves, and not by the suggestion.
spec fn outlook_for(timesheet: Timesheet, ledger: Ledger) -> Outlook {
  days_left = epoch_day(ledger.deadline) - epoch_day(timesheet.today)
  if days_left < 0 { return :overdue }
  if ledger.balance == 0 { return :at_zero }

  (workdays, entered) = (timesheet.remaining_workdays(), timesheet.ledger(:preview))
  can_be_met = can_reach_zero(ledger.balance, workdays, timesheet.today, ledger.deadline)
    or entered.deadline > ledger.deadline
    or can_reach_zero(entered.balance, workdays, timesheet.today, entered.deadline)
  if not can_be_met { return :out_of_reach }
  if days_left <= 7 { :due_soon } else { :on_track }
}

pub fn preview(timesheet: Timesheet) -> Standing {
  claim if timesheet.is_valid() { result.is_from(timesheet, :preview) }

  Standing(timesheet, timesheet.ledger(:preview))
}

fn Standing.new(timesheet: Timesheet, take ledger: Ledger) -> Standing {
  // The suggestion clears the very balance that's shown beside it.
  claim if result.suggestion is some(days) {
    result.ledger.balance + days.sum(day => day.change) == 0
  }

  claim result.ledger == old ledger and result.has_suggestion_for(timesheet)
  claim if timesheet.is_valid() { result.outlook == outlook_for(timesheet, result.ledger) }

  workdays = timesheet.remaining_workdays()
  Standing {
    suggestion: suggest(ledger.balance, workdays, timesheet.today, ledger.deadline),
    plans: plans_in(workdays),
    outlook: outlook(timesheet, ledger, workdays),
    ledger,
  }
}

fn outlook(timesheet: Timesheet, ledger: Ledger, workdays: [Workday]) -> Outlook {
  (today, deadline) = (timesheet.today, ledger.deadline)
  if today > deadline { return :overdue }
  if ledger.balance == 0 { return :at_zero }
  if not is_within_reach(ledger.balance, workdays, today, deadline)
      and not is_in_reach_as_entered(timesheet, workdays, deadline) {
    return :out_of_reach
  }

  if time.days_between(today, deadline) <= days_of_warning { :due_soon } else { :on_track }
}

// A day that's entered is no longer in any suggestion, so what was made up on it has to count
// instead.
fn is_in_reach_as_entered(timesheet: Timesheet, workdays: [Workday], deadline: Date) -> Bool {
  entered = timesheet.ledger(:preview)
  has_crossed = entered.deadline > deadline
  has_crossed or is_within_reach(entered.balance, workdays, timesheet.today, entered.deadline)
}
