// Where a balance stands against its deadline, and the way back to zero.
import time { Date, epoch_day }
import ../share/balance { Ledger }
import ./plan { PlannedDay, can_clear_by, plan }
import ./timesheet { Timesheet, preview_ledger }

// The most pressing comes first.
pub type Outlook = overdue | out_of_reach | due_soon | on_track | at_zero

// `plan` is none if a year of workdays wouldn't clear the balance.
pub data Standing { ledger: Ledger, plan: List<PlannedDay>?, outlook: Outlook }

const days_of_warning = 7

pub fn accepted(timesheet: Timesheet) -> Standing {
  claim if timesheet.is_valid() { result.is_accepted_in(timesheet) }

  Standing(timesheet, timesheet.ledger())
}

// All that a screen may rely on.
pub spec fn Standing.is_accepted_in(self, timesheet: Timesheet) -> Bool {
  @ledger.balance == timesheet.accepted_balance()
    and timesheet.has_ledger(@ledger)
    and @has_plan_for(timesheet)
    and @outlook == outlook_for(timesheet, @ledger)
}

spec fn Standing.has_plan_for(self, timesheet: Timesheet) -> Bool {
  @plan == plan(@ledger.balance, timesheet.remaining_workdays(), @ledger.deadline)
}

// This goes by the workdays themselves, and not by the plan.
spec fn outlook_for(timesheet: Timesheet, ledger: Ledger) -> Outlook {
  last_day = epoch_day(ledger.deadline)
  days_left = last_day - epoch_day(timesheet.today)
  if days_left < 0 { return :overdue }
  if ledger.balance == 0 { return :at_zero }
  if not can_clear_by(ledger.balance, timesheet.remaining_workdays(), last_day) {
    return :out_of_reach
  }

  if days_left <= 7 { :due_soon } else { :on_track }
}

pub fn preview(timesheet: Timesheet) -> Standing {
  Standing(
    timesheet,
    preview_ledger(timesheet.agreement.terms, timesheet.weeks_so_far(), timesheet.today),
  )
}

fn Standing.new(timesheet: Timesheet, take ledger: Ledger) -> Standing {
  // The plan clears the very balance that's shown beside it.
  claim if result.plan is some(days) { result.ledger.balance + days.sum(day => day.change) == 0 }
  claim result.ledger == old ledger and result.has_plan_for(timesheet)
  claim if timesheet.is_valid() { result.outlook == outlook_for(timesheet, result.ledger) }

  planned = plan(ledger.balance, timesheet.remaining_workdays(), ledger.deadline)
  Standing { outlook: outlook(ledger, planned, timesheet.today), plan: planned, ledger }
}

fn outlook(ledger: Ledger, planned: List<PlannedDay>?, today: Date) -> Outlook {
  if today > ledger.deadline { return :overdue }
  if ledger.balance == 0 { return :at_zero }
  days = planned else return :out_of_reach
  if days.any(day => day.date > ledger.deadline) { return :out_of_reach }
  if time.days_between(today, ledger.deadline) <= days_of_warning { :due_soon } else { :on_track }
}
