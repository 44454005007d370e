// Where a balance stands against its deadline, and the way back to zero.
import time { Date }
import ../share/balance { Ledger }
import ./plan { PlannedDay, plan }
import ./timesheet { Timesheet, preview_ledger }

// The most pressing comes first.
pub type Outlook = overdue | out_of_reach | due_soon | on_track | at_zero

// `plan` is none if a year of workdays wouldn't clear the balance.
pub data Standing { ledger: Ledger, plan: List<PlannedDay>?, outlook: Outlook }

const days_of_warning = 7

pub fn accepted(timesheet: Timesheet) -> Standing {
  Standing(timesheet, timesheet.ledger())
}

pub fn preview(timesheet: Timesheet) -> Standing {
  Standing(
    timesheet,
    preview_ledger(timesheet.agreement.terms, timesheet.weeks_so_far(), timesheet.today),
  )
}

fn Standing.new(timesheet: Timesheet, take ledger: Ledger) -> Standing {
  // The plan clears the very balance that's shown beside it.
  claim if result.plan is some(days) { result.ledger.balance + days.sum(day => day.change) == 0 }

  planned = plan(ledger.balance, timesheet.remaining_workdays(), ledger.deadline)
  Standing { outlook: outlook(ledger, planned, timesheet.today), plan: planned, ledger }
}

fn outlook(ledger: Ledger, planned: List<PlannedDay>?, today: Date) -> Outlook {
  if today > ledger.deadline { return :overdue }
  if ledger.balance == 0 { return :at_zero }
  days = planned else return :out_of_reach
  if days.any(day => day.date > ledger.deadline) { return :out_of_reach }
  if time.days_between(today, ledger.deadline) <= days_of_warning { :due_soon } else { :on_track }
}
