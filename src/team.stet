// What a lead has to look after: their people's balances and plans, the weeks that are waiting, and
// whoever has no agreement yet.
import time { Date }
import server/backend { Now, ServerZone, Staff, User }
import ./access
import ./access { Employee }
import ./account
import ./balances { WeekSummary, is_saved_timesheet }
import ./owed
import ./standing
import ./standing { Outlook, Standing }
import ./state { State }
import ./suggestion { Plan }
import ./timesheet { Timesheet }
import ./today { today_in }

pub data TeamMember {
  key id: Text,
  name: Text,
  lead_id: Text,
  balance: Int,
  last_crossing: Date?,
  deadline: Date,
  outlook: Outlook,
  weeks_behind: Int,  // Weeks that are over, and have yet to be handed in.
}

// `in_the_way` is the earliest week that has to be accepted before this one.
pub data WaitingWeek { employee_id: Text, name: Text, week: WeekSummary, in_the_way: Date? }

pub data PlannedDay { employee_id: Text, name: Text, plan: Plan }

const days_of_plans = 28

pub data Team {
  members: List<TeamMember> = [],
  waiting: List<WaitingWeek> = [],
  planned: List<PlannedDay> = [],
  newcomer_ids: List<Text>,
}

// A lead is shown the same figures as the employee is.
spec fn TeamMember.is_from(self, timesheet: Timesheet) -> Bool {
  opaque

  any accepted: Standing {
    accepted.is_from(timesheet, :accepted)
      and @balance == accepted.ledger.balance
      and @last_crossing == accepted.ledger.last_crossing
      and @deadline == accepted.ledger.deadline
      and @outlook == accepted.outlook
  }
}

spec fn TeamMember.is_as_saved(self, db: State, today: Date) -> Bool {
  any timesheet: Timesheet {
    is_saved_timesheet(db, @id, today, timesheet) and @is_from(timesheet)
  }
}

export query show(staff: Staff, db: State, now: Now, zone: ServerZone) -> Team {
  claim if succeeds {
    every member in result.members { access.may_see(db, User.of_staff(staff), member.id) }
  }

  claim if succeeds {
    every week in result.waiting { access.may_see(db, User.of_staff(staff), week.employee_id) }
  }

  claim if succeeds {
    every day in result.planned { access.may_see(db, User.of_staff(staff), day.employee_id) }
  }

  claim if succeeds and db.is_valid() {
    every member in result.members { member.is_as_saved(db, today_in(zone, now)) }
  }

  lead = User.of_staff(staff)
  var team = Team { newcomer_ids: access.newcomer_ids(db, lead) }
  for employee in access.team(db, lead) {
    invariant every week in team.waiting { access.may_see(db, lead, week.employee_id) }
    invariant every day in team.planned { access.may_see(db, lead, day.employee_id) }
    invariant if db.is_valid() {
      every member in team.members { member.is_as_saved(db, today_in(zone, now)) }
    }

    timesheet = employee.timesheet(db, today_in(zone, now))
    accepted = standing.accepted(timesheet)
    team.members.push(team_member(employee, timesheet, accepted))
    team.waiting.append(waiting_weeks(employee, timesheet))
    team.planned.append(planned_days(employee, accepted.plans, timesheet.today))
  }

  team.members.sort_by(member => member.deadline)
  team.waiting.sort_by(it => (it.week.monday, it.name[..]))
  team.planned.sort_by(it => (it.plan.date, it.name[..]))
  team
}

fn planned_days(employee: Employee, plans: [Plan], today: Date) -> List<PlannedDay> {
  claim every day in result { day.employee_id == employee.id }

  soon = plans.filter(plan => time.days_between(today, plan.date) < days_of_plans)
  soon.map(plan => PlannedDay { employee_id: employee.id, name: employee.name, plan })
}

fn waiting_weeks(employee: Employee, timesheet: Timesheet) -> List<WaitingWeek> {
  claim every week in result { week.employee_id == employee.id }

  handed_in = timesheet.weeks_so_far().filter(week => week.status is :handed_in)
  handed_in.map(week => WaitingWeek {
    employee_id: employee.id,
    name: employee.name,
    week: WeekSummary(week),
    in_the_way: timesheet.week_in_the_way(week.monday),
  })
}

fn team_member(employee: Employee, timesheet: Timesheet, accepted: Standing) -> TeamMember {
  claim result.id == employee.id
  claim if accepted.is_from(timesheet, :accepted) { result.is_from(timesheet) }

  TeamMember {
    id: employee.id,
    name: employee.name,
    lead_id: employee.agreement.terms.lead_id,
    balance: accepted.ledger.balance,
    last_crossing: accepted.ledger.last_crossing,
    deadline: accepted.ledger.deadline,
    outlook: accepted.outlook,
    weeks_behind: owed.weeks_behind(timesheet.weeks_so_far(), timesheet.today),
  }
}
