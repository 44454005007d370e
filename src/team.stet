// What a lead has to look after: their people's balances, the weeks that are waiting, and whoever
// has no agreement yet.
import time { Date }
import server/backend { Now, ServerZone, Staff, User }
import ./access
import ./access { Employee }
import ./account
import ./balances { WeekSummary }
import ./standing
import ./standing { Outlook }
import ./state { State }
import ./timesheet { Timesheet }
import ./today { today_in }

pub data TeamMember {
  key id: Text,
  name: Text,
  lead_id: Text,
  balance: Int,
  last_crossing: Date?,
  deadline: Date,
  outlook: Outlook,
  weeks_behind: Int,  // Weeks that are over, and have yet to be handed in.
}

pub data WaitingWeek { employee_id: Text, name: Text, week: WeekSummary }

pub data Team {
  members: List<TeamMember> = [],
  waiting: List<WaitingWeek> = [],
  newcomer_ids: List<Text>,
}

export query show(staff: Staff, db: State, now: Now, zone: ServerZone) -> Team {
  lead = User.of_staff(staff)
  var team = Team { newcomer_ids: access.newcomer_ids(db, lead) }
  for employee in access.team(db, lead) {
    timesheet = employee.timesheet(db, today_in(zone, now))
    team.members.push(team_member(employee, timesheet))
    for week in timesheet.weeks_so_far() {
      if week.status is :handed_in {
        team.waiting.push(WaitingWeek {
          employee_id: employee.id,
          name: employee.name,
          week: WeekSummary(week),
        })
      }
    }
  }

  team.members.sort_by(member => member.deadline)
  team.waiting.sort_by(it => (it.week.monday, it.name[..]))
  team
}

fn team_member(employee: Employee, timesheet: Timesheet) -> TeamMember {
  accepted = standing.accepted(timesheet)
  this_week = timesheet.today.monday()
  TeamMember {
    id: employee.id,
    name: employee.name,
    lead_id: employee.agreement.terms.lead_id,
    balance: accepted.ledger.balance,
    last_crossing: accepted.ledger.last_crossing,
    deadline: accepted.ledger.deadline,
    outlook: accepted.outlook,
    weeks_behind: timesheet.weeks_so_far()
      .count(week => week.monday < this_week and week.status is :draft | :returned),
  }
}
