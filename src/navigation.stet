// What the frame around every screen offers this user.
import time { Date }
import server/backend { Now, ServerZone, User }
import ./access
import ./account
import ./roles { Role }
import ./state { State }
import ./today { today_in }

pub data Navigation {
  user_id: Text,
  name: Text,
  current_week: Date?,  // It's none if they have no agreement.
  is_lead: Bool,
  weeks_waiting: Int,
}

export query show(user: User, db: State, now: Now, zone: ServerZone) -> Navigation {
  this_week = today_in(zone, now).monday()
  Navigation {
    user_id: user.id,
    name: account.name_of(db, user.id),
    current_week: access.myself(db, user).map(it => max(this_week, it.agreement.terms.first_week)),
    is_lead: user.role >= Role.lead.rank(),
    weeks_waiting: access.team(db, user).sum(employee => employee.weeks_waiting(db).size),
  }
}
