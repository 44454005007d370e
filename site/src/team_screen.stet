// A lead's first screen: the weeks that are waiting, everyone's balance and plans, and who is new.
import avatar { Avatar }
import fields
import icons { Icon }
import locale
import time { Date }
import extra/data_table
import ../../share/hours { clock }
import ../../src/people { Person }
import ../../src/standing { Outlook }
import ../../src/team { PlannedDay, TeamMember, WaitingWeek }
import ./labels { OutlookBadge, Signed, WeekInTheWay, week_span }
import ./layout { Shell }
import ./plan_table { PlanRow, PlanTable }

view TeamScreen() at "/team" in Shell {
  live shown = await Server.team.show()
  live everyone = await Server.people.list()
  live newcomers = @everyone.filter(it => @shown.newcomer_ids.has(it.id) and not it.is_disabled)

  <title>"Team"</title>
  <header>
    <hgroup><h1>"Team"</h1><p>"Only the weeks that you accept move a balance."</p></hgroup>
  </header>
  <section>
    <h2>"Weeks to review"</h2>
    if @shown.waiting.is_empty() {
      <p class="row muted"><Icon name={icons.check_check}/>"Nothing is waiting for you."</p>
    } else {
      <ul class="list waiting">
        for it in @shown.waiting key "{it.employee_id} {it.week.monday}" {
          <WaitingRow waiting={it}/>
        }
      </ul>
    }
  </section>
  <Balances rows={@shown.members.map(member => BalanceRow(member, @everyone))}/>
  <PlannedDays days={@shown.planned}/>
  if not @newcomers.is_empty() {
    <section>
      <h2>"No agreement yet"</h2>
      <ul class="list newcomers">
        for person in @newcomers { <NewcomerRow person={person}/> }
      </ul>
    </section>
  }
}

view WaitingRow(waiting: WaitingWeek) {
  live week = waiting.week

  <li>
    <Avatar name={waiting.name}/>
    <div>
      <b>{waiting.name}</b>
      <small>
        "{week_span(@week.monday)} · {clock(@week.worked else 0)} of {clock(@week.due)}"
      </small>
      if waiting.in_the_way is some(monday) {
        <small><WeekInTheWay employee_id={waiting.employee_id} monday={monday}/></small>
      }
    </div>
    <Signed minutes={@week.difference}/>
    <a
      class="button"
      href="/weeks/{waiting.employee_id}/{@week.monday}"
      aria-label="Review {waiting.name}, {week_span(@week.monday)}"
    >
      "Review"
    </a>
  </li>
}

view PlannedDays(days: [PlannedDay]) {
  <section class="planned-days">
    <h2>"Planned days"</h2>
    if days.is_empty() {
      <p class="muted">"Nobody has planned a day in the next four weeks."</p>
    } else {
      <PlanTable
        rows={days.map(it => PlanRow(it.employee_id, it.plan, name: it.name))}
        label="Planned days"
        with_names={true}
      />
    }
  </section>
}

view NewcomerRow(person: Person) {
  <li>
    <Avatar name={person.name}/>
    <div><b>{person.name}</b><small>{person.email}</small></div>
    <a
      class="button"
      href="/team/{person.id}/agreement"
      aria-label="Set up hours for {person.name}"
    >
      "Set up hours"
    </a>
  </li>
}

// `outlook` is none for someone who has left, which sorts them last.
data BalanceRow {
  id: Text,
  name: Text,
  outlook: Outlook?,
  balance: Int,
  last_crossing: Date?,
  deadline: Date,
  weeks_behind: Int,
  lead: Text,
}

BalanceRow is fields.Fields

fn BalanceRow.new(member: TeamMember, everyone: [Person]) -> BalanceRow {
  TeamMember { id, name, lead_id, balance, last_crossing, deadline, outlook, weeks_behind } = member
  has_left = everyone.any(it => it.id == id and it.is_disabled)
  lead = everyone.first_where(it => it.id == lead_id and it.can_lead)?.name else "Needs a lead"
  BalanceRow {
    id,
    name,
    outlook: if has_left { none } else { outlook },
    balance,
    last_crossing,
    deadline,
    weeks_behind,
    lead,
  }
}

view Balances(rows: List<BalanceRow>) {
  live columns = [
    data_table.column("name", "Name"),
    data_table.column("outlook", "Outlook", cell_class: "card-top", searchable: false),
    data_table.column("balance", "Balance", searchable: false),
    data_table.column("last_crossing", "Last crossing"),
    data_table.column("deadline", "Deadline"),
    data_table.column("weeks_behind", "Not handed in", searchable: false),
    data_table.column("lead", "Lead", cell_class: "wide-only"),
  ]
  live largest = rows.map(row => row.balance.abs()).max() else 0
  live table = data_table.table(rows, row => row.id, @columns, default_sort: "outlook")

  <section class="balances">
    <header><h2>"Balances"</h2><data_table.Search table={@table}/></header>
    <data_table.Table
      table={@table}
      label="Balances"
      empty="Nobody is on your team yet. Invite someone under People, and set up their hours here."
    >
      view cell(row, field) {
        match field {
          "name" => <a class="row-link" href="/team/{row.id}">{row.name}</a>
          "outlook" => if row.outlook is some(outlook) {
            <OutlookBadge outlook={outlook}/>
          } else {
            <span class="muted">"Has left"</span>
          }
          "balance" => <BalanceBar minutes={row.balance} largest={@largest}/>
          "last_crossing" => if row.last_crossing is some(date) {
            {locale.date(date)}
          } else {
            "None yet"
          }
          "deadline" => "{locale.date(row.deadline)}"
          "weeks_behind" => if row.weeks_behind == 0 {
            "–"
          } else {
            {row.weeks_behind.with_noun("week", "weeks")}
          }
          else => "{@table.cell_text(row, field)}"
        }
      }
    </data_table.Table>
    if @table.page_count > 1 { <data_table.Footer table={@table}/> }
  </section>
}

// A bar to the left or the right of zero, on a scale that the whole team shares.
view BalanceBar(minutes: Int, largest: Int) {
  live width = (minutes.abs() * 50).ceil_div(max(largest, 1))

  <span class="balance-bar">
    <span class="track wide-only">
      <span
        class={if minutes < 0 { "shortfall" } else { "surplus" }}
        style.width="{@width}%"
      ></span>
    </span>
    <Signed minutes={minutes}/>
  </span>
}
