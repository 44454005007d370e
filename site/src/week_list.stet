// All of an employee's weeks so far, newest first.
import fields
import time { Date }
import extra/data_table
import extra/data_table { Query }
import ../../share/dates { sunday_of }
import ../../share/hours { clock, signed }
import ../../share/week_status { WeekStatus }
import ../../src/balances { Overview, WeekSummary }
import ./labels { Signed, StatusBadge, week_span }

// Only an accepted week has a `balance`.
data WeekRow {
  monday: Date,
  status: WeekStatus,
  worked: Int?,
  due: Int,
  difference: Int,
  balance: Int?,
}

WeekRow is fields.Fields

fn week_rows(overview: Overview) -> List<WeekRow> {
  var rows = List<WeekRow>()
  for week in reverse overview.weeks {
    WeekSummary { monday, status, worked, due, difference } = week
    balance = if status is :accepted {
      some(overview.accepted.ledger.balance_on(sunday_of(monday)))
    } else {
      none
    }

    rows.push(WeekRow { monday, status, worked, due, difference, balance })
  }

  rows
}

const weeks_per_page = 10

pub view WeekList(overview: Overview) {
  var query = Query { page_size: weeks_per_page }
  live opening = overview.terms.opening_balance.minutes
  live columns = [
    data_table.column("monday", "Week"),
    data_table.column("status", "Status", cell_class: "card-top"),
    data_table.column("worked", "Worked", cell_class: "wide-only"),
    data_table.column("due", "Due", cell_class: "wide-only"),
    data_table.column("difference", "Difference"),
    data_table.column("balance", "Balance"),
  ]
  live table = data_table.table(
    week_rows(overview),
    row => "{row.monday}",
    @columns,
    @query,
    on.query: @query = value,
  )

  <section class="weeks">
    <hgroup>
      <h2>"Weeks"</h2>
      if @opening != 0 { <p>"The balance opened at {signed(@opening)}."</p> }
    </hgroup>
    <data_table.Table table={@table} label="Weeks" empty="The first week hasn't begun yet.">
      view cell(row, field) {
        match field {
          "monday" => <a class="row-link" href="/weeks/{overview.employee_id}/{row.monday}">
            {week_span(row.monday)}
            if sunday_of(row.monday).year != overview.today.year {
              ", {sunday_of(row.monday).year}"
            }
          </a>
          "status" => <StatusBadge status={row.status}/>
          "worked" => if row.worked is some(minutes) { "{clock(minutes)}" } else { "–" }
          "due" => "{clock(row.due)}"
          "difference" => if row.worked is none { "–" } else { <Signed minutes={row.difference}/> }
          else => if row.balance is some(minutes) {
            <Signed minutes={minutes}/>
          } else {
            <span class="muted">"Not counted"</span>
          }
        }
      }
    </data_table.Table>
    if overview.weeks.size > weeks_per_page { <data_table.Footer table={@table}/> }
  </section>
}
