// The parts of a table of a week's seven days, with what each does to the balance.
import fields
import icons { Icon }
import time { Date }
import extra/data_table
import ../../share/balance { Movement, day_ends }
import ../../share/dates { weekday_name }
import ../../share/hours { clock }
import ../../share/week { Day, Entries, days_of }
import ../../src/weeks { ShownWeek }
import ./labels { Signed, short_date }

pub data DayRow {
  index: Int,
  date: Date,
  is_today: Bool,
  due: Int,
  difference: Int?,
  balance: Int,
  is_crossing: Bool,
}

pub DayRow is fields.Fields

pub fn day_rows(week: ShownWeek, entries: Entries) -> List<DayRow> {
  days = days_of(week.version.monday, entries, week.version.schedule)
  movements = days.map(day => Movement { date: day.date, minutes: day.difference() })
  ends = day_ends(week.balance_before, movements)
  List.filled_by(days.size, index => DayRow {
    index,
    date: days[index].date,
    is_today: days[index].date == week.today,
    due: days[index].due,
    difference: if days[index].worked is none { none } else { days[index].difference() },
    balance: ends[index].balance,
    is_crossing: ends[index].is_crossing,
  })
}

pub fn day_columns(with_plans: Bool = false) -> List<data_table.Column> {
  var columns: List<data_table.Column> = [
    data_table.column("date", "Day", sortable: false),
    data_table.column("worked", "Worked", has_data: false),
    data_table.column("time_off", "Time off", has_data: false),
    data_table.column("due", "Due", sortable: false),
    data_table.column("difference", "Difference", sortable: false),
    data_table.column("balance", "Balance", sortable: false),
  ]

  if with_plans {
    columns.insert(2, data_table.column("planned", "Planned", has_data: false))
  }

  columns
}

// Draws the cells that look the same whether or not the week can be edited.
pub view DayCell(row: DayRow, field: Str) {
  match field {
    "date" => <DayName date={row.date} is_today={row.is_today}/>
    "due" => "{clock(row.due)}"
    "difference" => if row.difference is some(minutes) { <Signed minutes={minutes}/> }
    else => if row.difference is not none { <DayBalance row={row}/> }
  }
}

pub view Totals(week: ShownWeek, entries: Entries) {
  live days = days_of(week.version.monday, entries, week.version.schedule)
  live difference = @days.sum(day => day.difference())

  <dl class="stats">
    <div><dt>"Worked"</dt><dd>{clock(@days.sum(day => day.worked else 0))}</dd></div>
    <div><dt>"Due"</dt><dd>{clock(@days.sum(day => day.due))}</dd></div>
    <div>
      <dt>
        if @days.any(day => day.is_open()) { "Difference so far" } else { "Difference" }
      </dt>
      <dd><Signed minutes={@difference}/></dd>
    </div>
    <div>
      <dt>
        if week.status is :accepted { "Balance afterward" } else { "Balance if accepted" }
      </dt>
      <dd><Signed minutes={week.balance_before + @difference}/></dd>
      if week.unaccepted_before > 0 {
        <dd>
          "Without {week.unaccepted_before.with_noun("earlier week", "earlier weeks")} not accepted yet"
        </dd>
      }
    </div>
  </dl>
}

view DayName(date: Date, is_today: Bool) {
  <span class="day-name" aria-current={if is_today { "date" }}>
    <b>{weekday_name(date)}</b>" "<small class="muted">{short_date(date)}</small>
  </span>
}

view DayBalance(row: DayRow) {
  <span class="day-balance">
    if row.is_crossing {
      <span class="crossing" role="img" aria-label="Reaches zero on {weekday_name(row.date)}">
        <Icon name={icons.circle_dot}/>
      </span>
    }
    <Signed minutes={row.balance}/>
  </span>
}

// A phone shows no balances, and so no marks.
pub view CrossingKey(rows: [DayRow]) {
  if rows.any(row => row.is_crossing and row.difference is not none) {
    <p class="muted wide-only">
      <small class="day-balance"><Icon name={icons.circle_dot}/>"Touches or crosses zero"</small>
    </p>
  }
}
