// A week's seven days, with what each does to the balance.
import fields
import icons { Icon }
import time { Date }
import extra/data_table
import ../../share/balance { Movement, day_ends }
import ../../share/dates { weekday_name }
import ../../share/hours { clock }
import ../../share/week { Day, Entries, days_of }
import ../../src/weeks { ShownWeek }
import ./labels { Signed, short_date }

data DayRow { index: Int, date: Date, due: Int, difference: Int?, balance: Int, is_crossing: Bool }

DayRow is fields.Fields

fn day_rows(days: [Day], balance_before: Int) -> List<DayRow> {
  ends = day_ends(balance_before, days.map(day => Movement {
    date: day.date,
    minutes: day.difference(),
  }))

  List.filled_by(days.size, index => DayRow {
    index,
    date: days[index].date,
    due: days[index].due,
    difference: if days[index].worked is none { none } else { days[index].difference() },
    balance: ends[index].balance,
    is_crossing: ends[index].is_crossing,
  })
}

// `worked` and `time_off` draw those parts of a day, given its place in the week.
pub view DayTable(week: ShownWeek, entries: Entries, worked: view(Int), time_off: view(Int)) {
  live days = days_of(week.version.monday, entries, week.version.schedule)
  live columns = [
    data_table.column("date", "Day", sortable: false),
    data_table.column("worked", "Worked", has_data: false),
    data_table.column("time_off", "Time off", has_data: false),
    data_table.column("due", "Due", sortable: false),
    data_table.column("difference", "Difference", sortable: false),
    data_table.column("balance", "Balance", sortable: false),
  ]
  live table = data_table.table(day_rows(@days, week.balance_before), row => "{row.date}", @columns)

  <Totals week={week} days={@days}/>
  <data_table.Table table={@table} label="Days" class="days" cards={false}>
    view cell(row, field) {
      match field {
        "date" => <DayName date={row.date} is_today={row.date == week.today}/>
        "worked" => worked(row.index)
        "time_off" => time_off(row.index)
        "due" => "{clock(row.due)}"
        "difference" => if row.difference is some(minutes) { <Signed minutes={minutes}/> }
        else => if row.difference is not none { <DayBalance row={row}/> }
      }
    }
  </data_table.Table>
  if week.unaccepted_before > 0 {
    <small class="muted">
      "These balances leave out {week.unaccepted_before.with_noun("earlier week that isn't", "earlier weeks that aren't")} accepted."
    </small>
  }
}

view Totals(week: ShownWeek, days: [Day]) {
  live difference = days.sum(day => day.difference())

  <dl class="stats">
    <div><dt>"Worked"</dt><dd>{clock(days.sum(day => day.worked else 0))}</dd></div>
    <div><dt>"Due"</dt><dd>{clock(days.sum(day => day.due))}</dd></div>
    <div>
      <dt>
        if days.any(day => day.is_open()) { "Difference so far" } else { "Difference" }
      </dt>
      <dd><Signed minutes={@difference}/></dd>
    </div>
    <div>
      <dt>
        if week.status is :accepted { "Balance afterward" } else { "Balance if accepted" }
      </dt>
      <dd><Signed minutes={week.balance_before + @difference}/></dd>
    </div>
  </dl>
}

view DayName(date: Date, is_today: Bool) {
  <span class="day-name" aria-current={if is_today { "date" }}>
    <b>{weekday_name(date)}</b>" "<small class="muted">{short_date(date)}</small>
  </span>
}

view DayBalance(row: DayRow) {
  <span class="day-balance">
    if row.is_crossing {
      <span
        class="crossing"
        role="img"
        aria-label="Reaches zero on {weekday_name(row.date)}"
        data-tip="Touches or crosses zero"
      >
        <Icon name={icons.circle_dot}/>
      </span>
    }
    <Signed minutes={row.balance}/>
  </span>
}
