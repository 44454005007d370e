// The suggested length of each remaining workday, laid out as a calendar.
import fields
import locale
import time { Date }
import extra/data_table
import ../../share/balance { DayEnd, Movement, day_ends }
import ../../share/dates { weekday_name, weekday_names }
import ../../share/hours { clock, signed }
import ../../src/standing { Standing }
import ../../src/suggestion { SuggestedDay }
import ./labels { Signed, short_date }
import ./plan_table { PlanRow, PlanTable }

// `left_out` is the entered minutes that the standing doesn't count.
pub view WayBack(employee_id: Text, standing: Standing, left_out: Int) {
  live days = days_to_show(standing)
  live later = standing.plans.filter(plan => not @days.any(day => day.date == plan.date))

  <section class="way-back">
    <h2>"The way back to zero"</h2>
    if left_out != 0 {
      <p class="alert warning">
        "This doesn't allow for the {signed(left_out)} that's already entered, so go by the preview instead."
      </p>
    }
    if first_crossing(standing.ledger.balance, @days) is some(first) {
      verb = if first.balance == 0 { "reaches" } else { "crosses" }
      <p class="advice">{advice(@days)}</p>
      <p class="muted">
        "That adds up to {signed(@days.sum(day => day.change))}, and {verb} zero on {locale.date(first.date)}"
        if first.date > standing.ledger.deadline { ", which is after the deadline." } else { "." }
      </p>
      <Calendar days={@days}/>
    } else if standing.suggestion is not none {
      <p class="advice">"There's nothing to clear."</p>
    } else {
      <p class="advice">
        "The coming year has too few workdays to clear this balance"
        if standing.plans.is_empty() { "." } else { " and keep the plans." }
      </p>
    }
    if not @later.is_empty() {
      heading = if standing.suggestion is none { "Plans" } else { "Later plans" }
      <div class="later-plans">
        <h3>{heading}</h3>
        <PlanTable rows={@later.map(plan => PlanRow(employee_id, plan))} label={heading}/>
      </div>
    }
  </section>
}

// A balance of zero only needs a suggestion if some plan counts.
pub fn days_to_show(standing: Standing) -> List<SuggestedDay> {
  if standing.ledger.balance == 0 and standing.plans.is_empty() { return [] }
  standing.suggestion else []
}

fn first_crossing(balance: Int, days: [SuggestedDay]) -> DayEnd? {
  movements = days.map(day => Movement { date: day.date, minutes: day.change })
  day_ends(balance, movements).first_where(day => day.is_crossing)
}

fn advice(days: [SuggestedDay]) -> Text {
  (planned, others) = (days.filter(day => day.is_planned), days.filter(day => not day.is_planned))
  if planned.is_empty() { return what_to_work(others, "next") }

  subject: Text = if planned.size == 1 { "day comes" } else { "days come" }
  total = "The planned {subject} to {signed(planned.sum(day => day.change))}."
  if others.is_empty() { total } else { "{total} {what_to_work(others, "other")}" }
}

fn what_to_work(days: [SuggestedDay], adjective: Str) -> Text {
  sizes = days.map(day => day.change.abs()).filter(size => size > 0)
  which: Text = if days.size == 1 {
    "the {adjective} workday"
  } else if 0 < sizes.size < days.size {
    "{sizes.size} of the {adjective} {days.size} workdays"
  } else {
    "each of the {adjective} {days.size} workdays"
  }

  (least, most) = (sizes.min() else 0, sizes.max() else 0)
  if most == 0 { return "Work what's due on {which}." }

  range: Text = if least == most { "" } else { "{least} to " }
  direction = if days.any(day => day.change < 0) { "less" } else { "more" }
  "Work {range}{most.with_noun("minute", "minutes")} {direction} on {which}."
}

data SuggestedWeek { monday: Date, change: Int }

SuggestedWeek is fields.Fields

fn suggested_weeks(days: [SuggestedDay]) -> List<SuggestedWeek> {
  var changes = Map<Date, Int>()
  for day in days { changes.get_or_insert(day.date.monday(), 0) += day.change }
  changes.map((monday, change) => SuggestedWeek { monday, change })
}

// There's a column for each weekday that the suggestion uses.
fn columns_for(days: [SuggestedDay]) -> List<data_table.Column> {
  var columns = List<data_table.Column>()
  for name in weekday_names {
    if days.any(day => weekday_name(day.date) == name) {
      columns.push(data_table.column(name, name.first_bytes(3), has_data: false))
    }
  }

  columns.push(data_table.column("change", "Week", sortable: false))
  columns
}

view Calendar(days: [SuggestedDay]) {
  live columns = columns_for(days)
  live table = data_table.table(suggested_weeks(days), week => "{week.monday}", @columns)

  <data_table.Table table={@table} label="Suggested days" class="calendar" cards={false}>
    view cell(week, field) {
      if field == "change" {
        <Signed minutes={week.change}/>
      } else if days.first_where(
        it => it.date.monday() == week.monday and weekday_name(it.date) == field
      ) is some(day) {
        <span class="suggested-day">
          <small class="muted">{short_date(day.date)}</small>" "
          <b>{clock(day.due + day.change)}</b>" "
          <Signed minutes={day.change}/>
          if day.is_planned { " "<small class="plan">"Planned"</small> }
        </span>
      }
    }
  </data_table.Table>
  if @table.page_count > 1 { <data_table.Footer table={@table}/> }
}
