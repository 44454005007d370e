// The suggested length of each remaining workday, laid out as a calendar.
import fields
import locale
import time { Date }
import extra/data_table
import ../../share/dates { weekday_name, weekday_names }
import ../../share/hours { clock, signed }
import ../../src/suggestion { SuggestedDay }
import ../../src/standing { Standing }
import ./labels { Signed, short_date }

// `left_out` is the entered minutes that the standing doesn't count.
pub view WayBack(standing: Standing, left_out: Int) {
  <section class="way-back">
    <h2>"The way back to zero"</h2>
    if left_out != 0 {
      <p class="alert warning">
        "This doesn't allow for the {signed(left_out)} that's already entered, so go by the preview instead."
      </p>
    }
    if standing.ledger.balance == 0 {
      <p class="advice">"There's nothing to clear."</p>
    } else if standing.suggestion is some(days)
        and days.last_where(day => day.change != 0) is some(last) {
      <p class="advice">{advice(days)}</p>
      <p class="muted">
        "That adds up to {signed(days.sum(day => day.change))}, and reaches zero on {locale.date(last.date)}"
        if last.date > standing.ledger.deadline { ", which is after the deadline." } else { "." }
      </p>
      <Calendar days={days}/>
    } else {
      <p class="advice">"The coming year has too few workdays to clear this balance."</p>
    }
  </section>
}

fn advice(days: [SuggestedDay]) -> Text {
  sizes = days.map(day => day.change.abs())
  (least, most) = (sizes.min() else 0, sizes.max() else 0)
  range: Text = if least == most { "" } else if least == 0 { "up to " } else { "{least} to " }
  direction = if days.any(day => day.change < 0) { "less" } else { "more" }
  which: Text = if days.size == 1 {
    "the next workday"
  } else {
    "each of the next {days.size} workdays"
  }

  "Work {range}{most.with_noun("minute", "minutes")} {direction} on {which}."
}

data SuggestedWeek { monday: Date, change: Int }

SuggestedWeek is fields.Fields

fn suggested_weeks(days: [SuggestedDay]) -> List<SuggestedWeek> {
  var changes = Map<Date, Int>()
  for day in days { changes.get_or_insert(day.date.monday(), 0) += day.change }
  changes.map((monday, change) => SuggestedWeek { monday, change })
}

// There's a column for each weekday that the suggestion uses.
fn columns_for(days: [SuggestedDay]) -> List<data_table.Column> {
  var columns = List<data_table.Column>()
  for name in weekday_names {
    if days.any(day => weekday_name(day.date) == name) {
      columns.push(data_table.column(name, name.first_bytes(3), has_data: false))
    }
  }

  columns.push(data_table.column("change", "Week", sortable: false))
  columns
}

view Calendar(days: [SuggestedDay]) {
  live columns = columns_for(days)
  live table = data_table.table(suggested_weeks(days), week => "{week.monday}", @columns)

  <data_table.Table table={@table} label="Suggested days" cards={false}>
    view cell(week, field) {
      if field == "change" {
        <Signed minutes={week.change}/>
      } else if days.first_where(
        it => it.date.monday() == week.monday and weekday_name(it.date) == field
      ) is some(day) {
        <span class="suggested-day">
          <small class="muted">{short_date(day.date)}</small>" "
          <b>{clock(day.due + day.change)}</b>" "
          <Signed minutes={day.change}/>
        </span>
      }
    }
  </data_table.Table>
  if @table.page_count > 1 { <data_table.Footer table={@table}/> }
}
