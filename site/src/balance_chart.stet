// Draws the balance over time. The lines are an SVG that stretches to fit, and the words and dots
// are laid over it, so that they keep their size on a phone.
import locale
import time { Date }
import ../../share/dates { days_after, weeks_after }
import ../../share/hours { signed }
import ../../src/standing { Standing }
import ./chart_layout { Chart }
import ./labels { short_date }
import ./way_back { days_to_show }

const recent_weeks = 13

pub view BalanceChart(standing: Standing, first_week: Date, today: Date) {
  var shows_all = false
  live ledger = standing.ledger
  live beginning = days_after(first_week, -1)
  live recent_start =
    min(weeks_after(today, -recent_weeks), weeks_after(@ledger.last_crossing else first_week, -1))
  live start = if @shows_all { @beginning } else { max(@beginning, @recent_start) }
  live chart = Chart(@ledger, days_to_show(standing), @start, today)

  <figure class="card">
    <figcaption class="row">
      <span class="key past">"Balance at the end of each day"</span>
      if not @chart.suggested.is_empty() { <span class="key dashed">"Suggested"</span> }
      <span class="key crossing">"Crossing"</span>
      if @recent_start > @beginning {
        <div class="segmented end" role="group" aria-label="Period">
          <button class="small" aria-pressed={not @shows_all} on.click={@shows_all = false}>
            "Recent"
          </button>
          <button class="small" aria-pressed={@shows_all} on.click={@shows_all = true}>
            "All"
          </button>
        </div>
      }
    </figcaption>
    <div
      class="plot"
      role="img"
      aria-label="The balance since {locale.date(@start)}, which ends at {signed(@ledger.balance)}"
    >
      <Axes chart={@chart}/>
      <Lines chart={@chart}/>
      if today > @start {
        <div class="marker today" style.left="{@chart.percent_across(today)}%">
          <span>"Today"</span>
        </div>
      }
      <div
        class="marker deadline"
        class.early={@chart.percent_across(@ledger.deadline) < 40.0}
        style.left="{@chart.percent_across(@ledger.deadline)}%"
      >
        <span>"Deadline {short_date(@ledger.deadline)}"</span>
      </div>
      <Days chart={@chart} last_crossing={@ledger.last_crossing}/>
    </div>
  </figure>
}

view Axes(chart: Chart) {
  for level in chart.levels key level {
    <div class="level" class.zero={level == 0} style.top="{chart.percent_down(level)}%">
      <span>{signed(level)}</span>
    </div>
  }
  for date in chart.labeled_dates() key "{date}" {
    <span class="date" style.left="{chart.percent_across(date)}%">{short_date(date)}</span>
  }
}

// The past is drawn twice, once in each side's color, and each drawing is cut off at zero.
view Lines(chart: Chart) {
  live zero_at = chart.percent_down(0)

  <Past
    chart={chart}
    class="above"
    viewBox="0 {-chart.top()} {chart.days()} {chart.top()}"
    style.height="{@zero_at}%"
  />
  <Past
    chart={chart}
    class="below"
    viewBox="0 0 {chart.days()} {chart.height() - chart.top()}"
    style.height="{100.0 - @zero_at}%"
  />
  <svg
    class="suggestion"
    viewBox="0 {-chart.top()} {chart.days()} {chart.height()}"
    preserveAspectRatio="none"
  >
    <polyline points={chart.svg_points(chart.suggested)}/>
  </svg>
}

view Past(chart: Chart, ...svg) {
  <svg preserveAspectRatio="none" ...>
    <polygon points={chart.svg_points(chart.area())}/>
    <polyline points={chart.svg_points(chart.past)}/>
  </svg>
}

view Days(chart: Chart, last_crossing: Date?) {
  for point in chart.crossings key "{point.date}" {
    <span
      class="dot"
      class.latest={point.date == last_crossing}
      style.left="{chart.percent_across(point.date)}%"
      style.top="{chart.percent_down(point.balance)}%"
    ></span>
  }
  for point in chart.past key "{point.date}" {
    <span
      class="day"
      style.left="{chart.percent_across(point.date)}%"
      style.width="{100.0 / F64(chart.days())}%"
      data-tip="{locale.date(point.date)}: {signed(point.balance)}"
    ></span>
  }
}
