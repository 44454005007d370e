// Works out what the balance's chart draws. Its x is in days, and its y in minutes.
import time { Date }
import ../../share/balance { Ledger }
import ../../share/dates { days_after }
import ../../src/suggestion { SuggestedDay }

// A balance at the end of a day.
pub data Point { date: Date, balance: Int }

pub data Chart {
  start: Date,
  end: Date,
  past: List<Point>,
  suggested: List<Point>,
  crossings: List<Point>,
  levels: List<Int>,  // The balances that get a line, from the top down. Zero is one of them.
}

pub fn Chart.new(ledger: Ledger, suggestion: [SuggestedDay], start: Date, today: Date) -> Chart {
  var past: List<Point> = [Point { date: start, balance: ledger.balance_on(start) }]
  shown_days = ledger.days.filter(day => day.date > start)
  for day in shown_days { move_to(edit past, day.date, day.balance) }

  suggested = suggested_line(past[past.size - 1], suggestion)
  latest = max(max(today, ledger.deadline), suggested.last()?.date else today)
  Chart {
    start,
    end: days_after(latest, 1 + time.days_between(start, latest) / 30),
    crossings: shown_days
      .filter(day => day.is_crossing)
      .map(day => Point { date: day.date, balance: day.balance }),
    levels: levels_around((past + suggested).map(point => point.balance)),
    past,
    suggested,
  }
}

fn suggested_line(from: Point, suggestion: [SuggestedDay]) -> List<Point> {
  if suggestion.is_empty() { return [] }
  var line: List<Point> = [from], balance = from.balance
  for day in suggestion {
    balance += day.change
    move_to(edit line, day.date, balance)
  }

  line
}

// The line stays level through days that don't count, since a slope would suggest that they did.
fn move_to(edit line: List<Point>, date: Date, balance: Int) {
  (last, eve) = (line[line.size - 1], days_after(date, -1))
  if last.date < eve { line.push(Point { date: eve, balance: last.balance }) }
  line.push(Point { date, balance })
}

const most_steps = 5
const round_steps: [Int] = [30, 60, 120, 300, 600, 1200, 3000, 6000]

fn levels_around(balances: [Int]) -> List<Int> {
  // Counting a minute on each side leaves room both above and below zero.
  (low, high) = (min(balances.min() else 0, -1), max(balances.max() else 0, 1))
  least_step = (high - low).ceil_div(most_steps)
  step = round_steps.first_where(it => it >= least_step) else (least_step.ceil_div(6000) * 6000)
  top = high.ceil_div(step)
  List.filled_by(top - low.floor_div(step) + 1, i => (top - i) * step)
}

pub fn Chart.days(self) -> Int { time.days_between(@start, @end) }
pub fn Chart.top(self) -> Int { @levels[0] }
pub fn Chart.height(self) -> Int { @top() - @levels[@levels.size - 1] }

pub fn Chart.percent_across(self, date: Date) -> F64 {
  percent(time.days_between(@start, date), @days())
}

pub fn Chart.percent_down(self, balance: Int) -> F64 { percent(@top() - balance, @height()) }

fn percent(part: Int, whole: Int) -> F64 { (F64(part) * 10_000.0 / F64(whole)).round() / 100.0 }

// Up to five Mondays, evenly spaced, to write under the chart.
pub fn Chart.labeled_dates(self) -> List<Date> {
  mondays = @start.through(@end).filter(date => date.weekday() == 1)
  gap = mondays.size.ceil_div(5)
  List.filled_by(mondays.size.ceil_div(gap), i => mondays[i * gap])
}

pub fn Chart.svg_points(self, line: [Point]) -> Text {
  line.map(point => "{time.days_between(@start, point.date)},{-point.balance}").join(" ")
}

// The outline of what lies between the past line and zero.
pub fn Chart.area(self) -> List<Point> {
  var outline = copy @past
  outline.push(Point { date: @past[@past.size - 1].date, balance: 0 })
  outline.push(Point { date: @start, balance: 0 })
  outline
}
