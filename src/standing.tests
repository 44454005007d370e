import ../share/dates { days_after }
import ../share/hours { clock }
import ../share/week { TimeOff }
import ./office { day, day_hours, full_time, schedule_of }
import ./sheet { Sheet, Status }
import ./timesheet { timesheet_on }

// With no crossing, the deadline is Sunday, March 14.
fn outlook_on(today: Str, hours: Str) -> Outlook {
  accepted(timesheet_on(today, [(:accepted, hours)])).outlook
}

test "the outlook worsens as the deadline nears, and is only overdue the day after" {
  expect outlook_on("2027-03-06", "9 8 8 8 8") is :on_track
  expect outlook_on(each("2027-03-07", "2027-03-12"), "9 8 8 8 8") is :due_soon
  expect outlook_on("2027-03-14", "9 8 8 8 8") is :out_of_reach
  expect outlook_on("2027-03-15", "9 8 8 8 8") is :overdue
}

test "a shortfall is out of reach once the days left can't be long enough" {
  expect outlook_on("2027-03-12", "6 8 8 8 8") is :due_soon
  expect outlook_on("2027-03-12", "5:59 8 8 8 8") is :out_of_reach
}

test "entered hours keep a balance within reach, unless they're too few or were returned" {
  for (status, hours, expected) in [
    (Status.draft, "8:01", Outlook.due_soon),
    (:draft, "8", :out_of_reach),
    (:handed_in, "11 0 8 8 8", :due_soon),
    (:returned, "11 0 8 8 8", :out_of_reach),
  ] {
    timesheet = timesheet_on("2027-03-12", [(:accepted, "5:59 8 8 8 8"), (status, hours)])
    expect accepted(timesheet).outlook == expected
  }
}

test "a balance at zero is overdue too, once no accepted week has shown that for too long" {
  expect outlook_on("2027-03-21", "8 8 8 8 8") is :at_zero
  expect outlook_on("2027-03-22", "8 8 8 8 8") is :overdue
}

type FewWeeks = Int where 1 <= it <= 3
type Contracted = Int where 1 <= it <= 12
type Opening = Int where -2400 <= it <= 2400

test "whoever starts within reach, and works what their form says, stays so and is in time" (
  opening: Opening,
  week_limit: FewWeeks,
  monday: Contracted,
  other_days: Contracted,
  hands_in: Bool,
) {
  var agreed = full_time("lea", week_limit: week_limit, opening: opening)
  agreed.schedule = schedule_of("{monday} " + "{other_days} ".repeat(4) + "0 0")
  timesheet = timesheet_on("2027-02-01", [], agreed: agreed)
  if accepted(timesheet).outlook is :out_of_reach { return }
  expect_in_time_as_suggested(timesheet, hands_in)
}

// Works each day up to the deadline as its form says. Their lead accepts nothing in the meantime.
fn expect_in_time_as_suggested(take timesheet: Timesheet, hands_in: Bool) {
  at_first = accepted(timesheet).ledger
  while timesheet.today <= at_first.deadline {
    work_as_suggested(edit timesheet, hands_in)
    outlook = accepted(timesheet).outlook
    expect if at_first.balance == 0 {
      outlook is :at_zero
    } else {
      outlook is :on_track | :due_soon
    }

    timesheet.today = days_after(timesheet.today, 1)
  }

  expect preview(timesheet).ledger.last_crossing is some(date) and date <= at_first.deadline
}

fn work_as_suggested(edit timesheet: Timesheet, hands_in: Bool) {
  (today, suggested) =
    (timesheet.today, preview(timesheet).suggestion else panic("it's within reach"))
  aim = suggested.first_where(it => it.date == today) else return
  edit week = timesheet.sheets.get_or_insert(today.monday(), Sheet {})
  week.entries.days[today.weekday() - 1].worked = day_hours(clock(aim.due + aim.change))
  if hands_in and today.weekday() == 5 { week.status = :handed_in }
}

// ## Plans

// Ann's first week begins on March 1, which is today.
fn march(opening_hours: Int, week_limit: FewWeeks, weeks: [Str]) -> Timesheet {
  agreed = full_time("lea", "2027-03-01", week_limit: week_limit, opening: opening_hours * 60)
  timesheet_on("2027-03-01", weeks.map(days => (Status.draft, days)), agreed: agreed)
}

// Writes each day's change in minutes, with a planned day's in brackets.
fn changes(timesheet: Timesheet) -> Text {
  days = accepted(timesheet).suggestion else return "none"
  days.map(it => if it.is_planned { "[{it.change}]" } else { "{it.change}" }).join(" ")
}

test "a planned day keeps its length, and the other days get what's left" {
  expect changes(march(8, 2, [])) == "-50 -50 -50 -50 -50 -50 -45 -45 -45 -45"
  expect changes(march(8, 2, ["_", "_ _ _ _ _@0"])) == "0 0 0 0 0 0 0 0 0 [-480]"
  expect changes(march(8, 2, ["_", "_ _ _ _ _@3"])) == "-20 -20 -20 -20 -20 -20 -20 -20 -20 [-300]"
  expect changes(march(8, 2, ["_", "_", "_ _ _ _ _@0"])) == changes(march(8, 2, []))
}

test "a surplus, or a balance of zero, can call for longer days" {
  expect changes(march(2, 2, ["_ _ _ _ _@0"])) == "40 40 40 40 [-480] 40 40 40 40 40"
  expect changes(march(0, 2, ["_ _ _ _ _@0"])) == "55 55 55 55 [-480] 55 55 50 50 50"
}

test "a suggestion stops short of plans that it can't make up in time, or else runs late" {
  expect changes(march(-5, 1, ["_ _ _ _@0 _@0"])) == "100 100 100"
  expect changes(march(-7, 1, ["_ _ _ _@0 _@0"]))
    == "110 110 110 [-480] [-480] 105 105 105 105 105 105 105 105 105 105"
  expect changes(march(3, 1, ["_@0 _@0"])) == "[-480] [-480] 100 100 100 100 95 95 95 95"
}

test "a free day can be planned, and a plan can be longer than any suggested day" {
  expect changes(march(-14, 1, ["_ _ _ _ _ _@5"])) == "110 110 110 105 105 [300]"
  expect changes(march(-14, 1, ["_@24"])) == "[960] -30 -30 -30 -30"
}

test "a plan comes to its length minus what's now due, and doesn't count on a whole day off" {
  expect changes(march(8, 2, ["_ _ _ _ half@2"])) == "-40 -40 -40 -40 [-120] -40 -40 -40 -40 -40"
  expect changes(march(8, 2, ["_ _ _ _ off@2"])) == "-55 -55 -55 -55 -55 -55 -50 -50 -50"

  var short_fridays = march(8, 2, ["_ _ _ _ _@2"])
  short_fridays.agreement.first_schedule = schedule_of("8 8 8 8 6 0 0")
  expect changes(short_fridays) == "-30 -30 -30 -25 [-240] -25 -25 -25 -25 -25"
}

test "an overdue balance of zero makes up for this week's plans" {
  var timesheet = march(0, 1, ["_", "_ _ _ _ _@4"])
  timesheet.today = day("2027-03-08")
  expect changes(timesheet) == "60 60 60 60 [-240]"
}

test "plans can put a balance out of reach, or bring it within reach" {
  expect accepted(march(-5, 1, ["_ _ _ _@0 _@0"])).outlook is :due_soon
  expect accepted(march(-7, 1, [])).outlook is :due_soon
  expect accepted(march(-7, 1, ["_ _ _ _@0 _@0"])).outlook is :out_of_reach
  expect accepted(march(-14, 1, [])).outlook is :out_of_reach
  expect accepted(march(-14, 1, ["_ _ _ _ _ _@5"])).outlook is :due_soon
}

test "a plan that carries a balance across zero keeps it within reach, and zero stays at zero" {
  expect accepted(march(3, 1, ["_@0 _@0"])).outlook is :due_soon
  expect accepted(march(0, 1, ["_@0 _@0"])).outlook is :at_zero
}

test "it's enough that the preview can reach zero with the plans" {
  expect accepted(march(-7, 1, ["11 _ _ _@0 _@0"])).outlook is :due_soon
  expect accepted(march(-7, 1, ["10:59 _ _ _@0 _@0"])).outlook is :out_of_reach
}

type PlannedHours = Int where 0 <= it <= 16
data DayAhead { planned: PlannedHours?, time_off: TimeOff? }
type DaysAhead = List<DayAhead> where it.size <= 21
type OpeningHours = Int where -20 <= it <= 20
type DayNumber = Int where 0 <= it <= 13

fn march_with(opening: OpeningHours, week_limit: FewWeeks, days: [DayAhead]) -> Timesheet {
  var timesheet = march(opening, week_limit, [])
  for i, ahead in days {
    edit week = timesheet.sheets.get_or_insert(days_after(timesheet.today, i / 7 * 7), Sheet {})
    week.entries.days[i % 7].time_off = ahead.time_off else :no_time_off
    if ahead.planned is some(hours) { week.entries.days[i % 7].planned = day_hours("{hours}") }
  }

  timesheet
}

// A plain model of the suggestion's rules in NOTES.md, which shares no code with the program. It
// numbers the days from March 1, which is day 0.
data PlainDay { number: Int, due: Int, planned: Int? }

fn PlainDay.longest(self) -> Int { min(@due + 120, 600) }

fn plain_days(full_day: Int, days: [DayAhead], first: Int, last: Int) -> List<PlainDay> {
  var found = List<PlainDay>()
  for number in first..=last {
    ahead = days.get(number) else DayAhead { planned: none, time_off: none }
    if ahead.time_off == :whole_day { continue }
    due = if number % 7 > 4 {
      0
    } else if ahead.time_off == :half_day {
      full_day / 2
    } else {
      full_day
    }

    planned = ahead.planned.map(hours => hours * 60)
    if due > 0 or planned is not none { found.push(PlainDay { number, due, planned }) }
  }

  found
}

// Deals out five minutes at a time, and then the odd minutes in pieces that are as large as will
// fit. It gives each day's length, or none if the minutes don't fit.
fn plain_lengths(balance: Int, days: [PlainDay]) -> List<Int>? {
  var lengths = days.map(it => it.planned else it.due)
  var left = balance + lengths.sum() - days.sum(it => it.due)
  for size in reverse 1..=5 {
    while left.abs() >= size {
      piece = if left > 0 { -size } else { size }
      var with_room = List<Int>()
      for i, it in days {
        if it.planned is none and 0 <= lengths[i] + piece <= it.longest() { with_room.push(i) }
      }

      next = with_room.min_by(i => ((lengths[i] - days[i].due).abs(), i)) else break
      lengths[next] += piece
      left += piece
    }
  }

  if left == 0 { lengths } else { none }
}

fn plain_suggestion(
  balance: Int,
  full_day: Int,
  days: [DayAhead],
  today: Int,
  deadline: Int,
) -> List<Int> {
  for last in reverse today..=deadline {
    if plain_lengths(balance, plain_days(full_day, days, today, last)) is some(lengths) {
      return lengths
    }
  }

  for sunday in 6..371 by 7 {
    if sunday <= deadline or sunday < today { continue }
    if plain_lengths(balance, plain_days(full_day, days, today, sunday)) is some(lengths) {
      return lengths
    }
  }

  panic("a year is enough")
}

// Works as far toward zero as each day allows.
fn plainly_in_reach(balance: Int, days: [PlainDay]) -> Bool {
  var left = balance
  for it in days {
    left += (it.planned else (if balance > 0 { 0 } else { it.longest() })) - it.due
    if left * balance <= 0 { return true }
  }

  false
}

type OddMinutes = Int where 0 <= it <= 9
type FullDay = Int where 460 <= it <= 490

test "the suggestion and the outlook agree with a plain model" (
  opening_hours: OpeningHours,
  odd_minutes: OddMinutes,
  full_day: FullDay,
  week_limit: FewWeeks,
  days: DaysAhead,
  today: DayNumber,
) {
  opening = opening_hours * 60 + odd_minutes
  var timesheet = march_with(opening_hours, week_limit, days)
  timesheet.agreement.terms.opening_balance =
    full_time("lea", opening: opening).terms.opening_balance
  timesheet.agreement.first_schedule = schedule_of("{clock(full_day)} ".repeat(5) + "0 0")
  timesheet.today = days_after(timesheet.today, today)
  (standing, deadline) = (accepted(timesheet), 7 * week_limit - 1)
  expect standing.suggestion?.map(it => it.due + it.change)
    == plain_suggestion(opening, full_day, days, today, deadline)
  if opening != 0 and today <= deadline {
    expect (standing.outlook is not :out_of_reach)
      == plainly_in_reach(opening, plain_days(full_day, days, today, deadline))
  }
}

test "whoever starts within reach with plans, and works what their form says, is in time" (
  opening: OpeningHours,
  week_limit: FewWeeks,
  days: DaysAhead,
) {
  timesheet = march_with(opening, week_limit, days)
  if accepted(timesheet).outlook is :out_of_reach | :at_zero { return }
  expect_in_time_as_suggested(timesheet, false)
}
