import ../share/terms { ScheduleChange }
import ./agreements { NewAgreement }
import ./office { day, entries_of, full_time, schedule_of }

// The weeks run on from the first. Unless another agreement is given, that's Monday, February 1,
// with eight hours due on each weekday.
pub fn timesheet_on(
  today: Str,
  weeks: [(Status, Str)],
  agreed: NewAgreement = full_time("lea"),
) -> Timesheet {
  var sheets = Map<Date, Sheet>()
  for i, (status, hours) in weeks {
    accepted_schedule = if status is :accepted { some(agreed.schedule) } else { none }
    sheets[weeks_after(agreed.terms.first_week, i)] = Sheet {
      entries: entries_of(hours),
      status,
      accepted_schedule,
    }
  }

  Timesheet {
    agreement: Agreement { terms: agreed.terms, first_schedule: agreed.schedule },
    sheets,
    today: day(today),
  }
}

fn accepted(timesheet: Timesheet) -> Ledger { timesheet.ledger(:accepted) }

fn preview(timesheet: Timesheet) -> Ledger { timesheet.ledger(:preview) }

test "only accepted weeks move the balance, and the preview adds all but returned ones" {
  timesheet = timesheet_on("2027-03-02", [
    (:accepted, "8:01 8 8 8 8"),
    (:returned, "8:02 8 8 8 8"),
    (:accepted, "8:04 8 8 8 8"),
    (:handed_in, "8:08 8 8 8 8"),
    (:draft, "8:16"),
  ])
  expect accepted(timesheet).balance == 5 and preview(timesheet).balance == 29
}

test "a crossing in the middle of a week counts, though the week ends on the side where it began" {
  timesheet = timesheet_on("2027-03-01", [(:accepted, "9 8 8 8 8"), (:accepted, "8 6 8 11 8")])
  expect accepted(timesheet).balance == 120
  expect accepted(timesheet).last_crossing == day("2027-02-11")
}

test "the ledger skips the days of a week that's still waiting, and they can move its deadline" {
  first = (Status.accepted, "9 8 8 8 8")
  third = (Status.accepted, "7 9 8 8 8")
  waiting = accepted(timesheet_on("2027-03-01", [first, (:handed_in, "9 8 8 8 8"), third]))
  expect waiting.days.map(it => it.date)
    == day("2027-02-01").through(day("2027-02-07")) + day("2027-02-15").through(day("2027-02-21"))
  expect waiting.deadline == day("2027-03-29")

  filled = accepted(timesheet_on("2027-03-01", [first, (:accepted, "9 8 8 8 8"), third]))
  expect filled.last_crossing is none and filled.deadline == day("2027-03-14")
}

test "time off costs nothing, a day of 0 hours costs all of it, and a weekend's work is surplus" {
  expect accepted(timesheet_on("2027-03-01", [(:accepted, "off 0 8 8 8 3")])).balance == -300
}

test "a day that hasn't ended isn't a crossing, unless its hours are accepted" {
  weeks = [(Status.accepted, "9 8 8 8 7")]
  expect accepted(timesheet_on("2027-02-05", weeks)).last_crossing == day("2027-02-05")
  expect accepted(timesheet_on("2027-02-07", weeks)).last_crossing == day("2027-02-06")
}

test "a weekend that's typed as 0 on Friday isn't a crossing yet" {
  timesheet = timesheet_on("2027-02-05", [(:accepted, "9 8 8 8 7 0 0")])
  expect accepted(timesheet).last_crossing == day("2027-02-05")
}

test "handing in nothing doesn't keep a balance touching zero" {
  timesheet = timesheet_on("2027-06-01", [(:accepted, "8 8 8 8 8")])
  expect accepted(timesheet).deadline == day("2027-03-21")
  expect preview(timesheet) == accepted(timesheet)
}

test "an accepted week keeps its contracted hours" {
  var timesheet = timesheet_on("2027-03-01", [(:accepted, "8 8 8 8 8"), (:handed_in, "8 8 8 8 8")])
  timesheet.agreement.changes.push(ScheduleChange {
    from_week: day("2027-02-01"),
    schedule: schedule_of("7 7 7 7 7 0 0"),
  })

  expect accepted(timesheet).balance == 0 and preview(timesheet).balance == 300
}

test "the remaining workdays leave out the past, entered days, time off and weekends" {
  workdays = timesheet_on("2027-02-02", [(:draft, "_ 8 off half")]).remaining_workdays()
  expect workdays[..3].map(it => "{it.date} {it.due}")
    == ["2027-02-04 240", "2027-02-05 480", "2027-02-08 480"]
}

test "today is a remaining workday, unless the agreement has yet to start" {
  expect timesheet_on("2027-02-02", []).remaining_workdays()[0].date == day("2027-02-02")
  expect timesheet_on("2027-01-12", []).remaining_workdays()[0].date == day("2027-02-01")
  expect timesheet_on("2027-01-12", []).weeks_so_far().is_empty()
}

test "the remaining workdays end with the last week that can be entered" {
  expect timesheet_on(each("2027-02-01", "2027-02-07"), []).remaining_workdays().last()?.date
    == day("2028-02-04")
}

test "a week that's handed in has no remaining workdays, even if work has since become due in it" {
  timesheet = timesheet_on("2027-02-04", [(:handed_in, "8 8 8 8")])
  expect timesheet.remaining_workdays()[0].date == day("2027-02-08")
}

fn counted_plans(timesheet: Timesheet) -> List<Text> {
  timesheet.remaining_workdays().filter_map(it => it.planned.map(length => "{it.date} {length}"))
}

test "a plan counts from today on, unless its day has hours or is a whole day off" {
  timesheet = timesheet_on("2027-02-02", [(each(:draft, :returned), "_@1 8@2 off@3 half@4 _ _@0")])
  expect counted_plans(timesheet) == ["2027-02-04 240", "2027-02-06 0"]
  expect counted_plans(timesheet_on("2027-02-02", [(:draft, "_@1 _@2")])) == ["2027-02-02 120"]
}

test "a plan doesn't count in a week that's handed in, accepted or before the first week" {
  week = "8 8 8 8 8 _@2"
  expect counted_plans(timesheet_on("2027-02-05", [(each(:handed_in, :accepted), week)])) == []

  var moved = timesheet_on("2027-02-05", [(:draft, week), (:draft, "_@1")])
  moved.agreement.terms.first_week = day("2027-02-08")
  expect counted_plans(moved) == ["2027-02-08 60"]
}

test "no plan moves a ledger" (plans: [DayHours?; 14], first: Status, second: Status) {
  plain = timesheet_on("2027-02-10", [(first, "9 6 off _ 8"), (second, "11 half")])
  var planned = copy plain
  for i, length in plans {
    edit week = planned.sheets.get(weeks_after(day("2027-02-01"), i / 7)) else panic("it's saved")
    week.entries.days[i % 7].planned = length
  }

  expect accepted(planned) == accepted(plain) and preview(planned) == preview(plain)
}

type FewHours = Int where 7 <= it <= 9
type Opening = Int where -2 <= it <= 2
type DaysIn = Int where 0 <= it <= 15

// A workday is either worked or taken off, so five of them make a week that's ready.
test "handing in a draft unchanged doesn't change the preview" (
  opening: Opening,
  workdays: [FewHours?; 5],
  days_in: DaysIn,
  next: Status,
) {
  hours = workdays.map(it => it.map(n => "{n}") else "off").join(" ")
  agreed = full_time("lea", opening: opening * 60)
  var before = timesheet_on("2027-02-01", [(:draft, hours), (next, "9")], agreed: agreed)
  before.today = before.today.plus_days(days_in) else panic("it's near")
  var after = copy before
  after.sheets[day("2027-02-01")] = Sheet { entries: entries_of(hours), status: :handed_in }
  expect preview(after) == preview(before)
}
