import ../share/dates { days_after }
import ./office { day }

fn from_march(balance: Int, workdays: [Workday], deadline: Date) -> List<SuggestedDay>? {
  suggest(balance, workdays, day("2027-03-01"), deadline)
}

// Suggests over three weeks of eight-hour days, from Monday, March 1.
fn changes(balance: Int, deadline: Str) -> List<Int>? {
  weekdays = day("2027-03-01").through(day("2027-03-21")).filter(date => date.weekday() <= 5)
  days = try from_march(balance, weekdays.map(date => Workday { date, due: 480 }), day(deadline))
  days.map(it => it.change)
}

test "a surplus shortens each day up to the deadline, and a shortfall lengthens it" {
  expect changes(100, "2027-03-03") == [-35, -35, -30]
  expect changes(-100, "2027-03-03") == [35, 35, 30]
}

test "a balance that only just fits is still cleared by the deadline" {
  expect changes(960, "2027-03-02") == [-480, -480]
  expect changes(-240, "2027-03-02") == [120, 120]
}

test "a minute more runs on to the end of the week" {
  expect changes(961, "2027-03-02") == [-195, -195, -191, -190, -190]
  expect changes(-241, "2027-03-02") == [50, 50, 50, 46, 45]
}

test "after the deadline, the suggestion takes as few weeks as it can" {
  expect changes(-600, "2027-02-10")?.size == 5
  expect changes(-601, "2027-02-10")?.size == 10
  expect changes(-1801, "2027-02-10") is none
}

test "a late suggestion takes in a workday on Sunday, and skips a week that has none" {
  dates = ["2027-03-13", "2027-03-14", "2027-03-15"]
  workdays = dates.map(date => Workday { date: day(date), due: 480 })
  expect from_march(60, workdays, day("2027-03-02"))?.map(it => "{it.date} {it.change}")
    == ["2027-03-13 -30", "2027-03-14 -30"]
}

test "with no workdays, only a balance of zero has a suggestion" {
  expect from_march(0, [], day("2027-03-01"))?.size == 0
  expect from_march(each(1, -1), [], day("2027-03-01")) is none
}

test "a long shift can be an hour longer" {
  shift = [Workday { date: day("2027-03-01"), due: 720 }]
  expect from_march(-60, shift, day("2027-03-01")) is some([SuggestedDay { change: 60, .. }])
  expect from_march(-61, shift, day("2027-03-01")) is none
}

test "a short day can be two hours longer, and a longer one still stops at ten hours" {
  for (due, most) in [(Size(1), 120), (240, 120), (480, 120), (481, 119), (540, 60), (541, 60)] {
    workdays = [Workday { date: day("2027-03-01"), due }]
    expect from_march(-most, workdays, day("2027-03-01"))?.map(it => it.change) == [most]
    expect from_march(-most - 1, workdays, day("2027-03-01")) is none
  }
}

test "limits that aren't round are used to the minute, but only if the deadline needs that" {
  for (balance, due, expected) in [
    (920, Size(462), [-460, -460]),
    (922, 462, [-462, -460]),
    (924, 462, [-462, -462]),
    (-230, 481, [115, 115]),
    (-235, 481, [119, 116]),
  ] {
    workdays = ["2027-03-01", "2027-03-02", "2027-03-03"].map(it => Workday { date: day(it), due })
    expect from_march(balance, workdays, day("2027-03-02"))?.map(it => it.change) == expected
  }
}

test "a suggestion has every workday up to the deadline" (
  balance: i16,
  dues: List<u8>,
  days_left: i8,
) {
  start = day("2027-03-01")
  workdays = List.filled_by(dues.size, i => Workday { date: days_after(start, i), due: dues[i] })
  days = from_march(balance, workdays, days_after(start, days_left)) else return
  expect days.size >= min(workdays.size, Int(days_left) + 1)
  expect days.map(it => Workday { date: it.date, due: it.due }) == workdays[..days.size]
}
