import ./timesheet { timesheet_on }

// With no crossing, the deadline is Sunday, March 14.
fn outlook_on(today: Str, hours: Str) -> Outlook {
  accepted(timesheet_on(today, [(:accepted, hours)])).outlook
}

test "the outlook worsens as the deadline nears, and is only overdue the day after" {
  expect outlook_on("2027-03-06", "9 8 8 8 8") is :on_track
  expect outlook_on(each("2027-03-07", "2027-03-12"), "9 8 8 8 8") is :due_soon
  expect outlook_on("2027-03-14", "9 8 8 8 8") is :out_of_reach
  expect outlook_on("2027-03-15", "9 8 8 8 8") is :overdue
}

test "a shortfall is out of reach once the days left can't be long enough" {
  expect outlook_on("2027-03-12", "6 8 8 8 8") is :due_soon
  expect outlook_on("2027-03-12", "5:59 8 8 8 8") is :out_of_reach
}

test "a balance at zero is overdue too, once no accepted week has shown that for too long" {
  expect outlook_on("2027-03-21", "8 8 8 8 8") is :at_zero
  expect outlook_on("2027-03-22", "8 8 8 8 8") is :overdue
}
