fn minutes_in(text: Str) -> Int? { Hours.read(text)?.minutes }

test "hours are read as a clock shows them, or as a decimal" {
  expect minutes_in(each("7:30", "07:30", "7.5", "7,50", " +7:30 ")) == 450
  expect minutes_in("8") == 480 and minutes_in("0") == 0
  expect minutes_in("7.33") == 440 and minutes_in("7.05") == 423
  expect minutes_in(each("-0:45", "−0.75")) == -45
}

test "anything else is refused" {
  expect minutes_in(each("", "-", "7:5", "7:60", "7:", ":30", "7.", "7.125", "--1", "7:-1")) is none
  expect minutes_in(each("eight", "1:00:00", "99999999999999999999")) is none
}

test "what's written is read back" (minutes: i16) {
  expect minutes_in(clock(minutes)) == Int(minutes)
  expect minutes_in(signed(minutes)) == Int(minutes)
}

expect [signed(65), signed(0), signed(-5)] == ["+1:05", "0:00", "−0:05"]
