expect spread(100, [60, 60, 60]) == [34, 33, 33]
expect spread(2, [60, 60, 60]) == [1, 1, 0]
expect spread(101, [10, 60, 0, 60]) == [10, 46, 0, 45]
expect spread(70, [10, 60]) == [10, 60]
expect spread(0, []).is_empty()

test "steps are shared evenly, and earlier days get the extra ones" {
  expect spread_in_steps(100, [60, 60, 60]) == [35, 35, 30]
  expect spread_in_steps(10, [60, 60, 60]) == [5, 5, 0]
  expect spread_in_steps(0, []).is_empty()
}

test "a day with no room for another step takes no more" {
  expect spread_in_steps(105, [10, 60, 0, 60]) == [10, 50, 0, 45]
  expect spread_in_steps(105, [14, 60, 4, 60]) == [10, 50, 0, 45]
}

test "odd minutes go together to the earliest of the smallest shares that has room for them" {
  expect spread_in_steps(3, [60, 60, 60]) == [3, 0, 0]
  expect spread_in_steps(98, [60, 60, 60]) == [35, 33, 30]
  expect spread_in_steps(102, [12, 60, 0, 60]) == [12, 45, 0, 45]
  expect spread_in_steps(103, [12, 60, 0, 60]) == [10, 48, 0, 45]
}

test "if no day has room for all the odd minutes, those with the most room are filled first" {
  expect spread_in_steps(185, [61, 62, 64]) == [61, 60, 64]
  expect spread_in_steps(186, [61, 62, 64]) == [60, 62, 64]
  expect spread_in_steps(187, [61, 62, 64]) == [61, 62, 64]
}

type SmallRoom = Size where it <= 12

test "no other way of sharing an amount has fewer days that aren't round" (rooms: [SmallRoom; 4]) {
  var fewest = Map<Int, Int>()
  for a in 0..=rooms[0] {
    for b in 0..=rooms[1] {
      for c in 0..=rooms[2] {
        for d in 0..=rooms[3] {
          edit count = fewest.get_or_insert(a + b + c + d, 4)
          count = min(count, [a, b, c, d].count(share => share % 5 != 0))
        }
      }
    }
  }

  for amount, count in fewest {
    shares = spread_in_steps(amount, rooms.map(room => Size(room)))
    expect shares.sum() == amount and shares.count(share => share % 5 != 0) == count
  }
}
