import ../src/office { day, full_time }

// The days run on from Monday, February 1, and six weeks are agreed.
fn ledger_of(opening: Int, minutes: [Int]) -> Ledger {
  terms = full_time("lea", opening: opening).terms
  ledger(terms, List.filled_by(minutes.size, i => Movement {
    date: days_after(terms.first_week, i),
    minutes: minutes[i],
  }))
}

test "with no crossing yet, the deadline is the end of the agreed weeks" {
  for found in [ledger_of(0, []), ledger_of(90, []), ledger_of(0, [30, 30]), ledger_of(0, [-30])] {
    expect found.last_crossing is none and found.deadline == day("2027-03-14")
  }

  expect ledger_of(90, []).balance == 90
}

test "touching zero counts, and so does passing it in either direction" {
  for found in [
    ledger_of(0, [30, -30, 5]),
    ledger_of(0, [30, -31, -5]),
    ledger_of(0, [-30, 31, 5]),
  ] {
    expect found.last_crossing == day("2027-02-02") and found.deadline == day("2027-03-16")
  }
}

test "a minute short of zero doesn't count" {
  expect ledger_of(0, [30, -29, 5]).last_crossing is none
  expect ledger_of(-30, [29]).last_crossing is none
}

test "the first day can cross from the opening balance" {
  expect ledger_of(20, [-50]).last_crossing == day("2027-02-01")
}

test "each day that ends at zero is a crossing, but the day that leaves it isn't" {
  expect ledger_of(0, [10, -10, 0, 0, 10]).last_crossing == day("2027-02-04")
}

test "the balance stays on one side after the last crossing" (opening: i8, steps: List<i8>) {
  found = ledger_of(opening, steps.map(step => Int(step)))
  since = found.days.filter(it => it.date > (found.last_crossing else day("2027-01-31")))
  expect since.all(it => it.balance > 0) or since.all(it => it.balance < 0)
}

test "the deadline counts whole weeks, over a year's end and a leap day" {
  crossing = [Movement { date: day("2027-12-31"), minutes: 0 }]
  expect ledger(full_time("lea", week_limit: 1).terms, crossing).deadline == day("2028-01-07")
  expect ledger(full_time("lea", week_limit: 52).terms, crossing).deadline == day("2028-12-29")
}
