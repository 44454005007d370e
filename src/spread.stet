// Shares minutes out among days.

const step = 5

// Each day takes whole steps, and no more than its room. The shares have to add up exactly, so the
// odd minutes that steps can't clear go to as few days as can take them.
pub fn spread_in_steps(amount: Int, rooms: [Size]) -> List<Int> {
  require 0 <= amount <= rooms.sum(room => room)
  claim result.size == rooms.size and result.sum() == amount
  claim every i in 0..rooms.size { 0 <= result[i] <= rooms[i] }
  claim is_even_in_steps(result, rooms)
  claim has_one_odd_at_most(result) or are_full(result, rooms)
  claim if amount % step == 0 and amount / step <= rooms.sum(room => room / step) {
    are_round(result)
  }

  step_rooms: List<Size> = rooms.map(room => room / step)
  steps = spread(min(amount / step, step_rooms.sum(room => room)), step_rooms)
  var shares = steps.map(count => count * step)
  var odd_minutes = amount - shares.sum()
  spec whole = shares
  prove whole.sum() == steps.sum() * step
  prove are_round(whole) and is_even_in_steps(whole, rooms)
  prove odd_minutes < step or are_full(whole, rooms)
  while odd_minutes > 0 {
    invariant shares.size == rooms.size and odd_minutes >= 0
    invariant shares.sum() + odd_minutes == amount
    invariant every i in 0..rooms.size { whole[i] <= shares[i] <= rooms[i] }
    invariant whole.sum() < amount or shares == whole

    // If any day has room for another step, the odd minutes are all placed at once.
    invariant are_full(whole, rooms)
      or shares == whole
      or (odd_minutes == 0 and is_even_in_steps(shares, rooms) and has_one_odd_at_most(shares))

    at = day_for_odd_minutes(odd_minutes, shares, rooms)
    taken = min(odd_minutes, rooms[at] - shares[at])
    shares[at] += taken
    odd_minutes -= taken
  }

  shares
}

spec fn are_round(shares: [Int]) -> Bool {
  every share in shares { share % step == 0 }
}

spec fn has_one_odd_at_most(shares: [Int]) -> Bool {
  every i in 0..shares.size {
    every j in 0..i { shares[i] % step == 0 or shares[j] % step == 0 }
  }
}

// No day has room for another step.
spec fn are_full(shares: [Int], rooms: [Size]) -> Bool {
  every i in 0..rooms.size { shares[i] / step == rooms[i] / step }
}

spec fn is_even_in_steps(shares: [Int], rooms: [Size]) -> Bool {
  every i in 0..rooms.size {
    shares[i] / step == rooms[i] / step or every j in 0..rooms.size {
      shares[j] <= shares[i] + if j < i { step } else { 0 }
    }
  }
}

// Of the days that can take the most of them, it's the earliest with the smallest share.
fn day_for_odd_minutes(minutes: Int, shares: [Int], rooms: [Size]) -> Int {
  require shares.size == rooms.size > 0
  claim 0 <= result < rooms.size
  claim every i in 0..rooms.size {
    if minutes <= rooms[i] - shares[i] {
      minutes <= rooms[result] - shares[result] and (shares[result], result) <= (shares[i], i)
    }
  }

  var best = 0
  for i in 1..rooms.size {
    invariant 0 <= best < i and every j in 0..i {
      if minutes <= rooms[j] - shares[j] {
        minutes <= rooms[best] - shares[best] and (shares[best], best) <= (shares[j], j)
      }
    }

    (fits, most) = (min(minutes, rooms[i] - shares[i]), min(minutes, rooms[best] - shares[best]))
    if fits > most or (fits == most and shares[i] < shares[best]) { best = i }
  }

  best
}

// Each day takes no more than its room. Within that the shares are as even as they can be, and the
// earlier days get the extras.
fn spread(amount: Int, rooms: [Size]) -> List<Int> {
  require 0 <= amount <= rooms.sum(room => room)
  claim result.size == rooms.size and result.sum() == amount
  claim every i in 0..rooms.size { 0 <= result[i] <= rooms[i] }
  claim every i in 0..rooms.size {
    result[i] == rooms[i] or every j in 0..rooms.size {
      result[j] <= result[i] + if j < i { 1 } else { 0 }
    }
  }

  level = even_level(amount, rooms)
  var shares = List<Int>(), extras = amount - filled_to(level, rooms)
  for i, room in rooms {
    invariant shares.size == i and extras >= 0
    invariant every j in 0..i {
      min(rooms[j], level) <= shares[j] <= min(rooms[j], level + 1)
    }

    invariant shares.sum() + extras + rooms[i..].sum(it => min(it, level)) == amount

    // While extras are left, each day so far has had its own.
    invariant extras == 0 or shares.sum() == rooms[..i].sum(it => min(it, level + 1))
    invariant every j in 0..i {
      if shares[j] < min(rooms[j], level + 1) {
        extras == 0 and every later in j..i { shares[later] <= level }
      }
    }

    if extras > 0 and room > level {
      shares.push(level + 1)
      extras -= 1
    } else {
      shares.push(min(room, level))
    }
  }

  shares
}

// Returns a share that leaves at most one extra for each day with room for more.
fn even_level(amount: Int, rooms: [Size]) -> Int {
  require amount >= 0
  claim result >= 0 and filled_to(result, rooms) <= amount <= filled_to(result + 1, rooms)

  var level = 0
  while filled_to(level + 1, rooms) < amount { level += 1 }
  level
}

fn filled_to(level: Int, rooms: [Size]) -> Int { rooms.sum(room => min(room, level)) }
