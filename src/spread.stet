// Shares whole minutes out among days.

// Each day takes no more than its room. Within that the shares are as even as they can be, and the
// earlier days get the odd minutes.
pub fn spread(amount: Int, rooms: [Size]) -> List<Int> {
  require 0 <= amount <= rooms.sum(room => room)
  claim result.size == rooms.size and result.sum() == amount
  claim every i in 0..rooms.size { 0 <= result[i] <= rooms[i] }
  claim every i in 0..rooms.size {
    result[i] == rooms[i] or every j in 0..rooms.size {
      result[j] <= result[i] + if j < i { 1 } else { 0 }
    }
  }

  level = even_level(amount, rooms)
  var shares = List<Int>(), odd_minutes = amount - filled_to(level, rooms)
  for i, room in rooms {
    invariant shares.size == i and odd_minutes >= 0
    invariant every j in 0..i {
      min(rooms[j], level) <= shares[j] <= min(rooms[j], level + 1)
    }

    invariant shares.sum() + odd_minutes + rooms[i..].sum(it => min(it, level)) == amount

    // While odd minutes are left, each day so far has had its own.
    invariant odd_minutes == 0 or shares.sum() == rooms[..i].sum(it => min(it, level + 1))
    invariant every j in 0..i {
      if shares[j] < min(rooms[j], level + 1) {
        odd_minutes == 0 and every later in j..i { shares[later] <= level }
      }
    }

    if odd_minutes > 0 and room > level {
      shares.push(level + 1)
      odd_minutes -= 1
    } else {
      shares.push(min(room, level))
    }
  }

  shares
}

// Returns a share that leaves at most one odd minute for each day with room for more.
fn even_level(amount: Int, rooms: [Size]) -> Int {
  require amount >= 0
  claim result >= 0 and filled_to(result, rooms) <= amount <= filled_to(result + 1, rooms)

  var level = 0
  while filled_to(level + 1, rooms) < amount { level += 1 }
  level
}

fn filled_to(level: Int, rooms: [Size]) -> Int { rooms.sum(room => min(room, level)) }
