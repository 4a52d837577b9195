// Where the replay's markers and labels go.

// A lane for each of these times, counted from 0, so that those in a lane are at least `gap` apart.
pub fn lanes(times: [Int], gap: Int) -> List<Int> {
  require gap >= 0
  claim result.size == times.size
  claim every later in 0..times.size {
    every earlier in 0..later {
      result[earlier] != result[later] or times[later] - times[earlier] >= gap
    }
  }

  var found = List<Int>(), free_from = List<Int>()
  for at, time in times {
    invariant found.size == at and every done in 0..at {
      0 <= found[done] < free_from.size and times[done] + gap <= free_from[found[done]]
    }

    lane = free_from.find_where(free => free <= time) else free_from.size
    if lane == free_from.size { free_from.push(time + gap) } else { free_from[lane] = time + gap }
    found.push(lane)
  }

  found
}

test lanes {
  [], 10                    => []
  [0, 10, 20], 10           => [0, 0, 0]
  [0, 0, 9, 10, 15, 40], 10 => [0, 1, 2, 0, 1, 0]
}

// The times that the axis labels. They're whole minutes, in fives once they're over five apart.
pub fn ticks(end: Int) -> List<Int> {
  require end > 0
  claim every tick in result { tick % 60 == 0 and 0 <= tick <= end }

  minutes = end.ceil_div(4 * 60)
  step = 60 * (if minutes <= 5 { minutes } else { minutes.ceil_div(5) * 5 })
  List.filled_by(end / step + 1, count => count * step)
}

test ticks {
  30   => [0]
  150  => [0, 60, 120]
  960  => [0, 240, 480, 720, 960]
  965  => [0, 300, 600, 900]
  2730 => [0, 900, 1800, 2700]
}
