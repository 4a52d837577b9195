// Where the replay's markers and labels go.

// A lane for each of these times, counted from 0, so that those in a lane are at least `gap` apart.
pub fn lanes(times: [Int], gap: Int) -> List<Int> {
  claim result.size == times.size
  claim every later in 0..times.size {
    every earlier in 0..later {
      result[earlier] != result[later] or times[later] - times[earlier] >= gap
    }
  }

  var found = List<Int>(), free_from = List<Int>()
  for time in times {
    lane = free_from.find_where(free => free <= time) else free_from.size
    if lane == free_from.size { free_from.push(time + gap) } else { free_from[lane] = time + gap }
    found.push(lane)
  }

  found
}

test lanes {
  [], 10                    => []
  [0, 10, 20], 10           => [0, 0, 0]
  [0, 0, 9, 10, 15, 40], 10 => [0, 1, 2, 0, 1, 0]
}
