import ./methods { MethodId }
import ./room { PupilId }
import ./samples { is_stuck }

// Each line has a time, an observer, who's "" for the lesson's own, and what they noted. The answer
// has the positions of each moment's entries.
fn grouped(lines: [(u32, Str, Event)]) -> List<List<u32>> {
  entries = List.filled_by(lines.size, id => {
    (at, name, event) = lines[id]
    Entry { id: u32(id), at, event, observer: if name.is_empty() { none } else { some("{name}") } }
  })

  of(entries).map(occasion => occasion.entries().map(entry => entry.id))
}

fn ids(numbers: [u16]) -> List<PupilId> { numbers.map(number => PupilId(number)) }

test "the thirty seconds run from a moment's first entry" {
  expect grouped([(0, "", :hint([])), (30, "Abe", :hint([])), (31, "Sato", :hint([]))])
    == [[0, 1], [2]]
}

test "an entry joins the earliest moment that doesn't have one by the same person" {
  expect grouped([(0, "", :hint([])), (5, "", :hint([]))]) == [[0], [1]]
  expect grouped([
    (0, "", :hint([])),
    (1, "", :hint([])),
    (2, "Sato", :hint([])),
    (3, "Sato", :hint([])),
    (4, "Sato", :hint([])),
    (5, "Abe", :hint([])),
    (6, "", :hint([])),
  ]) == [[0, 2, 5], [1, 3], [4, 6]]
}

test "the kind and the pupils have to be the same, though not the order that they were tapped in" {
  expect grouped([
    (0, "", :conversation(ids([0, 1]))),
    (1, "Abe", :hint(ids([0, 1]))),
    (2, "Abe", :conversation(ids([0, 1, 2]))),
    (3, "Ito", is_stuck(0)),
    (4, "Ito", :hint([])),
    (5, "Ito", :hint(ids([0]))),
    (6, "Sato", :conversation(ids([1, 0]))),
    (7, "", :presentation(MethodId(0), none)),
  ]) == [[0, 6], [1], [2], [4], [5], [7]]
}
