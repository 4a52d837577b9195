import ./journal { Event }
import ./samples { journal_of, letters, method, uses }

// A and B stand alone, C builds on B, and D builds on C.
fn drawn_up(events: [Event], order: [u16] = [], skipped: [u16] = []) -> Text {
  ladder = Ladder.of([
    method(3, :general, needs: [2]),
    method(2, :numerical, needs: [1]),
    method(1, :pictorial),
    method(0, :concrete),
  ])

  agenda = draw_up(
    ladder,
    journal_of(events).entries,
    order.map(id => MethodId(id)),
    skipped.map(id => MethodId(id)),
  )
  letters(agenda)
}

const all_seen = [uses(0, 3), uses(1, 2), uses(2, 1), uses(3, 0)]

test "the methods that were seen climb from concrete to general" {
  expect drawn_up([]) == ""
  expect drawn_up([uses(0, 1), uses(1, 0)]) == "AB"
  expect drawn_up(all_seen) == "ABCD"
}

test "prerequisites that nobody used are brought in" { expect drawn_up([uses(0, 3)]) == "BCD" }

test "skipping a method holds back all that builds on it, unless it's been presented" {
  expect drawn_up(all_seen, skipped: [1]) == "A"
  expect drawn_up(all_seen + [:presentation(MethodId(1), none)], skipped: [1]) == "ACD"
}

test "skipping a method holds back nothing that doesn't build on it" {
  expect [u16(0), 2, 3].map(id => drawn_up(all_seen, skipped: [id])) == ["BCD", "AB", "ABC"]
}

test "a skipped method holds back nothing beyond one that's been presented" {
  expect drawn_up(all_seen + [:presentation(MethodId(2), none)], skipped: [1]) == "AD"
}

test "a prerequisite that nobody used goes when the method that it led to is skipped" {
  expect drawn_up([uses(0, 3), uses(1, 0)], skipped: [3]) == "A"
}

test "the teacher's order is followed as far as the prerequisites allow" {
  expect drawn_up(all_seen, order: [1, 2, 0, 3]) == "BCAD"
  expect drawn_up(all_seen, order: [3, 2, 1, 0]) == "BCDA"
}

test "a method that turns up after the teacher has chosen an order goes by its level" {
  expect drawn_up(all_seen, order: [1, 0]) == "BACD"
  expect drawn_up(all_seen, order: [1, 2, 3]) == "ABCD"
}

type Few = u16 where it < 5

test "no order drops a method" (order: List<Few>) {
  expect drawn_up(all_seen, order: order.map(id => u16(id))).size == 4
}
