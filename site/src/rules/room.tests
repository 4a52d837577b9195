import ./samples { room_of }

fn seating(room: Room) -> Text {
  List.filled_by(room.rows() * room.columns, desk => room.at(desk)?.name else ".").join("")
}

test "a pupil moves to an empty desk, or swaps with whoever is there" {
  var room = room_of(["a", "b", "c"])
  room.move(PupilId(0), 2)
  expect seating(room) == "cba..."
  room.move(PupilId(1), 6)
  expect seating(room) == "c.a...b....."
  room.move(PupilId(1), 6)
  expect seating(room) == "c.a...b....."
}

test "a newcomer takes the first free desk" {
  var room = room_of(["a", "b", "c"])
  room.remove(PupilId(1))
  expect room.add("d")
  expect seating(room) == "adc..."
}

test "a full room takes nobody else" {
  var room = room_of(["a"].repeat(max_desks))
  expect not room.add("b")
}

expect read_names("Sato, Aoi\r\n\n  Ren\tIto \n") == ["Sato, Aoi", "Ren Ito"]
expect read_names("Aoi, Ren,,葵、　蓮\n") == ["Aoi", "Ren", "葵", "蓮"]
expect read_names(" \n").is_empty()
expect read_names("\u{200b}\nJo\n\u{2060} \n") == ["Jo"]
