// Short ways to write the values that the rules' tests use.
import ./journal { Event, Journal }
import ./lesson { Lesson }
import ./methods { Ladder, Level, Method, MethodId }
import ./room { PupilId, Room }

pub fn method(id: u16, level: Level, needs: [u16] = [], name: Str = "") -> Method {
  Method { id: MethodId(id), name, level, needs: needs.map(need => MethodId(need)) }
}

// The pupils get the ids 0, 1, 2 and so on.
pub fn room_of(names: [Str]) -> Room {
  var room = Room()
  for name in names { _ = room.add(name) }

  room
}

pub fn uses(pupil: u16, used: u16) -> Event { :seen(PupilId(pupil), :using(MethodId(used))) }
pub fn is_stuck(pupil: u16) -> Event { :seen(PupilId(pupil), :stuck) }

// The events are a minute apart, starting at 0:00.
pub fn journal_of(events: [Event]) -> Journal {
  var made = Journal()
  for minute, event in events { made.record(u32(minute * 60), event) }

  made
}

pub fn lesson_of(names: [Str], planned: [Method] = [], events: [Event] = []) -> Lesson {
  Lesson {
    title: "Sample",
    room: room_of(names),
    ladder: Ladder.of(planned) catch _ { panic("the methods aren't a ladder") },
    journal: journal_of(events),
  }
}

// B builds on A, and C stands alone. Ann was seen using A, and Bo using B.
pub fn small_lesson() -> Lesson {
  planned = [method(0, :concrete), method(1, :general, needs: [0]), method(2, :general)]
  lesson_of(["Ann", "Bo", "Cy"], planned: planned, events: [uses(0, 0), uses(1, 1)])
}

// Ann was seen using each method. They're all of one level, so the page's order is A, B, C and so
// on.
pub fn level_lesson(size: u16) -> Lesson {
  ids = List.filled_by(size, at => u16(at))
  planned = ids.map(id => method(id, :numerical))
  lesson_of(["Ann", "Bo", "Cy"], planned: planned, events: ids.map(id => uses(0, id)))
}

// As in "ABD", for the methods 0, 1 and 3.
pub fn letters(listed: [Method]) -> Text { listed.map(it => it.id.letter()).join("") }

pub fn turns_of(taught: Lesson) -> List<u16> {
  taught.room.pupils.map(pupil => pupil.earlier_turns)
}
