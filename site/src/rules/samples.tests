// Short ways to write the values that the rules' tests use.
import ./journal { Event, Journal }
import ./methods { Level, Method, MethodId }
import ./room { PupilId, Room }

pub fn method(id: u16, level: Level, needs: [u16] = []) -> Method {
  Method { id: MethodId(id), name: "", level, needs: needs.map(need => MethodId(need)) }
}

// The pupils get the ids 0, 1, 2 and so on.
pub fn room_of(names: [Str]) -> Room {
  var room = Room()
  for name in names { _ = room.add(name) }

  room
}

pub fn uses(pupil: u16, used: u16) -> Event { :seen(PupilId(pupil), :using(MethodId(used))) }
pub fn is_stuck(pupil: u16) -> Event { :seen(PupilId(pupil), :stuck) }

// The events are a minute apart, starting at 0:00.
pub fn journal_of(events: [Event]) -> Journal {
  var made = Journal()
  for minute, event in events { made.record(u32(minute * 60), event) }

  made
}
