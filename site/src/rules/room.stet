// The class, and where each pupil sits.
import json { Json }
import unicode

// The chart has to fit on a tablet that's carried round the room.
pub const max_desks = 96
pub const max_columns = 8

pub type PupilId = distinct u16
pub PupilId is Json

// Desks are numbered along the rows, from the front left.
pub type Desk = Int where 0 <= it < max_desks
pub type Columns = Int where 2 <= it <= max_columns

// `earlier_turns` is how many times they presented in the lessons before this one.
pub data Pupil {
  key id: PupilId,
  name: Text,
  desk: Desk,
  earlier_turns: u16 = 0,
  is_absent: Bool = false,
}

pub Pupil is Json

pub type Room { pub readonly pupils: List<Pupil>, pub columns: Columns }
  // Nobody is in the room twice, and nobody shares a desk.
  // allow(slow-guard): a room has at most `max_desks` pupils.
  claim every a in 0..@pupils.size {
    every b in 0..a {
      @pupils[a].id != @pupils[b].id and @pupils[a].desk != @pupils[b].desk
    }
  }

pub Room is Json

pub fn Room.new() -> Room { Room { pupils: [], columns: 6 } }

pub fn Room.get(self, id: PupilId) -> Pupil? { @pupils.first_where(pupil => pupil.id == id) }
pub fn Room.at(self, desk: Int) -> Pupil? { @pupils.first_where(pupil => pupil.desk == desk) }

// The pupil with exactly this name, unless there are several.
pub fn Room.only_named(self, name: Str) -> Pupil? {
  claim (result is none) == (@pupils.count(pupil => pupil.name == name) != 1)
  claim if result is some(found) { @pupils.has(found) and found.name == name }

  if @pupils.count(pupil => pupil.name == name) != 1 { return none }
  @pupils.first_where(pupil => pupil.name == name)
}

pub fn Room.present(self) -> List<Pupil> {
  claim every pupil: Pupil {
    result.has(pupil) == (@pupils.has(pupil) and not pupil.is_absent)
  }

  @pupils.filter(pupil => not pupil.is_absent)
}

// The same room, with these pupils no longer absent.
pub fn Room.with_present(self, ids: [PupilId]) -> Room {
  pupils = @pupils.map(it => Pupil { ..it, is_absent: it.is_absent and not ids.has(it.id) })
  Room { ..self, pupils }
}

// The same room, with these counts of earlier turns, in the order of the class list.
pub fn Room.with_turns(self, turns: [u16]) -> Room {
  proved require turns.size == @pupils.size

  pupils = List.filled_by(turns.size, at => Pupil { ..@pupils[at], earlier_turns: turns[at] })
  Room { ..self, pupils }
}

// How many rows it takes to show everyone.
pub fn Room.rows(self) -> Int { @pupils.map(pupil => pupil.desk / @columns + 1).max() else 0 }

// Seats a new pupil at the first free desk. Returns false if there's none.
pub fn Room.add(edit self, name: Str) -> Bool {
  desk = @free_desk() else return false
  id = @unused_id() else return false
  @pupils.push(Pupil { id, name, desk })
  true
}

fn Room.free_desk(self) -> Desk? {
  for desk in 0..max_desks {
    if @at(desk) is none { return desk }
  }

  none
}

fn Room.unused_id(self) -> PupilId? {
  for number in 0..max_desks {
    id = PupilId(u16(number))
    if @get(id) is none { return id }
  }

  none
}

pub fn Room.remove(edit self, id: PupilId) {
  if @pupils.find_where(pupil => pupil.id == id) is some(at) { _ = @pupils.remove(at) }
}

pub fn Room.update(edit self, id: PupilId, name: Str, earlier_turns: u16, is_absent: Bool) {
  at = @pupils.find_where(pupil => pupil.id == id) else return
  @pupils[at] = Pupil { id, desk: @pupils[at].desk, name, earlier_turns, is_absent }
}

// Whoever was at that desk takes the one that's left.
pub fn Room.move(edit self, id: PupilId, desk: Desk) {
  // Only desks change, so each pupil keeps their own sightings and turns.
  claim @pupils.size == old @pupils.size
  claim every at, pupil in old @pupils {
    @pupils[at] == (Pupil { ..pupil, desk: @pupils[at].desk })
  }

  mover = @pupils.find_where(pupil => pupil.id == id) else return
  if @pupils.find_where(pupil => pupil.desk == desk) is some(other) {
    @pupils[other].desk = @pupils[mover].desk
  }

  @pupils[mover].desk = desk
}

// Reads a pasted class list, which has a name on each line, or one line of names between commas.
pub fn read_names(text: Str) -> List<Text> {
  lines = tidied(text.lines())
  [only] = lines else return lines
  tidied(only.replace("、", ",").split(',').list())
}

fn tidied(names: [Str]) -> List<Text> {
  names.map(name => unicode.trim(name).replace("\t", " ")).filter(name => not name.is_blank())
}
