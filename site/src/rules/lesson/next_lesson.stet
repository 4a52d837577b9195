// Starting the class's next lesson from this one.
part of lesson

// A new lesson. If it keeps the plan, today's surprises are now among the anticipated methods.
pub fn Lesson.sequel(self, title: Str, keeps_class: Bool, keeps_plan: Bool) -> Lesson {
  claim result.journal.entries.is_empty() and result.wishes == (Wishes {})
  claim result.room.pupils.size == if keeps_class { @room.pupils.size } else { 0 }

  // Whoever presented has one more turn, if the count has room for it, and nobody else's changes.
  // Everyone is back, at the same desk.
  claim every at, next in result.room.pupils {
    pupil = @room.pupils[at]
    added = if has_presented(@journal.entries, pupil.id) { 1 } else { 0 }
    Int(next.earlier_turns) == min(Int(pupil.earlier_turns) + added, 65535)
      and next == (Pupil { ..pupil, earlier_turns: next.earlier_turns, is_absent: false })
  }

  claim result.ladder.methods.size == if keeps_plan { @ladder.methods.size } else { 0 }
  claim every at, method in result.ladder.methods {
    method == (Method { ..@ladder.methods[at], is_surprise: false })
  }

  class = if keeps_class { @room_afterward() } else { Room() }
  if not keeps_plan { return Lesson { title, room: class, ladder: Ladder() } }
  Lesson { ..@cleared(), title, room: class, ladder: @ladder.all_anticipated() }
}

// The class as it starts its next lesson: everyone is back, and today's turns have been counted.
fn Lesson.room_afterward(self) -> Room {
  var next = @room
  for pupil in @room.pupils {
    next.update(pupil.id, pupil.name, @turns_with_today(pupil), false)
  }

  next
}

pub fn Lesson.turns_with_today(self, pupil: Pupil) -> u16 {
  pupil.earlier_turns.saturating_add(if has_presented(@journal.entries, pupil.id) { 1 } else { 0 })
}
