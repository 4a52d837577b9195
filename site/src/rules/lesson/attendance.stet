// Who was at the lesson, as the replay counts them.
part of lesson

// The lesson for looking back on. A pupil who's in the journal was there, even if they went home
// afterward and were marked absent.
pub fn Lesson.as_attended(self) -> Lesson {
  claim identical(result, Lesson { ..self, room: result.room })
  claim result.room.pupils.size == @room.pupils.size
  claim every at, pupil in @room.pupils {
    result.room.pupils[at]
      == (Pupil { ..pupil, is_absent: pupil.is_absent and not @mentions_pupil(pupil.id) })
  }

  // Nothing that was seen of a child is left out of the replay.
  claim every pupil in result.room.pupils {
    if pupil.is_absent { census.is_never_seen(@journal.entries, pupil.id) }
  }

  named = @journal.entries.flat_map(entry => entry.event.pupils())
  Lesson { ..self, room: @room.with_present(named) }
}
