// Clearing the journal, and what Undo and Redo bring back.
part of lesson

// The same plan and class, with nothing recorded.
pub fn Lesson.cleared(take self) -> Lesson {
  times_cleared = @times_cleared +% 1
  Lesson { ..self, journal: Journal(), wishes: Wishes {}, stopwatch: Stopwatch {}, times_cleared }
}

// What Undo and Redo bring back. The time has passed all the same, and a text field has an undo of
// its own, so those stay as they are now. Only across a clear does the version's own clock return.
pub fn Lesson.restored_to(self, version: Lesson) -> Lesson {
  // These come back together, so a record is never set beside another version's class or plan.
  claim result.journal == version.journal
    and result.room == version.room
    and result.ladder == version.ladder
    and result.wishes == version.wishes
  claim if version.times_cleared == @times_cleared { result.stopwatch == @stopwatch }

  Lesson {
    ..version,
    title: @title,
    problem: @problem,
    prepared_hints: @prepared_hints,
    stopwatch: if version.times_cleared == @times_cleared { @stopwatch } else { version.stopwatch },
  }
}

// Undoing a clear loses nothing, even if the clock was started again meanwhile, and redoing it
// leaves nothing.
pub proof fn clearing_can_be_undone(lesson: Lesson, restarted: Stopwatch) {
  claim (Lesson { ..lesson.cleared(), stopwatch: restarted }).restored_to(lesson) == lesson
  claim lesson.restored_to(lesson.cleared()) == lesson.cleared()
}
