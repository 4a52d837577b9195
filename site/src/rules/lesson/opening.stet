// Opening a lesson from a file.
part of lesson

// The lesson in a file, unless it's damaged.
pub fn Lesson.from_file(text: Str) -> Lesson? {
  var lesson = try json.try_decode<Lesson>(text)
  if not lesson.is_whole() { return none }

  // One that was edited by hand may have run out of ids, or have a clock that's behind its journal.
  lesson.journal.renumber()
  lesson.stopwatch.reading = max(lesson.stopwatch.reading, lesson.journal.length())
  lesson
}

// Whether a file may be opened. It isn't asked for each presentation's prerequisites or sighting,
// since a teacher can add the one or erase the other afterward, and must get their lesson back.
pub fn Lesson.is_whole(self) -> Bool {
  claim result == @hangs_together()

  for at, entry in @journal.entries {
    if entry.event is :presentation(method, _) and was_presented(@journal.entries[..at], method) {
      return false
    }
  }

  @journal.entries.all(entry => {
    if entry.event.method() is some(id) and @ladder.get(id) is none { return false }
    entry.event.pupils().all(id => @room.get(id) is not none)
  })
}
