// Recording what is seen on the walk: sightings, surprises, hints and conversations.
part of lesson

pub fn Lesson.observe(edit self, now: Moment, pupil: PupilId, work: Work, note: Str) {
  claim @adds_just(old self, :seen(pupil, work))

  @record(now, :seen(pupil, work), note: note)
}

// Adds a method that nobody anticipated. If its name is already on the ladder, it's that method.
pub fn Lesson.add_surprise(edit self, name: Str, level: Level) -> MethodId {
  claim identical(self, Lesson { ..old self, ladder: @ladder })
  claim @ladder.only_gains_surprises(old @ladder)

  if @ladder.named(name) is some(known) { return known.id }
  id = @ladder.unused_id()
  @ladder = @ladder.including(Method { id, name: name.trim(), level, is_surprise: true }) catch _ {
    panic("a new method with no prerequisites always fits")
  }

  id
}

pub fn Lesson.hint(edit self, now: Moment, pupils: [PupilId], words: Str) {
  claim @adds_just(old self, :hint(pupils))

  @record(now, :hint(pupils), note: words)
}

pub fn Lesson.converse(edit self, now: Moment, pupils: [PupilId], note: Str) {
  claim @adds_just(old self, :conversation(pupils))

  @record(now, :conversation(pupils), note: note)
}

// Recording anything sets the clock going, since that's easily forgotten as a lesson begins.
fn Lesson.record(edit self, now: Moment, event: Event, note: Str = "") {
  proved require if event.presenter() is some(pupil) { not has_presented(@journal.entries, pupil) }

  @stopwatch.run(now)
  @journal.record(@stopwatch.time(now), event, note: note.trim())
}
