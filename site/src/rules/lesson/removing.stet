// Removing a pupil or a method, which is allowed only if the journal doesn't mention them.
part of lesson

pub fn Lesson.mentions_pupil(self, id: PupilId) -> Bool {
  @journal.entries.any(entry => entry.event.pupils().has(id))
}

pub fn Lesson.mentions_method(self, id: MethodId) -> Bool {
  @journal.entries.any(entry => entry.event.method() == id)
}

// Ids are used again, so nothing may be left that a newcomer would inherit.
pub fn Lesson.remove_pupil(edit self, id: PupilId) {
  claim if (old self).hangs_together() { @hangs_together() }
  claim @journal == old @journal
  claim every other in old @wishes.excused {
    @wishes.excused.has(other) or (other == id and not @has_pupil(id))
  }

  claim if not identical(self, old self) {
    not @has_pupil(id)
      and not @wishes.excused.has(id)
      and every pick in @wishes.picks { pick.pupil != id }
  }

  if @mentions_pupil(id) { return }
  @room.remove(id)
  @wishes.picks.retain(pick => pick.pupil != id)
  @wishes.end_excuse(id)
}

pub fn Lesson.remove_method(edit self, id: MethodId) {
  claim if (old self).hangs_together() { @hangs_together() }
  claim @journal == old @journal
  claim @wishes.excused == old @wishes.excused
  claim if not identical(self, old self) {
    not @has_method(id)
      and not @wishes.order.has(id)
      and not @wishes.skipped.has(id)
      and every pick in @wishes.picks { pick.method != id }
  }

  if @mentions_method(id) { return }
  @ladder = @ladder.without(id)
  @wishes.picks.retain(pick => pick.method != id)
  @wishes.order.retain(other => other != id)
  @wishes.bring_back(id)
}
