// Calling a pupil to the board out of turn.
part of lesson

// What a pupil was last seen using, if that method is still to come.
pub fn Lesson.suggested_for(self, pupil: PupilId) -> Method? {
  claim every method: Method {
    (result == method)
      == (@agenda().has(method) and census.has_standing(@journal.entries, pupil, :using(method.id)))
  }

  latest = census.standing(@journal.entries, pupil)
  @agenda().first_where(method => latest == :using(method.id))
}

// A method's prerequisites that the class hasn't heard yet.
pub fn Lesson.unheard_needs(self, method: Method) -> List<MethodId> {
  claim result.is_empty() == every need in method.needs { was_presented(@journal.entries, need) }

  method.needs.filter(need => not was_presented(@journal.entries, need))
}

// Ids are used again, so this asks for the very pupil and method that the teacher was looking at.
pub fn Lesson.can_volunteer(self, pupil: Pupil, method: Method) -> Bool {
  @free_pupils().has(pupil) and @agenda().has(method) and @unheard_needs(method).is_empty()
}

// Sends a volunteer to the board, ahead of those who are still to come. Returns false if it can't.
pub fn Lesson.call_volunteer(edit self, now: Moment, pupil: Pupil, method: Method) -> Bool {
  spec before = old @journal.entries

  // Anyone who's here and isn't excused can take any method that's still to come, unless that would
  // give a child a second turn, or put a method ahead of its prerequisite.
  claim result
    == ((old @room.pupils).has(pupil)
      and discussion.is_available(pupil, before, old @wishes)
      and (old @agenda()).has(method)
      and every need in method.needs { was_presented(before, need) })
  claim if not result { identical(self, old self) }

  // The turn is for just that pupil and method. If nobody had seen them use it, a sighting comes
  // first, in the same second.
  spec has_sighting = was_seen_using(before, pupil.id, method.id)
  claim if result {
    @journal.entries.size == before.size + (if has_sighting { 1 } else { 2 })
      and @journal.entries.last()?.event == :presentation(method.id, pupil.id)
  }

  claim if result and not has_sighting {
    @journal.entries[before.size].event == :seen(pupil.id, :using(method.id))
      and @journal.entries[before.size].at == @journal.entries[before.size + 1].at
  }

  // No earlier entry is altered, no excuse ends, and no order is set where there was none.
  claim @journal.entries[..before.size] == before
  claim identical(self, Lesson {
    ..old self,
    journal: @journal,
    stopwatch: @stopwatch,
    wishes: Wishes { ..old @wishes, order: @wishes.order },
  })

  claim if (old @wishes.order).is_empty() { @wishes.order.is_empty() }

  // The other methods keep their order.
  claim if result {
    @agenda() == (old @agenda()).filter(other => other.id != method.id)
  }

  // Nobody else is counted as called on, such as the pupil who gave way.
  claim every other: PupilId {
    has_presented(@journal.entries, other)
      == (has_presented(before, other) or (result and other == pupil.id))
  }

  // The class never hears a method before what it builds on, or from a child who wasn't seen using
  // it, and the lesson's download still opens.
  claim if presentations.are_in_order(before, @ladder) {
    presentations.are_in_order(@journal.entries, @ladder)
  }

  claim if presentations.follow_sightings(before) {
    presentations.follow_sightings(@journal.entries)
  }

  claim if (old self).hangs_together() { @hangs_together() }

  if not @can_volunteer(pupil, method) { return false }
  spec was = @agenda()

  // An order can name a method ahead of a prerequisite that it has since gained. Left as it is,
  // that method would jump ahead once the volunteer had presented the prerequisite.
  if not @wishes.order.is_empty() {
    others = @agenda().filter(other => other.id != method.id)
    @wishes.order = agenda.order_led_by(method.id, others, @ladder.methods, @wishes.order)
  }

  @record_volunteer(now, pupil, method)

  spec rest = was.filter(other => other.id != method.id)
  proof out_of_turn.others_can_follow(
    @ladder, method, was, before, @journal.entries, @wishes.skipped,
  )
  prove if not @wishes.order.is_empty() { agenda.names_in_turn(@wishes.order, rest) }
  prove if @wishes.order.is_empty() {
    rest == agenda.in_ladder_order(@ladder, @journal.entries, @wishes.skipped)
  }

  true
}

fn Lesson.record_volunteer(edit self, now: Moment, pupil: Pupil, method: Method) {
  proved require not has_presented(@journal.entries, pupil.id)
  spec before = old @journal.entries
  spec has_sighting = was_seen_using(before, pupil.id, method.id)
  claim identical(self, Lesson { ..old self, journal: @journal, stopwatch: @stopwatch })
  claim @journal.entries.size == before.size + (if has_sighting { 1 } else { 2 })
    and @journal.entries[..before.size] == before
    and @journal.entries.last()?.event == :presentation(method.id, pupil.id)
  claim if not has_sighting {
    @journal.entries[before.size].event == :seen(pupil.id, :using(method.id))
      and @journal.entries[before.size].at == @journal.entries[before.size + 1].at
  }

  claim every id: MethodId {
    was_presented(@journal.entries, id) == (was_presented(before, id) or id == method.id)
      and was_seen(@journal.entries, id) == (was_seen(before, id) or id == method.id)
  }

  claim if presentations.are_in_order(before, @ladder)
      and @ladder.methods.has(method)
      and every need in method.needs { was_presented(before, need) } {
    presentations.are_in_order(@journal.entries, @ladder)
  }

  claim if (old self).hangs_together()
      and @ladder.methods.has(method)
      and @room.pupils.has(pupil)
      and not was_presented(before, method.id) {
    @hangs_together()
  }

  if not methods_used(@journal.entries, pupil.id).has(method.id) {
    @record(now, :seen(pupil.id, :using(method.id)))
  }

  @record(now, :presentation(method.id, pupil.id))
}
