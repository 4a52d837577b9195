// The discussion: who is proposed, in what order, and calling them up in turn.
part of lesson

pub fn Lesson.proposal(self) -> List<Turn> {
  discussion.propose(@ladder, @room, @journal.entries, @wishes)
}

// The methods that are still to come, in order.
pub fn Lesson.agenda(self) -> List<Method> {
  spec unordered = agenda.in_ladder_order(@ladder, @journal.entries, @wishes.skipped)
  claim if @wishes.order.is_empty() { result == unordered }
  claim every wished: [Method] {
    if is_permutation(wished, unordered)
        and agenda.names_in_turn(@wishes.order, wished)
        and agenda.respects_prerequisites(wished, @journal.entries) {
      result == wished
    }
  }

  @proposal().map(turn => turn.method)
}

// The turns that have been taken.
pub fn Lesson.presented(self) -> List<Turn> {
  @journal.entries.filter_map(entry => {
    :presentation(method, presenter) = entry.event else return none
    pupil = if presenter is some(id) { @room.get(id) } else { none }
    some(Turn { method: try @ladder.get(method), pupil })
  })
}

// The pupils who could still go to the board, with the least often called on first.
pub fn Lesson.free_pupils(self) -> List<Pupil> {
  discussion.queue(@room, @journal.entries, @wishes)
}

// Puts the agenda in the teacher's order, or fails with the reason why it can't.
pub fn Lesson.reorder(edit self, wished: [Method]) {
  claim succeeds == agenda.respects_prerequisites(wished, @journal.entries)
  claim if fails { identical(self, old self) }

  // What the teacher then sees is what they asked for, and nothing else has changed.
  claim if succeeds and is_permutation(wished, old @agenda()) { @agenda() == wished }
  claim @differs_only_in_order(old self)

  agenda.check_order(wished, @journal.entries)
  @wishes.order = wished.map(method => method.id)
  prove if agenda.has_no_repeats(wished) { agenda.names_in_turn(@wishes.order, wished) }
}

// Records the next turn, if it's still the one that the teacher was looking at.
pub fn Lesson.present(edit self, now: Moment, turn: Turn) {
  spec before = old @journal.entries

  // The next turn adds one entry, and any other changes nothing.
  claim if (old @proposal()).first() == turn {
    @adds_just(old self, :presentation(turn.method.id, turn.pupil?.id))
  } else {
    identical(self, old self)
  }

  // Each child who's still to come may have been told what to show, and when.
  claim if (old @proposal()).first() == turn { @proposal() == (old @proposal())[1..] }

  // Whichever turn it's given, it records only a method that's new to the class, and whose
  // prerequisites they've heard.
  claim if @journal.entries != before {
    @ladder.methods.has(turn.method)
      and not was_presented(before, turn.method.id)
      and every need in turn.method.needs { was_presented(before, need) }
  }

  // No child is called up for a method that they weren't seen using, or twice, or while absent or
  // excused.
  claim if @journal.entries != before and turn.pupil is some(pupil) {
    was_seen_using(before, pupil.id, turn.method.id)
      and @room.pupils.has(pupil)
      and discussion.is_available(pupil, before, @wishes)
  }

  // So a record that kept the rules still does.
  claim @keeps_the_rules_of(old self, erased: none)

  if @proposal().first() != turn { return }
  spec was = @proposal()
  @record(now, :presentation(turn.method.id, turn.pupil?.id))
  prove if @proposal() returns rest { rest == was[1..] } by {
    calling_up.the_rest_stay(@ladder, @room, before, @journal.entries, @wishes, was, @proposal())
  }
}
