// Who and what the proposal has passed over, so that the teacher can decide whether that's right.
import ../parts/marks { Mark }
import ../parts/words
import ../rules/census
import ../rules/discussion { Turn }
import ../rules/journal
import ../rules/lesson { Lesson }
import ../rules/methods { Method }
import ../shelf

const most_shown = 5

pub view QuietVoices(lesson: Lesson) {
  entries = lesson.journal.entries
  unobserved =
    lesson.free_pupils().filter(pupil => census.standing(entries, pupil.id) == :unobserved)

  if unobserved.is_empty() { return }

  <section class="panel">
    <h2>"Worth one more lap"</h2>
    <p class="muted">
      "{unobserved.size.with_noun("pupil", "pupils")} can't be proposed until you've seen their work."
    </p>
    <ul class="quiet">
      for pupil in unobserved.first_items(most_shown) {
        <li>
          <Mark standing={:unobserved}/>
          <div>"{pupil.name} "</div>
          <small>{words.turns_so_far(pupil)}</small>
        </li>
      }
    </ul>
  </section>
}

pub view LeftOut(lesson: Lesson, proposed: [Turn]) {
  turns = lesson.presented() + proposed
  unheard =
    lesson.ladder.methods.filter(method => not turns.any(turn => turn.method.id == method.id))

  <section class="panel">
    <h2>"Not in this discussion"</h2>
    if unheard.is_empty() { <p class="muted">"No method is left out."</p> }
    <ul class="left-out" tabindex="-1">
      for method in unheard { <Unheard lesson={lesson} method={method}/> }
      for pupil in lesson.room.pupils if lesson.wishes.excused.has(pupil.id) {
        <li>
          <div>"{pupil.name} "<small>"Excused today"</small></div>
          <button
            class="small"
            aria-label="Bring back {pupil.name}"
            on.click={shelf.change(it => it.wishes.end_excuse(pupil.id))}
          >
            "Bring back"
          </button>
        </li>
      }
    </ul>
    if lesson.wishes != lesson.wishes.excuses_only() {
      <button on.click={shelf.change(it => it.wishes = it.wishes.excuses_only())}>
        "Go back to the page's proposal"
      </button>
    }
  </section>
}

view Unheard(lesson: Lesson, method: Method) {
  is_skipped = lesson.wishes.skipped.has(method.id)

  <li>
    <Mark standing={:using(method.id)}/>
    <div>
      "{method.name} "
      <small>{why_unheard(is_skipped, journal.was_seen(lesson.journal.entries, method.id))}</small>
    </div>
    if is_skipped {
      <button
        class="small"
        aria-label="Bring back {method.name}"
        on.click={shelf.change(it => it.wishes.bring_back(method.id))}
      >
        "Bring back"
      </button>
    }
  </li>
}

table why_unheard(is_skipped: Bool, was_seen: Bool) -> Str {
  true  | _     => "You left it out"
  false | true  => "Builds on one that you left out"
  false | false => "Nobody was seen using it"
}
