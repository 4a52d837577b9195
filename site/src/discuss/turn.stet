// One turn of the proposal, with the reasons for it.
import icons { Icon }
import widgets/menus
import ../parts/marks { Mark }
import ../parts/notes { SignedNote }
import ../parts/words
import ../rules/census
import ../rules/discussion { Turn }
import ../rules/journal { Entry }
import ../rules/lesson { Lesson }
import ../rules/methods { MethodId }
import ../rules/room { Pupil, PupilId }
import ../shelf

pub view TurnCard(lesson: Lesson, turn: Turn) {
  <div class="turn">
    <Mark standing={:using(turn.method.id)}/>
    <div class="method">
      <strong>{turn.method.name}</strong>
      <small>{words.builds_on(lesson, turn.method)}</small>
    </div>
    <div class="reason">
      if turn.pupil is some(pupil) {
        <Evidence lesson={lesson} pupil={pupil} method={turn.method.id}/>
      } else {
        <p>{why_the_teacher(lesson, turn.method.id)}</p>
      }
    </div>
    <div class="actions">
      <PresenterMenu lesson={lesson} turn={turn}/>
      <button
        class="ghost icon"
        aria-label="Leave out {turn.method.name}"
        data-tip="Leave out"
        on.click={shelf.change(it => it.wishes.leave_out(turn.method.id))}
      >
        <Icon name={icons.x}/>
      </button>
    </div>
  </div>
}

view PresenterMenu(lesson: Lesson, turn: Turn) {
  fn pick(pupil: PupilId?) { shelf.change(it => it.wishes.pick(turn.method.id, pupil)) }

  <menus.Menu
    class="presenter"
    aria-label="Presenter of {turn.method.name}: {turn.pupil?.name else "Teacher"}"
  >
    view label() {
      <span>{turn.pupil?.name else "Teacher"}</span><Icon name={icons.chevron_down}/>
    }

    for pupil in lesson.free_pupils() {
      if not journal.methods_used(lesson.journal.entries, pupil.id).has(turn.method.id) { continue }
      <menus.RadioItem checked={turn.pupil == pupil} on.click={pick(pupil.id)}>
        "{pupil.name} "<small>{words.turns_so_far(pupil)}</small>
      </menus.RadioItem>
    }
    <menus.RadioItem checked={turn.pupil is none} on.click={pick(none)}>
      "The teacher"
    </menus.RadioItem>
    if turn.pupil is some(pupil) {
      <hr/>
      <menus.MenuItem on.click={shelf.change(it => it.wishes.excuse(pupil.id))}>
        "Excuse {pupil.name} today"
      </menus.MenuItem>
    }
  </menus.Menu>
}

view Evidence(lesson: Lesson, pupil: Pupil, method: MethodId) {
  sightings = lesson.journal.entries.filter(entry => entry.work_of(pupil.id) == :using(method))
  latest = sightings.last() else return
  has_moved_on = census.standing(lesson.journal.entries, pupil.id) != :using(method)

  <p>
    "{when_seen(sightings, latest)}{if has_moved_on { ", and has since changed" } else { "" }}. "
    "{words.turns_so_far(pupil)}."
  </p>
  if sightings.last_where(entry => not entry.note.is_empty()) is some(noted) {
    <SignedNote entry={noted}/>
  }
}

// If none of the sightings is the teacher's own, this says whose they are.
fn when_seen(sightings: [Entry], latest: Entry) -> Text {
  time = words.clock(latest.at)
  if sightings.any(entry => entry.observer is none) { return "Seen at {time}" }
  names = Set.of(sightings.filter_map(entry => entry.observer)).keys()
  "Seen by {words.listed(names)}{if names.size > 1 { ", last" } else { "" }} at {time}"
}

fn why_the_teacher(lesson: Lesson, method: MethodId) -> Text {
  if lesson.wishes.picks.has(discussion.Pick { method, pupil: none }) {
    return "You chose to show it yourself."
  }

  if journal.was_seen(lesson.journal.entries, method) {
    return "Nobody who used it is free to present."
  }

  "Nobody was seen using it, but a later method builds on it."
}
