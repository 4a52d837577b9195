// Taking a hand that's gone up, in place of the pupil who was next.
import icons { Icon }
import ../parts/marks { Mark }
import ../parts/titled_dialog { TitledDialog }
import ../parts/words
import ../rules/alphabet { alphabetical_key }
import ../rules/lesson { Lesson }
import ../rules/methods { Method }
import ../rules/room { Pupil, Room }
import ../shelf

pub view CallVolunteer(lesson: Lesson) {
  var is_choosing = false

  <button on.click={@is_choosing = true}><Icon name={icons.hand}/>"Call a volunteer…"</button>
  if @is_choosing {
    <TitledDialog title="Call a volunteer" on.close={@is_choosing = false}>
      <VolunteerForm lesson={lesson} on.call={@is_choosing = false}/>
    </TitledDialog>
  }
}

view VolunteerForm(lesson: Lesson, on.call) {
  // These aren't ids, which another tab could give to a newcomer while the form is open.
  var volunteer: Pupil? = none
  var chosen: Method? = none

  live free = lesson.free_pupils().sorted_by(pupil => alphabetical_key(pupil.name))
  live agenda = lesson.agenda()
  live listed = @free.first_where(pupil => pupil == @volunteer)
  live can_call =
    @volunteer is some(pupil) and @chosen is some(method) and lesson.can_volunteer(pupil, method)

  fn choose(id: Int?) {
    @volunteer = @free.first_where(pupil => Int(pupil.id) == id)
    @chosen = if @volunteer is some(pupil) { lesson.suggested_for(pupil.id) } else { none }
  }

  fn call() {
    (some(pupil), some(method)) = (@volunteer, @chosen) else return
    var was_called = false
    shelf.change(it => was_called = it.call_volunteer(Clock.now(), pupil, method))
    if was_called { on.call() }
  }

  <form on.submit={call()}>
    <label>
      "Pupil"
      <select
        aria-label="Pupil"
        autofocus
        value={@listed.map(pupil => Int(pupil.id))}
        on.change={choose(value)}
      >
        <option value="">
          {if @free.is_empty() { "Nobody is free" } else { "Choose…" }}
        </option>
        for pupil in @free {
          <option value={Int(pupil.id)}>{told_apart(lesson.room, pupil)}</option>
        }
      </select>
      <small>"Anyone who's here, isn't excused, and hasn't presented yet."</small>
    </label>
    <fieldset disabled={@listed is none}>
      <legend>"Method"</legend>
      for method in @agenda {
        needs = lesson.unheard_needs(method)
        <label class="method">
          <input
            type="radio"
            name="method"
            aria-label={method.name}
            checked={method == @chosen}
            on.change={@chosen = method}
          />
          <Mark standing={:using(method.id)}/>
          <span>
            {method.name}
            if not needs.is_empty() {
              <small>"Waits for {words.method_names(lesson, needs)}"</small>
            }
          </span>
        </label>
      }
    </fieldset>
    if @volunteer is some(pupil) and @listed is none {
      <p class="alert warning" role="alert">
        "{pupil.name} has been changed, or is no longer free. Choose again."
      </p>
    } else if @chosen is some(method) {
      if not @agenda.has(method) {
        <p class="alert warning" role="alert">
          "“{method.name}” has been changed, or is no longer waiting. Choose again."
        </p>
      } else if lesson.unheard_needs(method).first() is some(need) {
        <p class="alert warning" role="alert">
          {words.refusal(lesson, :too_early(method.id, need))}
        </p>
      }
    }
    <footer><button class="primary" disabled={not @can_call}>"Call to the board"</button></footer>
  </form>
}

// Two pupils can have the same name.
fn told_apart(class: Room, pupil: Pupil) -> Text {
  if class.only_named(pupil.name) is not none { return pupil.name }
  "{pupil.name} (row {pupil.desk / class.columns + 1}, desk {pupil.desk % class.columns + 1})"
}
