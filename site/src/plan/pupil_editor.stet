// The form for one pupil.
import ../parts/titled_dialog { TitledDialog }
import ../rules/lesson { Lesson }
import ../rules/room { Pupil }
import ../shelf
import ./outdated { Outdated }

pub view PupilEditor(lesson: Lesson, pupil: Pupil, on.move, on.close) {
  var name = pupil.name
  var earlier_turns: u16? = pupil.earlier_turns
  var is_absent = pupil.is_absent
  live is_outdated = not lesson.room.pupils.has(pupil)
  live can_save = not (@is_outdated or @name.is_blank() or @earlier_turns is none)

  fn save(then_move: Bool = false) {
    turns = @earlier_turns else return
    shelf.change(it => it.room.update(pupil.id, @name.trim(), turns, @is_absent))
    if then_move { on.move() } else { on.close() }
  }

  fn remove() {
    shelf.change(it => it.remove_pupil(pupil.id))
    on.close()
  }

  is_mentioned = lesson.mentions_pupil(pupil.id)

  <TitledDialog title={pupil.name} on.close={on.close()}>
    <form on.submit={save()}>
      <label>"Name" <input value={edit @name}/></label>
      <label>
        "Times called on before this lesson"
        <input inputmode="numeric" value={edit @earlier_turns}/>
      </label>
      <label><input type="checkbox" role="switch" checked={edit @is_absent}/>"Absent today"</label>
      if @is_outdated {
        <Outdated/>
      } else if is_mentioned {
        <small class="muted">"{pupil.name} is in the journal, and so can't be removed."</small>
      }
      <footer>
        <button type="button" disabled={is_mentioned or @is_outdated} on.click={remove()}>
          "Remove"
        </button>
        <button type="button" disabled={not @can_save} on.click={save(then_move: true)}>
          "Change desks"
        </button>
        <button class="primary" disabled={not @can_save}>"Save"</button>
      </footer>
    </form>
  </TitledDialog>
}
