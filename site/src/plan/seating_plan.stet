// Who is in the class, and where they sit.
import ../parts/seating { Classroom }
import ../parts/words
import ../rules/lesson { Lesson }
import ../rules/room { Desk, Pupil, max_columns, max_desks }
import ../shelf
import ./count_turns { CountTurns }
import ./pupil_editor { PupilEditor }

pub view SeatingPlan(lesson: Lesson, edit unseated_names: Text) {
  var editing: Pupil? = none
  var moving: Pupil? = none

  fn move_to(desk: Desk) {
    mover = replace(edit @moving, none) else return
    shelf.change(it => it.room.move(mover.id, desk))
  }

  fn begin_move() { @moving = replace(edit @editing, none) }

  spare_rows = if @moving is none { 0 } else { 1 }

  <div class="with-sidebar" on.keydown.escape={@moving = none}>
    <div class="pile">
      if @moving is some(mover) {
        <div class="toolbar">
          <p role="status">
            "Tap the desk that {words.pupil_name(lesson, mover.id)} moves to. Anyone who's there will swap."
          </p>
          <button on.click={@moving = none}>"Cancel"</button>
        </div>
      }
      <Classroom lesson={lesson} rows={lesson.room.rows() + spare_rows}>
        view desk(pupil) {
          <button
            class="plain desk tone-wood"
            class.absent={pupil.is_absent}
            aria-label="{pupil.name}'s desk"
            aria-pressed={if @moving?.id == pupil.id { true }}
            on.click={if @moving is none { @editing = pupil } else { move_to(pupil.desk) }}
          >
            <strong>{pupil.name}</strong>
            <small>
              if pupil.is_absent { "Absent" } else { {words.turns_so_far(pupil)} }
            </small>
          </button>
        }

        view vacancy(number) {
          if @moving is not none and Desk.of(number) is some(free) {
            <button
              class="plain desk tone-unobserved"
              aria-label="Free desk {number + 1}"
              on.click={move_to(free)}
            >
              <small>"Free"</small>
            </button>
          }
        }
      </Classroom>
    </div>
    <ClassList lesson={lesson} typed={edit @unseated_names}/>
  </div>
  if @editing is some(pupil) {
    <PupilEditor
      key={pupil.id}
      lesson={lesson}
      pupil={pupil}
      on.move={begin_move()}
      on.close={@editing = none}
    />
  }
}

view ClassList(lesson: Lesson, edit typed: Text) {
  live names = room.read_names(@typed)
  live is_too_many = lesson.room.pupils.size + @names.size > max_desks

  fn add() {
    newcomers = copy @names
    shelf.change(it => for name in newcomers { _ = it.room.add(name) })
    @typed = ""
  }

  <section class="panel">
    <header>
      <h2>"The class"</h2><small>{lesson.room.pupils.size.with_noun("pupil", "pupils")}</small>
    </header>
    <p class="muted">
      "Tap a desk to move a pupil, mark them absent, or say how often they've presented before."
    </p>
    <form on.submit={add()}>
      <label>
        "Names to add, one to a line" <textarea rows="4" value={edit @typed}></textarea>
      </label>
      if @is_too_many {
        <p class="alert danger" role="alert">"The chart has room for {max_desks} pupils."</p>
      }
      <button class="primary" disabled={@names.is_empty() or @is_too_many}>"Seat them"</button>
    </form>
    <label>
      "Desks in a row"
      <select value={lesson.room.columns} on.change={shelf.change(it => it.room.columns = value)}>
        for count in 2..=max_columns { <option value={count}>{count}</option> }
      </select>
    </label>
    <CountTurns/>
  </section>
}
