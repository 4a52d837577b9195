// The anticipated methods, in a column for each level.
import icons { Icon }
import extra/sortable
import widgets/toasts
import ../parts/marks { Mark }
import ../parts/words
import ../rules/lesson { Lesson }
import ../rules/methods { Ladder, Level, Method, MethodId }
import ../shelf
import ./method_editor { MethodEditor }

pub view LadderBoard(lesson: Lesson) {
  var editing: Method? = none

  live lists = Level.all.map(level => lesson.ladder.methods.filter(method => method.level == level))
  live board =
    sortable.board(@lists, method => method.id, method => method.name, on.move: move_method(value))

  fn move_method(move: sortable.Move<MethodId>) {
    var moved = copy lesson.ladder.methods
    move.apply(edit moved, method => method.id)
    if edit moved.first_where(method => method.id == move.id) is some(method) {
      method.level = Level.all[move.to.list]
    }

    ladder = Ladder.of(moved) catch flaw { return toasts.show(words.refusal(lesson, flaw)) }
    shelf.change(it => it.ladder = copy ladder)
  }

  <section class="panel">
    <header>
      <h2>"Methods that you anticipate"</h2>
      <small class="muted">
        "The discussion climbs from left to right. Drag a card to move it."
      </small>
    </header>
    <div class="levels">
      for at, level in Level.all key level {
        <div class="level">
          <h3>"{level.label} "<small>{level.gist}</small></h3>
          <sortable.Column board={@board} index={at} label={level.label}>
            view row(method) {
              <Card lesson={lesson} method={method} on.open={@editing = method}/>
            }
          </sortable.Column>
          <button
            class="ghost"
            aria-label="Add a {level.name} method"
            on.click={@editing = Method { id: lesson.ladder.unused_id(), name: "", level }}
          >
            <Icon name={icons.plus}/>"Add"
          </button>
        </div>
      }
    </div>
  </section>
  if @editing is some(method) {
    <MethodEditor key={method.id} lesson={lesson} method={method} on.close={@editing = none}/>
  }
}

view Card(lesson: Lesson, method: Method, on.open) {
  <div class="method">
    <Mark standing={:using(method.id)}/>
    <strong>{method.name}</strong>
    <button class="ghost icon small" aria-label="Edit {method.name}" on.click={on.open()}>
      <Icon name={icons.pencil}/>
    </button>
    <div class="details">
      <span class="note">{method.look_for}</span>
      <small>{words.builds_on(lesson, method)}</small>
      if method.is_surprise {
        <span class="badge primary"><Icon name={icons.sparkles}/>"Surprise"</span>
      }
    </div>
  </div>
}
