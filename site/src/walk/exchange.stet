// The form for noting a hint, or a conversation between neighbors.
import browser
import ../parts/words
import ../rules/lesson { Lesson }
import ../rules/room { PupilId }
import ../shelf

pub table Exchange | least_pupils: Int | prompt: Str {
  hint             | 0                 | "For the whole class, or tap the pupils who get it."
  conversation     | 2                 | "Tap the pupils who are talking."
}

// While an exchange is being noted it has a kind, and a tap on a desk says who was in it.
pub data Noting { kind: Exchange? = none, pupils: List<PupilId> = [], said: Text = "" }

pub view ExchangeForm(
  lesson: Lesson,
  kind: Exchange,
  pupils: [PupilId],
  edit said: Text,
  on.close,
) {
  fn record() {
    note = copy @said
    shelf.change(it => match kind {
      :hint => it.hint(Clock.now(), pupils, note)
      :conversation => it.converse(Clock.now(), pupils, note)
    })

    on.close()
  }

  // A tap takes the focus out of the form, so this listens on the window. It hears the key first,
  // while a menu or a dialog is still open, and before a tooltip can swallow it.
  fn cancel_on_escape() {
    window.on_keydown(
      pressed => if is_escape(pressed) and document.query_selector("dialog, [role=menu]") is none {
        on.close()
      },
      capture: true,
    )
  }

  <form class="panel" on.submit={record()} on.mount={cancel_on_escape()}>
    <strong role="status">
      if pupils.size < max(1, kind.least_pupils) {
        {kind.prompt}
      } else {
        {words.headline(lesson, if kind == :hint { :hint(pupils) } else { :conversation(pupils) })}
      }
    </strong>
    <div class="toolbar">
      <input aria-label="What was said" placeholder="What was said (optional)" value={edit @said}/>
      <button type="button" autofocus on.click={on.close()}>"Cancel"</button>
      <button class="primary" disabled={pupils.size < kind.least_pupils}>
        "Record the {kind.name}"
      </button>
    </div>
    if kind == :hint and not lesson.prepared_hints.is_blank() {
      <div class="row" role="group" aria-label="Prepared hints">
        for at, line in lesson.prepared_hints.lines() key at {
          if line.is_blank() { continue }
          <button type="button" class="small prepared" on.click={@said = line}>{line}</button>
        }
      </div>
    }
  </form>
}

// An Escape that's held down has closed something else already, and an input method has its own use
// for one.
fn is_escape(pressed: KeyboardEvent) -> Bool {
  pressed.key == "Escape" and not (pressed.repeat or pressed.is_composing or pressed.shift_key)
}
