// The screen for choosing whose ideas to discuss, and for calling them up in turn.
import icons { Icon }
import extra/sortable { Sortable }
import widgets/toasts
import ../parts/words
import ../rules/discussion { Turn }
import ../rules/lesson { Lesson }
import ../rules/methods { MethodId }
import ../shelf
import ./sidelines { LeftOut, QuietVoices }
import ./staircase { Staircase }
import ./turn { TurnCard }
import ./volunteer { CallVolunteer }

pub view Discuss(lesson: Lesson) {
  live proposed = lesson.proposal()

  <div class="pile">
    <Staircase presented={lesson.presented()} proposed={@proposed}/>
    <div class="with-sidebar">
      <section class="panel">
        <header>
          <h2>"Still to come"</h2>
          if @proposed.first() is some(next) {
            <div class="calls"><CallUp next={next}/><CallVolunteer lesson={lesson}/></div>
          }
        </header>
        if @proposed.is_empty() {
          <p class="muted">
            "Nothing is waiting. Each new method that you see on your walk will be added here."
          </p>
        } else {
          <RunningOrder lesson={lesson} proposed={@proposed}/>
        }
      </section>
      <aside class="pile">
        <QuietVoices lesson={lesson}/>
        <LeftOut lesson={lesson} proposed={@proposed}/>
      </aside>
    </div>
  </div>
}

view RunningOrder(lesson: Lesson, proposed: [Turn]) {
  fn reorder(move: sortable.Move<MethodId>) {
    var wished = lesson.agenda()
    move.apply(edit wished, method => method.id)
    shelf.change(it => it.reorder(wished)) catch flaw { toasts.show(words.refusal(lesson, flaw)) }
  }

  <Sortable
    items={proposed}
    id={item => item.method.id}
    name={item => item.method.name}
    label="Still to come"
    on.move={reorder(value)}
  >
    view row(item) { <TurnCard lesson={lesson} turn={item}/> }
  </Sortable>
  <small class="muted">
    "Drag a row to change the order, or tap a name to choose someone else."
  </small>
}

view CallUp(next: Turn) {
  // The button moves straight on to the next pupil, so a double tap mustn't call them too.
  action call() {
    skip if running

    shelf.change(it => it.present(Clock.now(), next))
    await sleep(700ms)
  }

  <button class="primary" on.click={call()}>
    <Icon name={icons.presentation}/>
    if next.pupil is some(pupil) { "Call {pupil.name} to the board" } else { "Show it yourself" }
  </button>
}
