// Lets a lesson that was planned ahead catch up on the turns that have been taken since.
import widgets/toasts
import ../parts/titled_dialog { TitledDialog }
import ../parts/words { or_untitled }
import ../rules/room { Pupil }
import ../shelf

pub view CountTurns() {
  var is_choosing = false
  var unmatched_names: List<Text> = []
  live others = shelf.titles.filter(((key, _)) => key != shelf.open_key)

  fn count_from(key: Str) {
    // If another tab has just deleted it, it's about to leave the list.
    other = shelf.get(key) else return
    var unmatched = List<Pupil>()
    shelf.change(it => unmatched = it.count_turns_from(other))
    @unmatched_names = Set.of(unmatched.map(pupil => pupil.name)).keys()
    @is_choosing = false

    // A toast would cover the names of those who weren't matched.
    if unmatched.is_empty() {
      toasts.show("Turns were counted from “{or_untitled(other.title)}”.")
    }
  }

  if not @unmatched_names.is_empty() {
    <p class="alert warning" role="alert">
      "Turns were counted. Not matched: {words.listed(@unmatched_names)}. "
      "A pupil keeps their count if their name isn't in that lesson, or occurs twice in either class."
    </p>
  }
  <button on.click={@is_choosing = true}>"Count turns from another lesson…"</button>
  if @is_choosing {
    <TitledDialog title="Count turns from which lesson?" on.close={@is_choosing = false}>
      if @others.is_empty() {
        <p class="muted">"There's no other lesson in this browser yet."</p>
      } else {
        <p class="muted">
          "Each pupil's count becomes the one that they have there, plus any turn that they took in it."
        </p>
      }
      for (key, title) in @others key key {
        <button class="source" on.click={count_from(key)}>{or_untitled(title)}</button>
      }
    </TitledDialog>
  }
}
