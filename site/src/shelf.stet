// The lessons that are saved in this browser, and the one that's open.
import storage
import ./example
import ./rules/lesson { Lesson }

// The example is always there, and is saved only once it's been changed.
const example_key = "example"

live saved = storage.records<Lesson>("lessons")

pub live is_loading = @saved.is_loading
pub live open: Lesson = @saved.all.get(example_key) else example.matchsticks()

pub fn change(make_change: fn(edit Lesson)) {
  var changed = @open
  make_change(edit changed)
  @saved.set(example_key, changed)
}
