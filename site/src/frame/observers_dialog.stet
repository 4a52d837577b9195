// The colleagues whose entries are in this lesson, and the form for adding one from their file.
import unicode
import uploads
import ../parts/ticker { ticker }
import ../parts/titled_dialog { TitledDialog }
import ../parts/words
import ../rules/lesson { Lesson }
import ../rules/observers { Reason, TimeShift }
import ../shelf
import ./lesson_file

pub view ObserversDialog(lesson: Lesson, on.close) {
  var file_name: Text? = none
  var theirs: Lesson? = none
  var name = ""
  var shift = ""

  action read(files: List<File>) {
    restart if running

    file = files.first() else return
    @theirs = await lesson_file.read(file)
    @file_name = Files.name(file)
    if @theirs is some(opened) {
      @shift = words.shift(observers.suggested_shift(shelf.open, opened))
    }
  }

  fn start_over() {
    @file_name = none
    @theirs = none
    @name = ""
  }

  <TitledDialog title="Observers" on.close={on.close()}>
    <Team lesson={lesson}/>
    <uploads.DropZone class="toolbar chooser" on.files={read(value)}>
      <uploads.FileButton accept=".json" multiple={false} on.files={read(value)}>
        "Choose a file"
      </uploads.FileButton>
      <p>{@file_name else "Or drop a colleague's download here."}</p>
    </uploads.DropZone>
    if @theirs is some(file) {
      <AddForm
        lesson={lesson}
        file={file}
        name={edit @name}
        typed_shift={edit @shift}
        on.add={start_over()}
      />
    } else if @file_name is some(refused) {
      <p class="alert danger" role="alert">{words.damaged(refused)}</p>
    }
  </TitledDialog>
}

view Team(lesson: Lesson) {
  live team = observers.listed(lesson.journal)

  if @team.is_empty() {
    <p class="muted">"Nobody has been added. Add a colleague's file to pool what you saw."</p>
  }
  <ul class="list team" tabindex="-1">
    for observer in @team {
      <li>
        <div><strong>{observer.name}</strong>" "<small>{entries(observer.entry_count)}</small></div>
        <button
          class="small"
          aria-label="Remove {observer.name}"
          on.click={shelf.change(it => observers.remove(edit it, observer.name))}
        >
          "Remove"
        </button>
      </li>
    }
  </ul>
}

view AddForm(lesson: Lesson, file: Lesson, edit name: Text, edit typed_shift: Text, on.add) {
  live coming = observers.coming(lesson, file)
  live shift = observers.read_shift(@typed_shift)
  live replaced = lesson.journal.by(observers.spelling(lesson.journal, @name))
  live problem = problem_with(@coming.is_empty(), @shift, unicode.trim(@name).is_empty())

  fn add() {
    (typed_name, some(seconds)) = (copy @name, @shift) else return
    shelf.change(it => observers.add(edit it, Clock.now(), file, typed_name, seconds))
    on.add()
  }

  <form on.submit={add()}>
    <div class="fields">
      <label>"Their name" <input autofocus value={edit @name}/></label>
      <label>"Shift their times by" <input autocomplete="off" value={edit @typed_shift}/></label>
    </div>
    <small class="muted">
      "The suggested shift lines up your first hints to the whole class, if you both noted one."
    </small>
    <ul class="preview">
      <Contents lesson={lesson} file={file} coming_count={@coming.size}/>
      if @coming.last() is some(last) {
        if @replaced.first()?.observer is some(known) {
          <li>"They'll replace {known}'s {entries(@replaced.size)}."</li>
        }
        if @shift is some(seconds) {
          <ClockNotice lesson={lesson} last_time={observers.shifted(last.at, seconds)}/>
        }
      }
    </ul>
    if @problem is some(why) { <p class="alert" role="alert">{why}</p> }
    <footer>
      <button class="primary" disabled={@problem is not none}>"Add the observer"</button>
    </footer>
  </form>
}

fn problem_with(has_nothing: Bool, shift: TimeShift?, has_no_name: Bool) -> Text? {
  if has_nothing { return "This file has nothing to add." }
  if shift is none {
    return "Give the shift as minutes and seconds, from -59:59 to 59:59."
  }

  if has_no_name { return "Give the observer's name." }
  none
}

view Contents(lesson: Lesson, file: Lesson, coming_count: Int) {
  live reasons =
    file.journal.entries.filter_map(entry => observers.why_left_out(lesson, file, entry))
  live unmatched = Set.of(observers.unmatched(lesson, file).map(pupil => pupil.name)).keys()
  live new_methods = observers.new_methods(lesson, file).map(method => "“{method.name}”")

  <li><strong>"{entries(coming_count)} will come."</strong></li>
  if not @reasons.is_empty() {
    <li>"{entries(@reasons.size)} won't: {words.listed(explained(@reasons))}."</li>
  }
  if not @unmatched.is_empty() {
    <li>
      "Not matched: {words.listed(@unmatched)}. "
      "A name has to be in both classes, spelled the same, and just once."
    </li>
  }
  if not @new_methods.is_empty() {
    <li>"New to this lesson: {words.listed(@new_methods)}."</li>
  }
}

fn explained(reasons: [Reason]) -> List<Text> {
  Reason.all.filter(reason => reasons.has(reason)).map(reason => {
    count = reasons.count(it => it == reason)
    match reason {
      :presentation => count.with_noun("presentation", "presentations")
      :from_another_observer => "{count} that the file took from other observers"
      :names_unmatched => "{count} naming a pupil who wasn't matched"
    }
  })
}

view ClockNotice(lesson: Lesson, last_time: Int) {
  // A running clock can pass their last entry while the form is open.
  live clock = ticker(lesson.stopwatch)

  if last_time > @clock.time {
    <li class="warning">
      <strong>"Your clock will move up to {words.clock(last_time)}, and Undo leaves that."</strong>
    </li>
  } else {
    <li>"Your clock won't move."</li>
  }
}

fn entries(count: Int) -> Text { count.with_noun("entry", "entries") }
