// The menu for switching between lessons, and for starting, copying and deleting them.
import icons { Icon }
import widgets/dialog
import widgets/menus
import ../parts/words { or_untitled }
import ../shelf
import ./lesson_file
import ./new_lesson { NewLesson, OpenFile }
import ./observers_dialog { ObserversDialog }

pub view LessonMenu(on.create) {
  var is_creating = false
  var is_opening = false
  var is_pooling = false

  <menus.Menu class="plain lessons" aria-label="Lessons">
    view label() {
      <span>{or_untitled(shelf.open.title)}</span><Icon name={icons.chevron_down}/>
    }

    <menus.MenuItem on.click={@is_creating = true}>"New lesson…"</menus.MenuItem>
    <menus.MenuItem on.click={@is_opening = true}>"Open a file…"</menus.MenuItem>
    <menus.MenuItem on.click={lesson_file.download(shelf.open)}>
      "Download this lesson"
    </menus.MenuItem>
    <menus.MenuItem on.click={@is_pooling = true}>"Observers…"</menus.MenuItem>
    <menus.MenuItem on.click={clear_journal()}>"Clear the journal and clock…"</menus.MenuItem>
    <menus.MenuItem on.click={ask_to_delete()}>
      if shelf.is_example_open { "Reset the example…" } else { "Delete this lesson…" }
    </menus.MenuItem>
    <hr/>
    for (key, title) in shelf.titles key key {
      <menus.RadioItem checked={key == shelf.open_key} on.click={shelf.switch_to(key)}>
        {or_untitled(title)}
      </menus.RadioItem>
    }
  </menus.Menu>
  if shelf.is_example_open {
    <button class="link own" on.click={@is_creating = true}>"Start your own"</button>
  }
  if @is_creating {
    <NewLesson on.create={on.create()} on.close={@is_creating = false}/>
  }
  if @is_opening { <OpenFile on.close={@is_opening = false}/> }
  if @is_pooling {
    <ObserversDialog key={shelf.open_key} lesson={shelf.open} on.close={@is_pooling = false}/>
  }
}

action clear_journal() {
  skip if running

  key = copy shelf.open_key
  is_sure = await dialog.confirm(
    "Clear the journal?",
    detail: "The plan and the class stay as they are.",
    accept: "Clear",
    is_destructive: true,
  )
  if is_sure and key == shelf.open_key { shelf.change(it => it = it.cleared()) }
}

action ask_to_delete() {
  skip if running

  key = copy shelf.open_key
  question: Text = if shelf.is_example_open {
    "Delete your changes to the example?"
  } else {
    "Delete “{or_untitled(shelf.open.title)}”?"
  }

  if await dialog.confirm(
    question,
    detail: "This can't be undone.",
    accept: "Delete",
    is_destructive: true,
  ) {
    shelf.delete(key)
  }
}
