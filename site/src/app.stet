import icons { Icon }
import widgets/dialog
import widgets/shortcuts
import widgets/tabs
import widgets/toasts
import widgets/tooltips
import ./discuss/discuss { Discuss }
import ./example
import ./frame/top_bar { TopBar }
import ./plan/plan { Plan }
import ./replay/replay { Replay }
import ./rules/journal { Journal }
import ./rules/lesson { Lesson }
import ./rules/observers
import ./shelf
import ./walk/exchange { Noting }
import ./walk/walk { Walk }

// Deleting a lesson is the one step that Undo can't take back.
claim before shelf.delete(_) { dialog.confirm returned true }

// No screen writes in the journal itself, so the claims in rules/lesson cover all that's recorded
// or erased.
claim never uses Journal.record except [
  Lesson.observe,
  Lesson.hint,
  Lesson.converse,
  Lesson.present,
  Lesson.call_volunteer,
  example.matchsticks,
]

claim never uses Journal.erase except [Lesson.erase]
claim never uses Journal.replace_observer except [observers.add, observers.remove]

table Stage | label: Str {
  plan      | "Plan"
  walk      | "Walk"
  discuss   | "Discuss"
  replay    | "Replay"
}

type Shortcut = undo | redo

const commands = [
  shortcuts.Command { id: Shortcut.undo, label: "Undo", keys: "mod+z" },
  shortcuts.Command { id: Shortcut.redo, label: "Redo", keys: "mod+shift+z" },
]

view Page() {
  var stage = Stage.walk
  var listener = shortcuts.Listener()

  fn press(key: KeyEvent) {
    match @listener.press(key, commands) else return {
      :undo => shelf.undo_change()
      :redo => shelf.redo_change()
    }
  }

  <div on.keydown={press(event)}>
    // These come before <main>, so that style.css can tell when they lie over the replay.
    <tooltips.Tooltips popup_class="tip"/>
    if not shelf.is_loading {
      <TopBar on.create={@stage = :plan}>
        <tabs.Tabs
          id="stages"
          aria-label="Stages"
          items={Stage.all}
          selected={@stage}
          on.select={@stage = value}
        >
          view label(item) { <StageIcon stage={item}/>{item.label} }
        </tabs.Tabs>
      </TopBar>
      <main class="pile">
        if shelf.unreadable_count > 0 {
          <p class="alert warning">
            "{shelf.unreadable_count.with_noun("saved lesson", "saved lessons")} couldn't be read."
          </p>
        }
        <tabs.Panel id="stages">
          <Screen key={shelf.open_key} stage={@stage} lesson={shelf.open}/>
        </tabs.Panel>
      </main>
    }
    <dialog.ConfirmDialog/>
    <toasts.ToastList/>
  </div>
}

// The drafts are kept here, where they outlast a change of stage but not a change of lesson.
view Screen(stage: Stage, lesson: Lesson) {
  var noting = Noting {}
  var unseated_names = ""

  // Ids are used again, so a newcomer would otherwise be chosen in place of a pupil who was
  // removed.
  task forget_removed {
    restart on lesson.room

    @noting.pupils.retain(id => lesson.room.get(id) is not none)
  }

  match stage {
    :plan => <Plan lesson={lesson} unseated_names={edit @unseated_names}/>
    :walk => <Walk lesson={lesson} noting={edit @noting}/>
    :discuss => <Discuss lesson={lesson}/>
    :replay => <Replay lesson={lesson}/>
  }
}

view StageIcon(stage: Stage) {
  match stage {
    :plan => <Icon name={icons.notebook_pen}/>
    :walk => <Icon name={icons.footprints}/>
    :discuss => <Icon name={icons.presentation}/>
    :replay => <Icon name={icons.rotate_ccw}/>
  }
}
