import widgets/shortcuts
import widgets/tooltips
import ./frame/top_bar { TopBar }
import ./shelf
import ./walk/walk { Walk }

type Shortcut = undo | redo

const commands = [
  shortcuts.Command { id: Shortcut.undo, label: "Undo", keys: "mod+z" },
  shortcuts.Command { id: Shortcut.redo, label: "Redo", keys: "mod+shift+z" },
]

view Page() {
  var listener = shortcuts.Listener()

  fn press(key: KeyEvent) {
    match @listener.press(key, commands) else return {
      :undo => shelf.undo_change()
      :redo => shelf.redo_change()
    }
  }

  <div on.keydown={press(event)}>
    if not shelf.is_loading {
      <TopBar/>
      <main><Walk lesson={shelf.open}/></main>
    }
    <tooltips.Tooltips/>
  </div>
}
