// The two ways to get another lesson: starting one, and opening a file.
import uploads
import ../parts/titled_dialog { TitledDialog }
import ../parts/words
import ../shelf
import ./lesson_file

pub view NewLesson(on.create, on.close) {
  var title = ""
  var keeps_class = not shelf.is_example_open
  var keeps_plan = false

  fn create() {
    shelf.add(shelf.open.sequel(@title.trim(), @keeps_class, @keeps_plan))
    on.create()
    on.close()
  }

  <TitledDialog title="A new lesson" on.close={on.close()}>
    <form on.submit={create()}>
      <label>"What is it called?" <input autofocus value={edit @title}/></label>
      <label>
        <input type="checkbox" checked={edit @keeps_class}/>
        "Keep this class, and count today's turns"
      </label>
      <label>
        <input type="checkbox" checked={edit @keeps_plan}/>"Keep this problem and its methods"
      </label>
      <footer>
        <button class="primary" disabled={@title.is_blank()}>"Start planning"</button>
      </footer>
    </form>
  </TitledDialog>
}

pub view OpenFile(on.close) {
  var refused: List<Text> = []

  action open(files: List<File>) {
    queue if running

    @refused = []
    for file in files {
      if await lesson_file.read(file) is some(opened) {
        shelf.add(opened)
      } else {
        @refused.push(Files.name(file))
      }
    }

    if @refused.is_empty() { await on.close() }
  }

  <TitledDialog title="Open a file" on.close={on.close()}>
    <uploads.DropZone class="empty" on.files={open(value)}>
      <p>"Drop a lesson that was downloaded from this page."</p>
      <uploads.FileButton accept=".json" multiple={false} on.files={open(value)}>
        "Choose a file"
      </uploads.FileButton>
    </uploads.DropZone>
    for at, name in @refused key at {
      <p class="alert danger" role="alert">{words.damaged(name)}</p>
    }
  </TitledDialog>
}
