// The bar along the top of every screen.
import icons { Icon }
import ../parts/ticker { ticker }
import ../parts/words
import ../rules/stopwatch { Stopwatch }
import ../shelf
import ./lesson_menu { LessonMenu }

pub view TopBar(on.create, children: view()) {
  <header>
    <div class="masthead">
      <span class="logo"><Icon name={icons.footprints}/></span>
      <div>
        <h1>"Classroom Idea Walk"</h1>
        <LessonMenu on.create={on.create()}/>
      </div>
    </div>
    children()
    <div class="controls">
      <button
        class="ghost icon"
        aria-label="Undo"
        data-tip="Undo"
        disabled={not shelf.can_undo}
        on.click={shelf.undo_change()}
      >
        <Icon name={icons.undo_2}/>
      </button>
      <button
        class="ghost icon"
        aria-label="Redo"
        data-tip="Redo"
        disabled={not shelf.can_redo}
        on.click={shelf.redo_change()}
      >
        <Icon name={icons.redo_2}/>
      </button>
      <LessonClock watch={shelf.open.stopwatch}/>
    </div>
  </header>
}

view LessonClock(watch: Stopwatch) {
  live clock = ticker(watch)

  label = if @clock.is_running { "Pause the clock" } else { "Start the clock" }

  <button
    class="clock"
    class.running={@clock.is_running}
    aria-label={label}
    data-tip={label}
    on.click={shelf.change_without_undo(it => it.stopwatch.toggle(Clock.now()))}
  >
    <Icon name={if @clock.is_running { icons.pause } else { icons.timer }}/>
    {words.clock(@clock.time)}
  </button>
}
