// A visit to one desk. A single tap records what the pupil is trying.
import icons { Icon }
import widgets/dialog
import ../parts/level_choice { LevelChoice }
import ../parts/marks { Mark }
import ../parts/notes { ObserverName }
import ../parts/titled_dialog { TitledDialog }
import ../parts/words
import ../rules/census { Standing }
import ../rules/journal { Work }
import ../rules/lesson { Lesson }
import ../rules/methods { Level }
import ../rules/room { Pupil }
import ../shelf

pub view Visit(lesson: Lesson, pupil: Pupil, on.close) {
  var note = ""
  var is_surprised = false

  // These outlast the surprise's Back button, so that a slip there loses nothing.
  var surprise_name = ""
  var surprise_level = Level.numerical

  live unrecorded: List<Text> = [@surprise_name, @note].filter(typed => not typed.is_blank())

  // Once another tab has removed the pupil, their id may go to a newcomer.
  var has_left = false
  live name = if @has_left { pupil.name } else { lesson.room.get(pupil.id)?.name else pupil.name }

  task notice_removal {
    run while lesson.room.get(pupil.id) is none

    @has_left = true
    if @unrecorded.is_empty() { on.close() }
  }

  action ask_to_close() {
    skip if running

    if @unrecorded.is_empty() { return on.close() }
    is_sure = await dialog.confirm(
      "Discard what you typed?",
      detail: "Not yet recorded: {words.listed(@unrecorded.map(typed => "“{typed.trim()}”"))}",
      accept: "Discard",
      decline: "Keep it",
      is_destructive: true,
    )
    if is_sure { return await on.close() }

    // A browser can send one Escape to both the question and the form, which mustn't ask again.
    await sleep(0s)
  }

  fn record(work: Work) {
    shelf.change(it => it.observe(Clock.now(), pupil.id, work, @note))
    on.close()
  }

  fn record_surprise() {
    shelf.change(it => {
      method = it.add_surprise(@surprise_name, @surprise_level)
      it.observe(Clock.now(), pupil.id, :using(method), @note)
    })

    on.close()
  }

  <TitledDialog title="What is {@name} trying?" on.close={ask_to_close()}>
    if not @has_left { <SeenBefore lesson={lesson} pupil={pupil}/> }
    <input aria-label="Note" placeholder="Jot a note first, if you like" value={edit @note}/>
    if @has_left {
      <p class="alert danger" role="alert">
        "Another tab has removed {@name} from the class, so this can't be recorded."
      </p>
    } else if @is_surprised {
      <SurpriseForm
        name={edit @surprise_name}
        level={edit @surprise_level}
        on.add={record_surprise()}
        on.back={@is_surprised = false}
      />
    } else {
      <div class="choices">
        for method in lesson.ladder.methods {
          <Choice
            work={:using(method.id)}
            name={method.name}
            detail={method.look_for}
            on.choose={record(value)}
          />
        }
        <Choice work={:stuck} name="Stuck" detail="Has no way in yet" on.choose={record(value)}/>
        <button
          class="plain choice surprise"
          aria-label="A surprise"
          on.click={@is_surprised = true}
        >
          <Icon name={icons.sparkles}/>
          <span><strong>"A surprise"</strong><small>"A way that nobody anticipated"</small></span>
        </button>
      </div>
    }
  </TitledDialog>
}

view SeenBefore(lesson: Lesson, pupil: Pupil) {
  <ol class="seen-before">
    for entry in lesson.journal.entries {
      standing = Standing.of(entry.work_of(pupil.id) else continue)
      <li>
        <Mark standing={standing}/>
        "{words.standing_name(lesson, standing)} at {words.clock(entry.at)}"
        <ObserverName entry={entry}/>
      </li>
    }
  </ol>
}

view Choice(work: Work, name: Str, detail: Str, on.choose: Work) {
  standing = Standing.of(work)

  <button class="plain choice {marks.tone(standing)}" aria-label={name} on.click={on.choose(work)}>
    <Mark standing={standing}/>
    <span><strong>{name}</strong><small>{detail}</small></span>
  </button>
}

view SurpriseForm(edit name: Text, edit level: Level, on.add, on.back) {
  <form on.submit={on.add()}>
    <label>"What will you call it?" <input autofocus value={edit @name}/></label>
    <LevelChoice level={edit @level}/>
    <footer>
      <button type="button" on.click={on.back()}>"Back"</button>
      <button class="primary" disabled={@name.is_blank()}>"Add the surprise"</button>
    </footer>
  </form>
}
