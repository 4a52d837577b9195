// A visit to one desk. A single tap records what the pupil is trying.
import icons { Icon }
import ../parts/level_choice { LevelChoice }
import ../parts/marks { Mark }
import ../parts/titled_dialog { TitledDialog }
import ../parts/words
import ../rules/census { Standing }
import ../rules/journal { Work }
import ../rules/lesson { Lesson }
import ../rules/methods { Level }
import ../rules/room { Pupil }
import ../shelf

pub view Visit(lesson: Lesson, pupil: Pupil, on.close) {
  var note = ""
  var is_surprised = false

  fn record(work: Work) {
    shelf.change(it => it.observe(Clock.now(), pupil.id, work, @note))
    on.close()
  }

  fn record_surprise(name: Str, level: Level) {
    shelf.change(it => {
      method = it.add_surprise(name, level)
      it.observe(Clock.now(), pupil.id, :using(method), @note)
    })

    on.close()
  }

  <TitledDialog title="What is {pupil.name} trying?" on.close={on.close()}>
    <SeenBefore lesson={lesson} pupil={pupil}/>
    <input aria-label="Note" placeholder="Jot a note first, if you like" value={edit @note}/>
    if @is_surprised {
      <SurpriseForm on.add={record_surprise(value.0, value.1)} on.back={@is_surprised = false}/>
    } else {
      <div class="choices">
        for method in lesson.ladder.methods {
          <Choice
            work={:using(method.id)}
            name={method.name}
            detail={method.look_for}
            on.choose={record(value)}
          />
        }
        <Choice work={:stuck} name="Stuck" detail="Has no way in yet" on.choose={record(value)}/>
        <button
          class="plain choice surprise"
          aria-label="A surprise"
          on.click={@is_surprised = true}
        >
          <Icon name={icons.sparkles}/>
          <span><strong>"A surprise"</strong><small>"A way that nobody anticipated"</small></span>
        </button>
      </div>
    }
  </TitledDialog>
}

view SeenBefore(lesson: Lesson, pupil: Pupil) {
  <ol class="seen-before">
    for entry in lesson.journal.entries {
      standing = Standing.of(entry.work_of(pupil.id) else continue)
      <li>
        <Mark standing={standing}/>
        "{words.standing_name(lesson, standing)} at {words.clock(entry.at)}"
      </li>
    }
  </ol>
}

view Choice(work: Work, name: Str, detail: Str, on.choose: Work) {
  standing = Standing.of(work)

  <button class="plain choice {marks.tone(standing)}" aria-label={name} on.click={on.choose(work)}>
    <Mark standing={standing}/>
    <span><strong>{name}</strong><small>{detail}</small></span>
  </button>
}

view SurpriseForm(on.add: (Text, Level), on.back) {
  var name = ""
  var level = Level.numerical

  <form on.submit={on.add((@name, @level))}>
    <label>"What will you call it?" <input autofocus value={edit @name}/></label>
    <LevelChoice level={edit @level}/>
    <footer>
      <button type="button" on.click={on.back()}>"Back"</button>
      <button class="primary" disabled={@name.is_blank()}>"Add the surprise"</button>
    </footer>
  </form>
}
