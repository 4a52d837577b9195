// The screen for planning a lesson together.
import ../rules/lesson { Lesson }
import ../shelf
import ./ladder_board { LadderBoard }
import ./seating_plan { SeatingPlan }

pub view Plan(lesson: Lesson, edit unseated_names: Text) {
  <div class="pile">
    <Outline lesson={lesson}/>
    <LadderBoard lesson={lesson}/>
    <SeatingPlan lesson={lesson} unseated_names={edit @unseated_names}/>
  </div>
}

view Outline(lesson: Lesson) {
  <section class="panel">
    <h2>"The lesson"</h2>
    <div class="columns" style.--gap="1rem">
      <label>
        "Title"
        <input
          value={lesson.title}
          on.input={shelf.change_without_undo(it => it.title = copy value)}
        />
      </label>
      <label>
        "The problem"
        <textarea
          rows="2"
          value={lesson.problem}
          on.input={shelf.change_without_undo(it => it.problem = copy value)}
        ></textarea>
      </label>
      <label>
        "Hints to have ready, one to a line"
        <textarea
          rows="2"
          value={lesson.prepared_hints}
          on.input={shelf.change_without_undo(it => it.prepared_hints = copy value)}
        ></textarea>
      </label>
    </div>
  </section>
}
