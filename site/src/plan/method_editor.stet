// The form for a method and its prerequisites.
import text_search
import widgets/combobox { MultiSelect, Option }
import ../parts/level_choice { LevelChoice }
import ../parts/titled_dialog { TitledDialog }
import ../parts/words
import ../rules/lesson { Lesson }
import ../rules/methods { Flaw, Method, MethodId }
import ../shelf
import ./outdated { Outdated }

pub view MethodEditor(lesson: Lesson, method: Method, on.close) {
  var draft = method
  var problem = ""
  var is_new = lesson.ladder.get(method.id) is none
  live is_outdated = not @is_new and not lesson.ladder.methods.has(method)

  fn save() {
    // Another tab may have given this id to a surprise since the form opened.
    if @is_new { @draft.id = lesson.ladder.unused_id() }
    if lesson.ladder.named(@draft.name) is some(other) and other.id != @draft.id {
      @problem = "There's already a method with that name."
      return
    }

    ladder = lesson.ladder.including(Method { ..@draft, name: @draft.name.trim() }) catch flaw {
      @problem = explain(lesson, @draft, flaw)
      return
    }

    shelf.change(it => it.ladder = copy ladder)
    on.close()
  }

  fn remove() {
    shelf.change(it => it.remove_method(method.id))
    on.close()
  }

  is_mentioned = not @is_new and lesson.mentions_method(method.id)

  <TitledDialog
    title={if @is_new { "A new method" } else { "Edit the method" }}
    on.close={on.close()}
  >
    <form on.submit={save()}>
      <label>"Name" <input autofocus value={edit @draft.name}/></label>
      <label>"What to look for" <input value={edit @draft.look_for}/></label>
      <LevelChoice level={edit @draft.level}/>
      <Prerequisites
        others={lesson.ladder.methods.filter(other => other.id != method.id)}
        needs={edit @draft.needs}
      />
      if not @problem.is_empty() { <p class="alert danger" role="alert">{@problem}</p> }
      if @is_outdated {
        <Outdated/>
      } else if is_mentioned {
        <small class="muted">"It's in the journal, so it can't be removed."</small>
      }
      <footer>
        if not @is_new {
          <button type="button" disabled={is_mentioned or @is_outdated} on.click={remove()}>
            "Remove"
          </button>
        }
        <button class="primary" disabled={@draft.name.is_blank() or @is_outdated}>"Save"</button>
      </footer>
    </form>
  </TitledDialog>
}

view Prerequisites(others: [Method], edit needs: List<MethodId>) {
  var search = ""

  <div class="pile" style.gap="0.35rem">
    <label for="needs">"Builds on"</label>
    <MultiSelect
      id="needs"
      chosen={others.filter(other => @needs.has(other.id)).map(option)}
      options={others.filter(other => text_search.contains(other.name, @search)).map(option)}
      on.search={@search = value}
      on.change={@needs = others.filter(other => value.has(option(other))).map(other => other.id)}
    />
    <small class="muted">"The class always hears these first."</small>
  </div>
}

fn option(method: Method) -> Option { Option { value: method.id.letter(), label: method.name } }

fn explain(lesson: Lesson, draft: Method, flaw: Flaw) -> Text {
  :too_early(early, need) = flaw else return words.refusal(lesson, flaw)
  names =
    [early, need].map(id => if id == draft.id { draft.name } else { words.method_name(lesson, id) })
  "“{names[0]}” can't build on “{names[1]}”, which would be more general or would build on it in turn."
}
