// What was seen before and after one hint, conversation or presentation.
import icons { Icon }
import ../parts/marks { Mark }
import ../parts/notes { SignedNote }
import ../parts/words
import ../rules/changes { Outcome, Comparison }
import ../rules/journal { Entry }
import ../rules/lesson { Lesson }
import ../rules/moments { Occasion }

const minute_choices: List<u32> = [1, 3, 5, 10]

// `on.watch` is given the number of seconds to play.
pub view MomentPanel(
  lesson: Lesson,
  occasions: [Occasion],
  current: Entry?,
  on.choose: Entry,
  on.watch: u32,
) {
  var minutes: u32 = 3

  entries = lesson.journal.entries

  <section class="panel moment">
    <Stepper
      moments={occasions.map(occasion => occasion.first)}
      current={current}
      on.choose={on.choose(value)}
    />
    if current is some(entry) and entries.find(entry) is some(position) {
      <div>
        <h2>{words.headline(lesson, entry.event)}</h2>
        <SignedNote entry={entry} repeats={moments.repeats_of(occasions, entry)}/>
      </div>
      <div class="row">
        <button on.click={on.watch(@minutes * 60)}><Icon name={icons.play}/>"Watch"</button>
        <select aria-label="How long afterward" value={edit @minutes}>
          for choice in minute_choices { <option value={choice}>"the next {choice} min"</option> }
        </select>
      </div>
      comparisons = changes.around(entries, position, lesson.room.present(), @minutes * 60)
      for outcome in Outcome.all {
        <Group
          lesson={lesson}
          outcome={outcome}
          comparisons={comparisons.filter(it => it.outcome() == outcome)}
        />
      }
      <small>"This is what was seen afterward, whatever caused it."</small>
    } else {
      <p class="muted">
        "As the replay reaches a hint, a conversation or a presentation, this shows whose methods changed around it."
      </p>
    }
  </section>
}

view Stepper(moments: [Entry], current: Entry?, on.choose: Entry) {
  live place = moments.find_where(entry => entry == current) else -1

  fn step(by: Int) {
    if moments.get(@place + by) is some(entry) { on.choose(entry) }
  }

  <header>
    <small class="place">
      if current is some(entry) {
        "Moment {@place + 1} of {moments.size}, at {words.clock(entry.at)}"
      } else {
        {moments.size.with_noun("moment", "moments")}
      }
    </small>
    <div>
      <button
        class="ghost icon"
        aria-label="Previous moment"
        disabled={@place <= 0}
        on.click={step(-1)}
      >
        <Icon name={icons.chevron_left}/>
      </button>
      <button
        class="ghost icon"
        aria-label="Next moment"
        disabled={@place + 1 == moments.size}
        on.click={step(1)}
      >
        <Icon name={icons.chevron_right}/>
      </button>
    </div>
  </header>
}

table heading(outcome: Outcome) -> Str {
  :changed    => "Changed"
  :same       => "Same as before"
  :first_seen => "Seen for the first time"
  :not_seen   => "Not observed in that time"
}

view Group(lesson: Lesson, outcome: Outcome, comparisons: [Comparison]) {
  if comparisons.is_empty() { return }

  <div class="group">
    <h3>"{heading(outcome)}: {comparisons.size}"</h3>
    if outcome == :not_seen {
      <small class="unseen">
        {words.listed(comparisons.map(comparison => comparison.pupil.name))}
      </small>
    } else {
      <ul>
        for comparison in comparisons key comparison.pupil.id {
          <li>
            <strong>{comparison.pupil.name}</strong>
            <Mark standing={comparison.before}/>
            <span class="sr-only">
              " went from {words.standing_name(lesson, comparison.before)} to "
            </span>
            <Icon name={icons.arrow_right}/>
            <Mark standing={comparison.after}/>
            <span>{words.standing_name(lesson, comparison.after)}</span>
          </li>
        }
      </ul>
    }
  </div>
}
