// The head count, which is also the key to the chart's colors.
import ../rules/census { Standing }
import ../rules/journal { Entry }
import ../rules/lesson { Lesson }
import ./marks { Mark }
import ./words

pub view Tally(lesson: Lesson, entries: [Entry], title: Str) {
  pupils = lesson.room.present()
  unobserved = census.head_count(pupils, entries, :unobserved)

  counts =
    census.all_standings(lesson.ladder).map(it => (it, census.head_count(pupils, entries, it)))
  largest = max(1, counts.map(it => it.1).max() else 0)

  <section class="panel">
    <header>
      <h2>{title}</h2>
      <small class="coverage">"{pupils.size - unobserved} of {pupils.size} observed"</small>
    </header>
    <ul class="tally">
      for (standing, count) in counts key standing {
        <li class={marks.tone(standing)}>
          <Mark standing={standing}/>
          <span class="name">{words.standing_name(lesson, standing)}</span>
          <span class="bar" style.--share={F64(count) / F64(largest)}></span>
          <b>{count}</b>
        </li>
      }
    </ul>
  </section>
}
