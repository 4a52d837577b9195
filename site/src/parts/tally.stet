// The head count, which is also the key to the chart's colors.
import ../rules/census { Standing }
import ../rules/journal { Entry }
import ../rules/lesson { Lesson }
import ./marks { Mark }
import ./words

pub view Tally(lesson: Lesson, entries: [Entry], title: Str) {
  pupils = lesson.room.present()
  unobserved = census.head_count(pupils, entries, :unobserved)

  <section class="panel">
    <header>
      <h2>{title}</h2>
      <small class="coverage">"{pupils.size - unobserved} of {pupils.size} observed"</small>
    </header>
    <ul class="tally">
      for standing in census.all_standings(lesson.ladder) key standing {
        count = census.head_count(pupils, entries, standing)
        <li class={marks.tone(standing)}>
          <Mark standing={standing}/>
          <span class="name">{words.standing_name(lesson, standing)}</span>
          <span class="bar" style.--share={F64(count) / F64(max(1, pupils.size))}></span>
          <b>{count}</b>
        </li>
      }
    </ul>
  </section>
}
