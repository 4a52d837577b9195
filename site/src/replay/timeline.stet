// The lesson as a river of methods, with a slider over it that moves the replay.
import ../parts/marks
import ../parts/words
import ../rules/chart
import ../rules/journal { Entry }
import ../rules/lesson { Lesson }
import ../rules/moments { Occasion }
import ../rules/river
import ./track { Track }

pub view Timeline(
  lesson: Lesson,
  occasions: [Occasion],
  time: Int,
  end: Int,
  current: Entry?,
  on.seek: Int,
  on.choose: Entry,
) {
  <div class="timeline" style.--played={F64(time) / F64(end)}>
    <div class="flags">
      <Track entries={occasions.map(occasion => occasion.first)} end={end}>
        view marker(entry) {
          noted = [entry] + moments.repeats_of(occasions, entry)
          label =
            "{words.clock(entry.at)} {words.headline(lesson, entry.event)}{words.credit(noted)}"
          <button
            class="plain"
            style.--at={F64(entry.at) / F64(end)}
            aria-label={label}
            data-tip={label}
            aria-pressed={current == entry}
            on.click={on.choose(entry)}
          >
            <marks.EventMark happening={entry.event}/>
          </button>
        }
      </Track>
    </div>
    <div class="river">
      <River lesson={lesson} end={end}/>
      <div class="future"></div>
      <input
        type="range"
        aria-label="Time in the lesson"
        aria-valuetext={words.clock(time)}
        min="0"
        max={end}
        value={time}
        on.input={on.seek(value)}
      />
    </div>
    <div class="axis" aria-hidden="true">
      for tick in chart.ticks(end) {
        <small style.--at={F64(tick) / F64(end)}>{words.clock(tick)}</small>
      }
    </div>
  </div>
}

view River(lesson: Lesson, end: Int) {
  live pupils = lesson.room.present()
  live bands = river.bands(lesson.ladder, @pupils, lesson.journal)

  <svg
    viewBox="0 0 {end} {max(1, @pupils.size)}"
    preserveAspectRatio="none"
    role="img"
    aria-label="How many pupils were last seen using each method, through the lesson"
  >
    for band in @bands {
      <path class={marks.tone(band.standing)} d={band.outline(end)}/>
    }
  </svg>
}
