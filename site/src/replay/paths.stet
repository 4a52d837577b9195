// Each pupil's own way through the lesson.
import fields
import extra/data_table
import ../parts/entry_row { EntryRow }
import ../parts/marks { Mark }
import ../parts/titled_dialog { TitledDialog }
import ../parts/words
import ../rules/census { Standing }
import ../rules/lesson { Lesson }
import ../rules/moments
import ../rules/room { Pupil, PupilId }
import ./track { Track }

pub view Story(lesson: Lesson, pupil: Pupil, on.close) {
  entries = lesson.journal.entries.filter(entry => entry.event.involves(pupil.id))
  occasions = moments.of(entries)

  <TitledDialog title="{pupil.name}'s lesson" on.close={on.close()}>
    if census.standing(entries, pupil.id) == :unobserved {
      <p class="muted">"Nobody saw {pupil.name}'s work."</p>
    }
    <ol class="story">
      for entry in entries if not occasions.any(it => it.repeats.has(entry)) {
        <EntryRow lesson={lesson} entry={entry} repeats={moments.repeats_of(occasions, entry)}/>
      }
    </ol>
  </TitledDialog>
}

data Row { id: u16, name: Text, last_seen: Text, sightings: Int, turns: u16 }
Row is fields.Fields

fn rows(lesson: Lesson) -> List<Row> {
  entries = lesson.journal.entries
  lesson.room.present().map(pupil => Row {
    id: u16(pupil.id),
    name: pupil.name,
    last_seen: words.standing_name(lesson, census.standing(entries, pupil.id)),
    sightings: entries.count(entry => entry.work_of(pupil.id) is not none),
    turns: lesson.turns_with_today(pupil),
  })
}

const columns = [
  data_table.column("name", "Pupil", width: 130),
  data_table.column("path", "Path", has_data: false),
  data_table.column("last_seen", "Last seen", width: 210),
  data_table.column("sightings", "Sightings", width: 120),
  data_table.column("turns", "Turns to date", width: 145),
]

pub view PathTable(lesson: Lesson, end: Int) {
  live table = data_table.table(
    rows(lesson),
    row => "{row.id}",
    columns,
    default_sort: "name",
    is_paged: false,
  )

  <section class="panel">
    <header><h2>"Each pupil's path"</h2><data_table.Search table={@table}/></header>
    // In a pane, the rows are cards until the table itself is wide enough for all its columns.
    <data_table.Table
      table={@table}
      class="in-pane"
      label="Each pupil's path"
      style.max-height="80vh"
    >
      view cell(row, field) {
        if field == "path" {
          <Trail lesson={lesson} pupil={PupilId(row.id)} end={end}/>
        } else {
          {@table.cell_text(row, field)}
        }
      }
    </data_table.Table>
  </section>
}

// A mark for each sighting, at its time. Nothing is drawn between them, since nobody was looking.
view Trail(lesson: Lesson, pupil: PupilId, end: Int) {
  live sightings = lesson.journal.entries.filter(entry => entry.work_of(pupil) is not none)

  <div class="trail">
    <Track entries={@sightings} end={end}>
      view marker(entry) {
        :seen(_, work) = entry.event else panic("a trail has only sightings")
        standing = Standing.of(work)
        label = "{words.standing_name(lesson, standing)} at {words.clock(entry.at)}{words.credit([entry])}"
        <span role="img" aria-label={label} data-tip={label} style.--at={F64(entry.at) / F64(end)}>
          <Mark standing={standing}/>
        </span>
      }
    </Track>
  </div>
}
