// The head counts through the lesson, stacked into bands for a chart.
import ./census { Standing }
import ./journal { Journal }
import ./methods { Ladder }
import ./room { Pupil }

// From this time until the next edge's, a band lies between two running totals of pupils.
pub data Edge { time: Int, top: Int, bottom: Int }
pub data Band { key standing: Standing, edges: List<Edge> }

// From the top down: the unobserved, the methods from general to concrete, and the stuck.
pub fn bands(ladder: Ladder, pupils: [Pupil], record: Journal) -> List<Band> {
  used = ladder.methods.reversed().map(method => Standing.using(method.id))
  var stack =
    ([Standing.unobserved] + used + [:stuck]).map(standing => Band { standing, edges: [] })
  for time in Set.of([0] + record.entries.map(entry => Int(entry.at))) {
    // A team's journal is long, so each pupil is looked up once, and not once for each band.
    standings = pupils.map(pupil => census.standing(record.until(time), pupil.id))
    var top = 0
    for edit band in stack {
      bottom = top + standings.count(standing => standing == band.standing)
      if not (band.edges.last() is some(last) and last.top == top and last.bottom == bottom) {
        band.edges.push(Edge { time, top, bottom })
      }

      top = bottom
    }
  }

  stack
}

// The band's outline as an SVG path, with seconds across and pupils down.
pub fn Band.outline(self, end: Int) -> Text {
  along_top = @edges.map(edge => "H{edge.time}V{edge.top}").join("")
  along_bottom = @edges.reversed().map(edge => "V{edge.bottom}H{edge.time}").join("")
  "M0 0{along_top}H{end}{along_bottom}Z"
}
