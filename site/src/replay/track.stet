// A strip of markers along the lesson. One that would hide another is raised to a higher lane.
import browser
import ../rules/chart
import ../rules/journal { Entry }

// `marker` draws an entry, and places it from left to right. --lane-height is the room that it
// needs, both up and across.
pub view Track(entries: [Entry], end: Int, marker: view(Entry)) {
  // How much of the strip's width one marker takes.
  var share = 0.0

  live gap = (@share * F64(end)).ceil().to_int_clamped(0, end)
  live lanes = chart.lanes(entries.map(entry => Int(entry.at)), @gap)

  fn measure(ruler: HTMLElement) {
    ResizeObserver(_ => {
      box = ruler.get_bounding_client_rect()
      if box.width > 0.0 { @share = box.height / box.width }
    }).observe(ruler)
  }

  <div class="track" style.--top-lane={@lanes.max() else 0}>
    <div class="ruler" on.mount={measure(element)}></div>
    for at, entry in entries {
      <div class="lane" style.--lane={@lanes[at]}>marker(entry)</div>
    }
  </div>
}
