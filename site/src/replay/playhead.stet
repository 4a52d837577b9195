// Where the replay has got to, and whether it's moving.

// Each of these plays one second of the lesson.
const beat = 40ms

pub helper playhead(start: Int, end: Int) {
  var reached = start
  var playing_to: Int? = none

  // Undo can shorten the lesson under the playhead.
  pub live time = min(@reached, end)
  pub live is_playing = @playing_to is some(stop) and @time < min(stop, end)

  pub fn seek(to: Int) {
    @reached = to
    @playing_to = none
  }

  pub fn play() {
    if @time == end { @reached = 0 }
    @playing_to = end
  }

  pub fn play_stretch(from: Int, to: Int) {
    @reached = from
    @playing_to = to
  }

  pub fn pause() { @playing_to = none }

  task advance {
    run while @is_playing

    loop {
      await sleep(beat)
      @reached += 1
    }
  }
}
