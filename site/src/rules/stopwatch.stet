// The lesson's own clock. It's saved as a reading and the moment of that reading, so it carries on
// through a reload.
import json { Json }
import ./journal { Seconds }

// A clock that's left running overnight would squeeze the lesson into a sliver of the replay, so it
// stops by itself once it's been left alone for this long.
const longest_silence = 30m

pub data Stopwatch { reading: Seconds = 0, running_since: Moment? = none }
pub Stopwatch is Json

pub fn Stopwatch.time(self, now: Moment) -> Seconds {
  since = @running_since else return @reading
  elapsed = (now - since).ms().clamp(0, longest_silence.ms())
  Seconds.of(Int(@reading) + elapsed / 1000) else Seconds.max_value()
}

pub fn Stopwatch.is_running(self, now: Moment) -> Bool {
  @running_since is some(since) and now - since < longest_silence
}

// Starts it, or keeps it going for longer.
pub fn Stopwatch.run(edit self, now: Moment) {
  claim @time(now) == old @time(now)

  // The part of a second that the reading leaves out is carried over, or each tap would lose it.
  spare = if @running_since is some(since) and @is_running(now) {
    max(0, (now - since).ms()) % 1000
  } else {
    0
  }

  self = Stopwatch { reading: @time(now), running_since: now - Duration.from_ms(spare) }
}

pub fn Stopwatch.toggle(edit self, now: Moment) {
  if @is_running(now) { self = Stopwatch { reading: @time(now) } } else { @run(now) }
}

// Moves it up to a time, unless it's there already. That neither starts nor stops it.
pub fn Stopwatch.catch_up(edit self, now: Moment, time: Seconds) {
  claim @time(now) == max(old @time(now), time) and @is_running(now) == old @is_running(now)

  // The reading itself has to get there, or opening a download would set a running clock forward.
  claim @reading >= time
  claim if old @reading >= time { identical(self, old self) }

  if @reading >= time { return }
  if @is_running(now) { @run(now) } else { self = Stopwatch { reading: @time(now) } }
  @reading = max(@reading, time)
}

test "it counts only while it runs, and loses nothing to taps" {
  start = Clock.now()
  var watch = Stopwatch {}
  for tap in 0..10 { watch.run(start + 900ms * tap) }
  watch.toggle(start + 10s)
  watch.run(start + 5m)
  expect watch.time(start + 6m) == 70
}

test "it stops when it's forgotten, and never runs backward" {
  start = Clock.now()
  var watch = Stopwatch { reading: 5 }
  watch.run(start)
  expect watch.time(start + 24h) == 1805 and not watch.is_running(start + 24h)
  expect watch.time(start - 1h) == 5
}
