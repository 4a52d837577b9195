// The lesson's clock as it reads just now, for a view that shows it or depends on it.
import ../rules/stopwatch { Stopwatch }

// It ticks only while the clock is running.
pub helper ticker(watch: Stopwatch) {
  var now = Clock.now()

  pub live time = watch.time(@now)
  pub live is_running = watch.is_running(@now)

  task tick {
    restart on watch

    loop {
      @now = Clock.now()
      if not @is_running { return }
      await sleep(500ms)
    }
  }
}
