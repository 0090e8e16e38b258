// The clock of the show that replays an exchange. A visit is settled before its show begins, so
// cutting the show short can't strand a crab.
import ./attention/dead_spot
import ./attention/place
import ./game
import ./stage/script { Cue }

var seconds = 0.0

pub live is_playing = run_clock.running

pub live cue: Cue? = if run_clock.running and game.outcome is some(outcome) {
  script.cue_at(@seconds, outcome)
} else {
  none
}

// Someone who asks for less motion goes straight to the result.
pub fn start() {
  Window.scroll_into_view("scene")
  if Window.matches_media("(prefers-reduced-motion: reduce)") {
    dead_spot.cover(:bring_home)
  } else {
    run_clock()
  }
}

action run_clock() {
  restart if running

  @seconds = 0.0
  var last_frame = await Window.next_frame()
  while @cue is not none {
    now = await Window.next_frame()

    // A hidden tab gets no frames, so a long gap counts as a short one.
    @seconds += min(now - last_frame, 100.0) / 1000.0
    last_frame = now
  }

  finish()
}

// The show has run to its end, or another tab has played. The player may be elsewhere by now.
pub fn finish() {
  if not run_clock.running { return }
  place.keep_if_elsewhere()
  skip_to_result()
}

pub fn skip_to_result() {
  dead_spot.cover(:skip)
  run_clock.stop()
}

// The summer is being erased, so no result follows.
pub fn cancel() { run_clock.stop() }
