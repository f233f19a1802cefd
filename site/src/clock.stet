// Runs the game in real time, and pauses it when the player looks away.
import ./game

// A longer gap between frames, in milliseconds, slows the game rather than skipping part of it.
const longest_frame = 125.0

// This is in milliseconds, on the clock that frames and events share.
var played_until = 0.0

// A press or a release calls this too, so that it counts from when it happened, between frames.
pub fn play_until(now: F64) {
  if now <= @played_until { return }
  seconds = min(now - @played_until, longest_frame) / 1000.0
  @played_until = now
  game.pass(seconds)
}

task keep_time {
  loop { play_until(await Window.next_frame()) }
}

task pause_when_away {
  loop {
    await Window.wait_for(["blur", "visibilitychange"])
    game.pause()
  }
}
