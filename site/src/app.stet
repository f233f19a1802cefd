import widgets/tooltips { Tooltips }
import ./best_stones
import ./controls { Bellows, HoldArea }
import ./docket { Docket }
import ./game
import ./interrupted { Interrupted }
import ./ledger { Ledger }
import ./meters { Meters }
import ./night_shift
import ./office
import ./sound
import ./stage { Stage }
import ./toolbar { Toolbar }
import ./verdict { Verdict }
import ./words

// Only these may save anything, so no other handler or task can write over the saved stones.
claim never uses Storage.set except [
  best_stones.keep,
  sound.toggle,
  office.open,
  office.take_up,
  office.update,
  office.close,
]

view Page() {
  <main
    class="dark"
    on.keydown={
      sound.wake()
      if not controls.press_key(event) { toolbar.press_key(event) }
    }
    on.keyup={controls.release_key(event)}
    on.pointerdown={sound.wake()}
    on.pointerup={sound.wake()}
  >
    <h1 class.sr-only={game.work.shift is not none}>"The Hailstone Foundry"</h1>
    <HoldArea>
      <Stage/>
      if not game.round.has_dropped() {
        <Docket order={game.round.order} heading={words.heading(game.work)}/>
        <Bellows/>
      }
      if game.work.shift is some(shift) and game.work.job() is some(job) {
        <Meters job={job} crowns={shift.crowns()} ticks_left={shift.ticks_left()}/>
      }
    </HoldArea>
    if game.round.phase == :dropped {
      <p class="too-heavy" role="status">{words.advice(game.round)}</p>
    }
    if game.round.phase == :judged {
      <Verdict lines={game.round.verdict} on.browse={toolbar.browse()}/>
    }
    <Toolbar/>
    // A ledger waits its turn behind the order book or the help.
    if not toolbar.is_panel_open and night_shift.ended_shift is some(shift) {
      <Ledger shift={shift} on.browse={toolbar.browse()}/>
    }
    if night_shift.interruption is some(cause) { <Interrupted cause={cause}/> }
    <Tooltips/>
  </main>
}
