import widgets/tooltips { Tooltips }
import ./controls { Bellows, HoldArea }
import ./docket { Docket }
import ./game
import ./sound
import ./stage { Stage }
import ./toolbar { Toolbar }
import ./verdict { Verdict }
import ./words

// Only these two may save anything, so no other handler or task can write over the saved stones.
claim never uses Storage.set except [game.keep_stone, sound.toggle]

view Page() {
  <main
    class="dark"
    on.keydown={
      sound.wake()
      if not controls.press_key(event) { toolbar.press_key(event) }
    }
    on.keyup={controls.release_key(event)}
    on.pointerdown={sound.wake()}
    on.pointerup={sound.wake()}
  >
    <h1>"The Hailstone Foundry"</h1>
    <HoldArea>
      <Stage/>
      if not game.round.is_over() {
        <Docket order={game.round.order}/>
        <Bellows/>
      }
    </HoldArea>
    if game.round.phase == :dropped {
      <p class="too-heavy" role="status">{words.advice(game.round)}</p>
    }
    if game.round.phase == :judged {
      <Verdict lines={game.round.verdict} on.browse={toolbar.browse()}/>
    }
    <Toolbar/>
    <Tooltips/>
  </main>
}
