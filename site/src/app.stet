import ./controls { Bellows, HoldArea }
import ./game
import ./stage { Stage }
import ./verdict { Verdict }
import ./words

view Page() {
  <main
    class="dark"
    on.keydown={_ = controls.press_key(event)}
    on.keyup={controls.release_key(event)}
  >
    <HoldArea>
      <Stage/>
      if not game.round.is_over() { <Bellows/> }
    </HoldArea>
    if game.round.phase == :dropped {
      <p class="too-heavy" role="status">{words.advice(game.round)}</p>
    }
    if game.round.phase == :judged { <Verdict lines={game.round.verdict}/> }
  </main>
}
