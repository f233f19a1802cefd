import ./controls { Bellows, HoldArea }
import ./stage { Stage }

view Page() {
  <main
    class="dark"
    on.keydown={_ = controls.press_key(event)}
    on.keyup={controls.release_key(event)}
  >
    <HoldArea>
      <Stage/>
      <Bellows/>
    </HoldArea>
  </main>
}
