import browser
import ./paint/brush { point }
import ./paint/section
import ./rules/rings { Ring }
import ./words

fn paint(canvas: HTMLCanvasElement, rings: [Ring]) {
  pen = canvas.get_context("2d") else return
  section.paint(pen, point(96.0, 96.0), 90.0, rings)
}

// After its graphics restart, the browser gives the canvas back blank.
fn keep_painted(canvas: HTMLCanvasElement, rings: List<Ring>) {
  paint(canvas, rings)
  canvas.on_contextrestored(_ => paint(canvas, rings))
}

// A small picture of a sliced stone. The key gives other rings a fresh canvas.
pub view Slice(rings: List<Ring>) {
  live pattern = words.pattern(rings)

  <canvas
    class="slice"
    key={@pattern}
    width="192"
    height="192"
    role="img"
    aria-label={@pattern}
    on.mount={keep_painted(element, rings)}
  ></canvas>
}
