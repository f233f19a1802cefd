// The canvas, and the loop that paints it.
import browser
import ./best_stones
import ./game
import ./paint/brush { Pen }
import ./paint/layout { Layout }
import ./paint/picture { Setting }
import ./paint/scene { Scene }
import ./rules/order_book { orders }
import ./words

// What the canvases are fitted and the scenery painted for. It's none while they're blank.
var painted: Setting? = none

fn window_layout() -> Layout {
  (width, height) = Window.size()
  Layout {
    width: F64(max(width, 200)),
    height: F64(max(height, 200)),
    pixel_ratio: min(window.device_pixel_ratio, 2.0),
  }
}

// This wipes the canvas too.
fn fit(pen: Pen, layout: Layout) {
  pen.canvas.width = (layout.width * layout.pixel_ratio).to_int_clamped(1, 16_000)
  pen.canvas.height = (layout.height * layout.pixel_ratio).to_int_clamped(1, 16_000)
  pen.scale(layout.pixel_ratio, layout.pixel_ratio)
}

fn scene_at(milliseconds: F64, layout: Layout) -> Scene {
  is_still = Window.matches_media("(prefers-reduced-motion: reduce)")
  clock = if is_still { 0.0 } else { milliseconds / 1000.0 }
  Scene { round: game.round, layout, field: layout.field(), clock, is_still }
}

fn animate(canvas: HTMLCanvasElement) {
  pen = canvas.get_context("2d") else return
  scenery = document.create_element("canvas").get_context("2d") else return

  // After its graphics restart, the browser gives each canvas back blank, and with its pen reset.
  for restored in [canvas, scenery.canvas] { restored.on_contextrestored(_ => @painted = none) }

  var shows_verdict = false
  loop {
    now = await Window.next_frame()
    beacons = orders.map(order => best_stones.kept.stars_for(order.id) > 0)
    setting = Setting { layout: window_layout(), weather: game.round.order.weather, beacons }
    if @painted != setting {
      fit(pen, setting.layout)
      fit(scenery, setting.layout)
      picture.paint_scenery(scenery, setting)
      @painted = setting
    } else if shows_verdict and game.round.phase == :judged {
      // Nothing moves once the verdict is up.
      continue
    }

    picture.paint(pen, scene_at(now, setting.layout), scenery.canvas)
    shows_verdict = game.round.phase == :judged
  }
}

pub view Stage() {
  <canvas
    class="stage"
    role="img"
    aria-label={words.picture(game.round)}
    on.mount={await animate(element)}
  ></canvas>
}
