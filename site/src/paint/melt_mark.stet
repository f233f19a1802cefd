// A flag that shows how far back to melt a repair. Its pole runs down to the gauge.
import browser
import ../rules/mending { melt_mark, next_step }
import ./brush { Pen, point, write }
import ./color { ember, gold, night }
import ./gauge
import ./scene { Scene }

const flag_width = 104.0
const flag_height = 20.0

pub fn paint(pen: Pen, scene: Scene) {
  round = scene.round
  if not round.is_spoiled or not round.can_fly() { return }
  x = scene.x_of(melt_mark(round.order))
  top = scene.frost_y(x) - flag_height - 8.0
  (_, made) = gauge.strips(scene)
  is_time = next_step(round.flight, round.order) == :climb
  (label, tint) = if is_time { ("CLIMB NOW", gold) } else { ("MELT TO HERE", ember) }

  pen.fill_style = tint.css()
  pen.fill_rect(x - 1.0, top, 2, made.bottom + 4.0 - top)
  pen.fill_rect(x, top, flag_width, flag_height)

  // This underlines the ice that has still to go.
  pen.fill_rect(x, made.bottom + 1.0, max(scene.stone_center().x - x, 0.0), 3)
  write(pen, label, point(x + flag_width / 2.0, top + flag_height * 0.55), 11, night.css())
}
