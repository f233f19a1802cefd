// The storm's three layers of air, and the lanes that show the order in them.
import browser
import math { pi }
import ../rules/rings { Ring }
import ./brush { Pen, Point, fade, point, polygon, trace_path, write }
import ./color { Color, ember, gold, ice_color, rgb, white }
import ./scene { Scene }

fn curve(from: F64, to: F64, y_at: fn(F64) -> F64) -> List<Point> {
  steps = ((to - from).abs() / 10.0).to_int_clamped(4, 400)
  List.filled_by(steps + 1, step => {
    x = from + (to - from) * F64(step) / F64(steps)
    point(x, y_at(x))
  })
}

pub fn paint_layers(pen: Pen, scene: Scene) {
  (field, width) = (scene.field, scene.layout.width)
  (top, bottom) = (scene.layout.cloud_top(), field.bottom + 40.0)
  pen.fill_style = fade(pen, top, bottom, ["#262a66", "#414792", "#414792"])
  pen.fill_rect(0, top, width, bottom - top)

  floor: List<Point> = [point(width, bottom), point(0.0, bottom)]
  frost_line = curve(0.0, width, x => scene.frost_y(x))
  pen.fill_style = fade(pen, top, bottom, ["#14466e", "#0e3457", "#0b233f"])
  polygon(pen, frost_line + floor)

  thaw_line = curve(0.0, width, x => scene.thaw_y(x))
  pen.fill_style = fade(pen, field.at(0.0, 0.62).y, bottom, ["#33203f", "#6e3049", "#d76c48"])
  polygon(pen, thaw_line + floor)

  paint_boundary(pen, frost_line, white)
  paint_boundary(pen, thaw_line, ember)
}

fn paint_boundary(pen: Pen, line: [Point], tint: Color) {
  pen.stroke_style = tint.css(0.6)
  pen.line_width = 1.2
  trace_path(pen, line)
  pen.stroke()
}

pub fn paint_lanes(pen: Pen, scene: Scene) {
  if scene.round.order.weather == :moonless { return }
  var start = 0
  for ring in scene.round.order.rings {
    paint_lane(pen, scene, ring, start)
    start += ring.thickness
  }
}

// A lane lights up the air in which the stone should be, for as long as one ring takes to grow.
fn paint_lane(pen: Pen, scene: Scene, ring: Ring, start: Int) {
  (left, right) = (scene.x_of(start), scene.x_of(start + ring.thickness))
  is_current = start <= scene.round.flight.stone.thickness() < start + ring.thickness
  strength = (if ring.ice == :clear { 0.6 } else { 0.42 }) + (if is_current { 0.12 } else { 0.0 })
  tint = ice_color(ring.ice)
  near_edge = curve(left, right, x => scene.frost_y(x))
  far_edge = match ring.ice {
    :cloudy => curve(right, left, _ => scene.layout.cloud_top() + 16.0)
    :clear => curve(right, left, x => scene.thaw_y(x))
  }

  (near, far) = (near_edge[near_edge.size / 2].y, far_edge[far_edge.size / 2].y)
  pen.fill_style = fade(pen, near, far, [tint.css(strength), tint.css(strength * 0.35)])
  polygon(pen, near_edge + far_edge)
  pen.stroke_style = fade(pen, near, far, [tint.css(0.9), tint.css(0.0)])
  pen.line_width = 1.5
  pen.close_path()
  pen.stroke()
}

// The stone falls when it reaches the right side of the field.
pub fn paint_limit(pen: Pen, scene: Scene) {
  pen.save()
  pen.stroke_style = gold.css(0.9)
  pen.line_width = 2
  pen.set_line_dash([6, 6])
  trace_path(pen, [scene.field.at(1.0, 0.0), scene.field.at(1.0, 1.0)])
  pen.stroke()
  pen.translate(scene.field.right + 12.0, scene.field.at(1.0, 0.5).y)
  pen.rotate(pi / 2.0)
  write(pen, "TOO HEAVY", Point {}, 11, gold.css())
  pen.restore()
}

pub fn paint_labels(pen: Pen, scene: Scene) {
  x = scene.layout.width / 2.0
  size = if scene.layout.is_narrow() or scene.layout.is_short() { 11 } else { 13 }
  warm_y = (scene.thaw_y(x) + scene.field.bottom) / 2.0 - 4.0
  write(pen, "COLD AIR · cloudy ice", point(x, scene.field.top + 16.0), size, white.css(0.9))
  write(
    pen,
    "WET AIR · clear ice",
    point(x, scene.thaw_y(x) * 0.6 + scene.frost_y(x) * 0.4),
    size,
    rgb(0xa5e6ff).css(),
  )
  write(pen, "WARM AIR · melts", point(x, warm_y), size, rgb(0xffc4ad).css())
}
