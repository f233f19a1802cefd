// The storm's three layers of air, and the lanes that show the order in them.
import browser
import math { pi }
import ../rules/rings { Ring }
import ./brush { Pen, Point, fade, point, polygon, trace_path, write }
import ./color { Color, ember, gold, ice_color, night, white }
import ./scene { Scene }

fn curve(from: F64, to: F64, y_at: fn(F64) -> F64) -> List<Point> {
  steps = ((to - from).abs() / 10.0).to_int_clamped(4, 400)
  List.filled_by(steps + 1, step => {
    x = from + (to - from) * F64(step) / F64(steps)
    point(x, y_at(x))
  })
}

pub fn paint_layers(pen: Pen, scene: Scene) {
  (field, width) = (scene.field, scene.layout.width)
  (top, bottom) = (scene.layout.cloud_top(), field.bottom + 40.0)
  pen.fill_style = fade(pen, top, bottom, ["#262a66", "#414792", "#414792"])
  pen.fill_rect(0, top, width, bottom - top)

  floor: List<Point> = [point(width, bottom), point(0.0, bottom)]
  frost_line = curve(0.0, width, x => scene.frost_y(x))
  pen.fill_style = fade(pen, top, bottom, ["#14466e", "#0e3457", "#0b233f"])
  polygon(pen, frost_line + floor)

  thaw_line = curve(0.0, width, x => scene.thaw_y(x))
  pen.fill_style = fade(pen, field.at(0.0, 0.62).y, bottom, ["#33203f", "#6e3049", "#d76c48"])
  polygon(pen, thaw_line + floor)

  paint_boundary(pen, frost_line, white)
  paint_boundary(pen, thaw_line, ember)
}

fn paint_boundary(pen: Pen, line: [Point], tint: Color) {
  pen.stroke_style = tint.css(0.6)
  pen.line_width = 1.2
  trace_path(pen, line)
  pen.stroke()
}

pub fn paint_lanes(pen: Pen, scene: Scene) {
  if scene.round.order.weather == :moonless { return }
  var start = 0
  for ring in scene.round.order.rings {
    paint_lane(pen, scene, ring, start)
    start += ring.thickness
  }
}

// A lane lights up the air in which the stone should be, for as long as one ring takes to grow.
fn paint_lane(pen: Pen, scene: Scene, ring: Ring, start: Int) {
  (left, right) = (scene.x_of(start), scene.x_of(start + ring.thickness))
  is_current = start <= scene.round.flight.stone.thickness() < start + ring.thickness
  strength = (if ring.ice == :clear { 0.6 } else { 0.42 }) + (if is_current { 0.12 } else { 0.0 })
  tint = ice_color(ring.ice)
  near_edge = curve(left, right, x => scene.frost_y(x))
  far_edge = match ring.ice {
    :cloudy => curve(right, left, _ => scene.layout.cloud_top() + 16.0)
    :clear => curve(right, left, x => scene.thaw_y(x))
  }

  (near, far) = (near_edge[near_edge.size / 2].y, far_edge[far_edge.size / 2].y)
  pen.fill_style = fade(pen, near, far, [tint.css(strength), tint.css(strength * 0.35)])
  polygon(pen, near_edge + far_edge)
  pen.stroke_style = fade(pen, near, far, [tint.css(0.9), tint.css(0.0)])
  pen.line_width = 1.5
  pen.close_path()
  pen.stroke()
}

// The stone falls when it reaches the right side of the field.
pub fn paint_limit(pen: Pen, scene: Scene) {
  pen.save()
  pen.stroke_style = gold.css(0.9)
  pen.line_width = 2
  pen.set_line_dash([6, 6])
  trace_path(pen, [scene.field.at(1.0, 0.0), scene.field.at(1.0, 1.0)])
  pen.stroke()
  pen.translate(scene.field.right + 12.0, scene.field.at(1.0, 0.5).y)
  pen.rotate(pi / 2.0)
  write(pen, "TOO HEAVY", Point {}, 11, gold.css())
  pen.restore()
}

table Label | title: Str | effect: Str  | brief_effect: Str | tint: Str {
  cold      | "COLD"     | "cloudy ice" | "cloudy"          | "#ffffff"
  wet       | "WET"      | "clear ice"  | "clear"           | "#a5e6ff"
  warm      | "WARM"     | "melts"      | "melts"           | "#ffd5c4"
}

// The labels are in the left margin, where the stone never flies.
pub fn paint_labels(pen: Pen, scene: Scene) {
  edge = scene.field.left
  (frost, thaw) = (scene.frost_y(edge), scene.thaw_y(edge))

  // `side` is -1 for a label that goes above its point, and 1 for one that goes below.
  places = [
    (Label.cold, frost, -1.0),
    (Label.wet, (frost + thaw) / 2.0, 0.0),
    (Label.warm, thaw, 1.0),
  ]

  pen.save()
  pen.shadow_color = night.css()
  pen.shadow_blur = 4
  for (label, y, side) in places {
    if scene.layout.is_narrow() {
      paint_sideways(pen, label, point(9.0, y), side, thaw - frost)
    } else {
      paint_level(pen, label, point(edge - 10.0, y), side)
    }
  }

  pen.restore()
}

fn paint_level(pen: Pen, label: Label, end: Point, side: F64) {
  (title, effect, size) = if end.x >= 76.0 {
    ("{label.title} AIR", label.effect, 12)
  } else {
    (Text(label.title), label.brief_effect, 10)
  }

  half_line = point(0.0, F64(size) * 0.6)
  middle = end + half_line * side * 2.4
  write(pen, title, middle - half_line, size, label.tint, align: :right)
  write(pen, effect, middle + half_line, size, label.tint, align: :right)
}

fn paint_sideways(pen: Pen, label: Label, at: Point, side: F64, room: F64) {
  words = if room >= 72.0 { "{label.title} · {label.brief_effect}" } else { Text(label.title) }
  align: CanvasTextAlign = if side < 0.0 { :left } else if side > 0.0 { :right } else { :center }
  pen.save()
  pen.translate(at.x, at.y + side * 6.0)
  pen.rotate(-pi / 2.0)
  write(pen, words, Point {}, 10, label.tint, align: align)
  pen.restore()
}
