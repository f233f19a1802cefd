// The thundercloud is drawn cut open, as a frame of billows around the field.
import browser
import math { tau }
import ./brush { Pen, Point, fade, glow, point, scatter }
import ./color { Color, ember, night, white }
import ./layout { Layout }
import ./sky { Sky }

// Traces a line of billows as one shape. Each is `stretch` times as wide as it's high.
fn trace_billows(pen: Pen, from: Point, to: Point, size: F64, stretch: F64) {
  span = to - from
  count = (span.x.hypot(span.y) / (size * stretch) * 1.15).to_int_clamped(2, 300)
  seed = (from.x + from.y).to_int_clamped(-9999, 9999)
  pen.begin_path()
  for i in 0..=count {
    wander = point(scatter(i, seed) - 0.5, (F64(i + seed) * 0.8).sin() * 0.5) * (size * 0.4)
    center = from + span * (F64(i) / F64(count)) + wander
    radius = size * (0.65 + scatter(i, seed + 1) * 0.55)
    pen.move_to(center.x + radius * stretch, center.y)
    pen.ellipse(center.x, center.y, radius * stretch, radius, 0, 0, tau)
  }
}

// A bank runs right across the picture, and is lit from above.
fn paint_bank(pen: Pen, layout: Layout, y: F64, size: F64, light: Color, shade: Color) {
  trace_billows(pen, point(0.0, y), point(layout.width, y), size, 1.7)
  pen.fill_style = fade(pen, y - size, y + size, [light.css(), shade.css()])
  pen.fill()
}

fn billow_size(layout: Layout) -> F64 {
  if layout.is_short() { 11.0 } else { 24.0 }
}

// The far side of the cloud's top, which is behind the citadel.
pub fn paint_far_side(pen: Pen, layout: Layout, sky: Sky) {
  light = sky.horizon.toward(sky.light, 0.4)
  paint_bank(pen, layout, layout.cloud_top() + 4.0, billow_size(layout) * 1.1, light, sky.horizon)
}

// Wisps that give some depth to the air in the field.
pub fn paint_haze(pen: Pen, layout: Layout) {
  field = layout.field()
  for wisp in 0..40 {
    center = field.at(scatter(wisp, 1), scatter(wisp, 2))
    radius = field.height() * (0.1 + scatter(wisp, 3) * 0.12)
    (tint, alpha) = if wisp % 2 == 0 { (white, 0.05) } else { (night, 0.1) }
    pen.save()
    pen.translate(center.x, center.y)
    pen.scale(3, 1)
    glow(pen, Point {}, radius, tint, alpha)
    pen.restore()
  }
}

pub fn paint_frame(pen: Pen, layout: Layout, sky: Sky) {
  pen.save()
  pen.shadow_color = night.css(0.4)
  pen.shadow_blur = 14.0 * layout.pixel_ratio
  paint_walls(pen, layout, sky)
  paint_top(pen, layout, sky)
  pen.restore()
  paint_base(pen, layout, sky)
}

fn paint_walls(pen: Pen, layout: Layout, sky: Sky) {
  field = layout.field()
  size = (field.left * 0.36).clamp(16.0, 44.0)
  for (share, brightness) in [(0.86, 0.1), (0.58, 0.25), (0.28, 0.45)] {
    inset = field.left * share - size
    light = sky.middle.toward(sky.light, brightness)
    shade = night.toward(sky.horizon, brightness + 0.1)
    pen.fill_style = fade(pen, field.top, field.bottom, [light.css(), shade.css()])
    for x in [inset, layout.width - inset] {
      trace_billows(pen, point(x, field.top + 8.0), point(x, field.bottom), size, 1.0)
      pen.fill()
    }
  }
}

fn paint_top(pen: Pen, layout: Layout, sky: Sky) {
  (top, size) = (layout.cloud_top(), billow_size(layout))
  (half_lit, dim) = (sky.middle.toward(sky.light, 0.6), sky.middle.toward(sky.light, 0.25))
  paint_bank(pen, layout, top + size * 1.15, size * 0.8, half_lit, dim)
  paint_bank(pen, layout, top + size * 0.5, size * 0.85, sky.light.toward(white, 0.45), half_lit)
}

fn paint_base(pen: Pen, layout: Layout, sky: Sky) {
  size = billow_size(layout)
  base = layout.field().bottom + size
  paint_bank(pen, layout, base, size, sky.middle.toward(ember, 0.25), night)
  paint_bank(pen, layout, base + size * 0.4, size * 0.8, night.toward(sky.middle, 0.3), night)
  pen.fill_style = night.css()
  pen.fill_rect(0, base + size * 0.7, layout.width, layout.height)
}
