// The thundercloud is drawn cut open, as a frame of billows around the field.
import browser
import ./brush { Pen, Point, disc, fade, glow, point, scatter }
import ./color { Color, night, white }
import ./layout { Layout }
import ./sky { Sky }

// A bank is a line of billows, each lit from above.
data Bank { from: Point, to: Point, radius: F64, light: Color, shade: Color }

fn paint_bank(pen: Pen, bank: Bank) {
  span = bank.to - bank.from
  count = (span.x.hypot(span.y) / bank.radius * 1.5).to_int_clamped(2, 300)
  seed = (bank.from.x + bank.from.y).to_int_clamped(-9999, 9999)

  // Going over the line three times makes the billows overlap in no fixed direction.
  for pass in 0..3 {
    for i in pass..=count by 3 {
      wander = point(scatter(i, seed) - 0.5, scatter(i, seed + 1) - 0.5) * (bank.radius * 0.8)
      center = bank.from + span * (F64(i) / F64(count)) + wander
      radius = bank.radius * (0.55 + scatter(i, seed + 2) * 0.7)
      top = if span.y == 0.0 { bank.from.y - bank.radius * 1.3 } else { center.y - radius }
      pen.fill_style = fade(pen, top, center.y + radius * 0.5, [bank.light.css(), bank.shade.css()])
      disc(pen, center, radius)
    }
  }
}

fn across(layout: Layout, y: F64, radius: F64, light: Color, shade: Color) -> Bank {
  Bank { from: point(0.0, y), to: point(layout.width, y), radius, light, shade }
}

fn billow_size(layout: Layout) -> F64 {
  if layout.is_short() { 12.0 } else { 26.0 }
}

// The far side of the cloud's top, which is behind the citadel.
pub fn paint_far_side(pen: Pen, layout: Layout, sky: Sky) {
  light = sky.horizon.toward(sky.light, 0.55)
  paint_bank(pen, across(layout, layout.cloud_top() + 2.0, billow_size(layout), light, sky.horizon))
}

// Wisps that give some depth to the air in the field.
pub fn paint_haze(pen: Pen, layout: Layout) {
  field = layout.field()
  for wisp in 0..46 {
    center = field.at(scatter(wisp, 1), scatter(wisp, 2))
    pen.save()
    pen.translate(center.x, center.y)
    pen.scale(2.6, 1)
    radius = field.height() * (0.07 + scatter(wisp, 3) * 0.13)
    if wisp % 2 == 0 {
      glow(pen, Point {}, radius, white, 0.07)
    } else {
      glow(pen, Point {}, radius, night, 0.2)
    }

    pen.restore()
  }
}

pub fn paint_frame(pen: Pen, layout: Layout, sky: Sky) {
  paint_walls(pen, layout, sky)
  paint_top(pen, layout, sky)
  paint_base(pen, layout, sky)
}

fn paint_walls(pen: Pen, layout: Layout, sky: Sky) {
  field = layout.field()
  radius = max(field.left * 0.36, 16.0)
  for (inset, brightness) in [
    (field.left - radius * 1.75, 0.16),
    (field.left - radius * 2.9, 0.38),
  ] {
    for x in [inset, layout.width - inset] {
      (from, to) = (point(x, field.top + radius * 0.3), point(x, field.bottom))
      (light, shade) =
        (sky.middle.toward(sky.light, brightness), sky.middle.toward(night, 0.7 - brightness))
      paint_bank(pen, Bank { from, to, radius, light, shade })
    }
  }
}

fn paint_top(pen: Pen, layout: Layout, sky: Sky) {
  (top, size) = (layout.cloud_top(), billow_size(layout))
  half_lit = sky.middle.toward(sky.light, 0.5)
  paint_bank(
    pen,
    across(layout, top + size * 0.6, size * 0.8, sky.light.toward(white, 0.4), half_lit),
  )
  paint_bank(
    pen,
    across(
      layout,
      top + size * 1.15,
      size * 0.6,
      half_lit.toward(sky.light, 0.4),
      sky.middle.toward(sky.light, 0.12),
    ),
  )
}

fn paint_base(pen: Pen, layout: Layout, sky: Sky) {
  size = billow_size(layout)
  base = layout.field().bottom + size
  paint_bank(pen, across(layout, base, size, sky.middle.toward(color.ember, 0.25), night))
  paint_bank(
    pen,
    across(layout, base + size * 0.4, size * 0.8, night.toward(sky.middle, 0.5), night),
  )
  pen.fill_style = night.css()
  pen.fill_rect(0, base + size * 0.5, layout.width, layout.height)
}
