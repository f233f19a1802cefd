// A stone's cut face.
import browser
import math { tau }
import ../rules/rings { Ice, Ring }
import ./brush { Pen, Point, disc, point, polar, polygon, scatter }
import ./color { gold, ice_color, rgb, white }
import ./hailstone { outline }

// The seed's share of the radius.
const seed_share = 0.06

pub fn paint(pen: Pen, center: Point, radius: F64, rings: [Ring]) {
  // A saved stone's rings could add up to more than an Int holds.
  scale = radius * (1.0 - seed_share) / max(rings.sum(ring => F64(ring.thickness)), 1.0)
  var outer = radius
  for i, ring in reverse rings {
    inner = outer - F64(ring.thickness) * scale
    paint_ring(pen, center, inner, outer, ring.ice)
    match ring.ice {
      :cloudy => paint_bubbles(pen, center, inner, outer, i)
      :clear => paint_crystals(pen, center, inner, outer, i)
    }

    outer = inner
  }

  pen.fill_style = gold.css()
  disc(pen, center, radius * seed_share)
  paint_sheen(pen, center, radius)
}

fn paint_ring(pen: Pen, center: Point, inner: F64, outer: F64, ice: Ice) {
  tint = ice_color(ice)
  depth = if ice == :clear { rgb(0x1668b8) } else { rgb(0xc4cef2) }
  shading = pen.create_radial_gradient(center.x, center.y, inner, center.x, center.y, outer)
  shading.add_color_stop(0, depth.css())
  shading.add_color_stop(0.75, tint.css())
  shading.add_color_stop(1, tint.toward(white, 0.25).css())
  pen.fill_style = shading
  polygon(pen, outline(center, outer))
  pen.stroke_style = white.css(0.6)
  pen.line_width = 1
  pen.stroke()
}

// Cloudy ice is white because it froze too quickly for its air to escape.
fn paint_bubbles(pen: Pen, center: Point, inner: F64, outer: F64, seed: Int) {
  for bubble in 0..((outer * outer - inner * inner) / 45.0).to_int_clamped(0, 500) {
    offset =
      polar(scatter(bubble, seed) * tau, inner + (outer * 0.96 - inner) * scatter(bubble, seed + 1))
    pen.fill_style = if bubble % 3 == 0 { "#ffffffdd" } else { "#8c9cd855" }
    disc(pen, center + offset, 0.5 + scatter(bubble, seed + 2).powi(3) * 2.2)
  }
}

// Clear ice freezes slowly, into long crystals that point outward.
fn paint_crystals(pen: Pen, center: Point, inner: F64, outer: F64, seed: Int) {
  for crystal in 0..(outer / 3.5).to_int_clamped(0, 60) {
    (angle, spread) = (scatter(crystal, seed) * tau, 0.03 + scatter(crystal, seed + 1) * 0.07)
    waist = inner + (outer - inner) * (0.35 + scatter(crystal, seed + 2) * 0.4)
    corners = [
      polar(angle, inner),
      polar(angle - spread, waist),
      polar(angle, outer * 0.97),
      polar(angle + spread, waist),
    ]
    pen.fill_style = if crystal % 3 == 0 { "#0b4fa322" } else { "#ffffff17" }
    polygon(pen, corners.map(corner => center + corner))
  }
}

fn paint_sheen(pen: Pen, center: Point, radius: F64) {
  (from, to) = (center - point(radius, radius), center + point(radius, radius))
  sheen = pen.create_linear_gradient(from.x, from.y, to.x, to.y)
  for (at, alpha) in [
    (0.2, 0.0), (0.33, 0.24), (0.335, 0.0), (0.36, 0.0), (0.38, 0.14), (0.385, 0.0),
  ] {
    sheen.add_color_stop(at, white.css(alpha))
  }

  pen.fill_style = sheen
  polygon(pen, outline(center, radius))
}
