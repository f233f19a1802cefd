// Small strokes that all the pictures share.
import browser
import math { tau }
import ./color { Color }

pub type Pen = CanvasRenderingContext2D

pub data Point { x: F64 = 0.0, y: F64 = 0.0 }
pub Point is vector

pub fn point(x: F64, y: F64) -> Point { Point { x, y } }
pub fn polar(angle: F64, radius: F64) -> Point { point(angle.cos(), angle.sin()) * radius }

// A number from 0 to 1 that looks random, but is always the same for one item and one `quality` of
// it. So snowflakes and raindrops need no state: each one's place follows from the time.
pub fn scatter(item: Int, quality: Int) -> F64 {
  ((F64(item) * 12.9898 + F64(quality) * 78.233).sin() * 43758.5453).floor_mod(1.0)
}

pub fn disc(pen: Pen, center: Point, radius: F64) {
  pen.begin_path()
  pen.arc(center.x, center.y, radius, 0, tau)
  pen.fill()
}

pub fn trace_path(pen: Pen, points: [Point]) {
  pen.begin_path()
  for corner in points { pen.line_to(corner.x, corner.y) }
}

pub fn polygon(pen: Pen, points: [Point]) {
  trace_path(pen, points)
  pen.fill()
}

pub fn glow(pen: Pen, center: Point, radius: F64, tint: Color, alpha: F64) {
  light = pen.create_radial_gradient(center.x, center.y, 0, center.x, center.y, radius)
  light.add_color_stop(0, tint.css(alpha))
  light.add_color_stop(0.4, tint.css(alpha * 0.35))
  light.add_color_stop(1, tint.css(0.0))
  pen.fill_style = light
  disc(pen, center, radius)
}

// A gradient down the screen, through evenly spaced colors.
pub fn fade(pen: Pen, top: F64, bottom: F64, colors: [Text]) -> CanvasGradient {
  gradient = pen.create_linear_gradient(0, top, 0, bottom)
  for i, tint in colors { gradient.add_color_stop(F64(i) / F64(colors.size - 1), tint) }
  gradient
}

pub fn write(
  pen: Pen,
  words: Str,
  at: Point,
  size: Int,
  fill: Str,
  align: CanvasTextAlign = :center,
) {
  pen.font = "600 {size}px system-ui, sans-serif"
  pen.text_align = align
  pen.text_baseline = :middle
  pen.fill_style = fill
  pen.fill_text(words, at.x, at.y)
}

// A pointed arch, which stands on the middle of its sill.
pub fn trace_arch(pen: Pen, sill: Point, half_width: F64, height: F64) {
  (left, right, top) = (sill.x - half_width, sill.x + half_width, sill.y - height)
  rise = min(half_width * 1.8, height)
  trace_path(pen, [point(left, sill.y), point(left, top + rise)])
  pen.quadratic_curve_to(left, top + rise * 0.28, sill.x, top)
  pen.quadratic_curve_to(right, top + rise * 0.28, right, top + rise)
  pen.line_to(right, sill.y)
}
