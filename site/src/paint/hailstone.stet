// A stone as it looks from outside, and the trail that it leaves.
import browser
import math { tau }
import ../rules/rings { Ice }
import ../rules/round { trail_spacing }
import ../rules/weather { ceiling }
import ./brush { Pen, Point, disc, glow, point, polar, polygon, scatter, trace_path }
import ./color { gold, ice_color, rgb, white }
import ./scene { Scene }

// A circle with the gentle lobes of a real hailstone.
pub fn outline(center: Point, radius: F64, turn: F64 = 0.0) -> List<Point> {
  List.filled_by(97, step => {
    angle = tau * F64(step) / 96.0
    lobes = (angle * 5.0).sin() * 0.018 + (angle * 8.0 + 1.0).sin() * 0.012
    ripples = (angle * 13.0 + radius * 0.05).sin() * 0.007
    center + polar(angle + turn, radius * (1.0 + lobes + ripples))
  })
}

// A bare seed has no `surface`.
pub fn paint_whole(pen: Pen, center: Point, radius: F64, surface: Ice?, turn: F64) {
  tint = surface.map(ice => ice_color(ice)) else gold
  glow(pen, center, radius + min(radius * 2.0, 50.0), tint, 0.55)

  lit = center + point(-0.35, -0.4) * radius
  shading = pen.create_radial_gradient(lit.x, lit.y, 0, lit.x, lit.y, radius * 1.55)
  shading.add_color_stop(0, tint.toward(white, 0.9).css())
  shading.add_color_stop(0.45, tint.css())
  shading.add_color_stop(1, tint.toward(rgb(0x232c78), 0.6).css())
  pen.fill_style = shading
  polygon(pen, outline(center, radius, turn: turn))
  pen.stroke_style = white.css(0.9)
  pen.line_width = 1.5
  pen.stroke()

  pen.fill_style = white.css(0.35)
  for knob in 0..9 {
    offset = polar(turn + F64(knob) * 2.4, radius * (0.25 + F64(knob) * 0.07))
    disc(pen, center + offset, radius * (0.05 + scatter(knob, 1) * 0.08))
  }
}

pub fn paint_in_flight(pen: Pen, scene: Scene) {
  (center, radius, flight) = (scene.stone_center(), scene.stone_radius(), scene.round.flight)

  // A lost stone falls out of the storm.
  if scene.is_still and scene.round.is_lost() { return }
  fall = point(0.0, scene.layout.height * scene.round.seconds_since_loss.powi(2))
  paint_whole(pen, center + fall, radius, flight.stone.surface(), F64(flight.tick) / 90.0)

  // A ripple draws the eye to a stone that's waiting.
  if scene.round.phase is :waiting | :paused | :melted {
    spread = (scene.clock * 0.7 + 0.4).floor_mod(1.0)
    pen.stroke_style = gold.css(1.0 - spread)
    pen.line_width = 2
    pen.begin_path()
    pen.arc(center.x, center.y, radius + 4.0 + spread * 22.0, 0, tau)
    pen.stroke()
  }
}

pub fn paint_trail(pen: Pen, scene: Scene) {
  points = List.filled_by(scene.round.trail.size, i => {
    place = (scene.round.trail_start + i) * trail_spacing
    frost_line = scene.round.order.weather.frost_line(place, scene.round.flight.tick)
    point(scene.x_of(place), scene.y_of((frost_line + scene.round.trail[i]).clamp(0, ceiling)))
  })

  trace_path(pen, points)
  pen.line_join = :round
  for (width, alpha) in [(8.0, 0.14), (2.2, 0.9)] {
    pen.line_width = width
    pen.stroke_style = gold.css(alpha)
    pen.stroke()
  }
}
