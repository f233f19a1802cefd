// The judge's lineup, with a ribbon from each ordered ring to the made ring that it's matched with.
import browser
import ../rules/marks { Line }
import ./bench
import ./brush { Pen, Point, fade, point, polygon, write }
import ./color { Color, ember, ice_color, mist, white }
import ./gauge
import ./layout { Area }
import ./scene { Scene }

pub fn paint(pen: Pen, scene: Scene) {
  (round, room) = (scene.round, scene.layout.bench())
  height = (room.height() * 0.045).clamp(14.0, 26.0)
  top = room.at(0.0, 0.73).y
  ordered = Area { ..room, top, bottom: top + height }
  made = Area { ..room, top: room.bottom - 18.0 - height, bottom: room.bottom - 18.0 }

  pen.save()
  pen.global_alpha = bench.progress(scene, 2.5, 0.5)
  gauge.paint_strip(pen, ordered, round.order.rings, round.flight.limit)
  gauge.paint_strip(pen, made, round.flight.stone.rings, round.flight.limit)
  write(
    pen,
    "Ordered, from the seed outward",
    point(room.left, ordered.top - 11.0),
    12,
    mist.css(),
    align: :left,
  )
  write(pen, "Made", point(room.left, made.bottom + 12.0), 12, mist.css(), align: :left)
  above = gauge.segments(ordered, round.order.rings, round.flight.limit)
  below = gauge.segments(made, round.flight.stone.rings, round.flight.limit)
  paint_lines(pen, round.verdict, above, below)
  pen.restore()
}

fn paint_lines(pen: Pen, lines: [Line], ordered: [Area], made: [Area]) {
  var next_ordered = 0, next_made = 0
  for line in lines {
    match line {
      :matched(pair) => paint_ribbon(
        pen,
        ordered[next_ordered],
        made[next_made],
        ice_color(pair.made.ice),
        line.points(),
      )
      :missing(_) => paint_pointer(pen, ordered[next_ordered].at(0.5, 1.0), 1.0)
      :extra(_) => paint_pointer(pen, made[next_made].at(0.5, 0.0), -1.0)
    }

    if line.ordered() is not none { next_ordered += 1 }
    if line is :extra(_) { next_made += 1 }
    if line is :matched(pair) { next_made += pair.run.size }
  }
}

fn paint_ribbon(pen: Pen, above: Area, below: Area, tint: Color, mark: Int) {
  (top, bottom) = (above.bottom + 2.0, below.top - 2.0)
  middle = (above.at(0.5, 1.0) + below.at(0.5, 0.0)) / 2.0
  pen.begin_path()
  pen.move_to(above.left, top)
  pen.bezier_curve_to(above.left, middle.y, below.left, middle.y, below.left, bottom)
  pen.line_to(below.right, bottom)
  pen.bezier_curve_to(below.right, middle.y, above.right, middle.y, above.right, top)
  pen.fill_style = fade(pen, top, bottom, [tint.css(0.4), tint.css(0.2), tint.css(0.4)])
  pen.fill()
  if above.width() + below.width() > 48.0 { write(pen, "{mark}", middle, 12, white.css()) }
}

// This points out a ring that has no match.
fn paint_pointer(pen: Pen, ring: Point, direction: F64) {
  pen.fill_style = ember.css()
  corners = [point(0.0, 3.0), point(6.0, 12.0), point(-6.0, 12.0)]
  polygon(pen, corners.map(corner => ring + corner * direction))
}
