// The judge's lineup, with a ribbon from each ordered ring to each piece that it's matched with.
import browser
import ../rules/marks { Line, Pair }
import ./bench
import ./brush { Pen, Point, fade, point, polygon, write }
import ./color { Color, ember, ice_color, mist, white }
import ./gauge
import ./layout { Area }
import ./scene { Scene }

pub fn paint(pen: Pen, scene: Scene) {
  (round, room) = (scene.round, scene.layout.bench())
  height = (room.height() * 0.045).clamp(14.0, 26.0)
  top = room.at(0.0, 0.73).y
  ordered = Area { ..room, top, bottom: top + height }
  made = Area { ..room, top: room.bottom - 18.0 - height, bottom: room.bottom - 18.0 }

  pen.save()
  pen.global_alpha = bench.progress(scene, 2.5, 0.5)
  gauge.paint_strip(pen, ordered, round.order.rings, round.flight.limit)
  gauge.paint_strip(pen, made, round.flight.stone.rings, round.flight.limit)
  write(
    pen,
    "Ordered, from the seed outward",
    point(room.left, ordered.top - 11.0),
    12,
    mist.css(),
    align: :left,
  )
  write(pen, "Made", point(room.left, made.bottom + 12.0), 12, mist.css(), align: :left)
  above = gauge.segments(ordered, round.order.rings, round.flight.limit)
  below = gauge.segments(made, round.flight.stone.rings, round.flight.limit)
  paint_lines(pen, round.verdict, above, below)
  pen.restore()
}

fn paint_lines(pen: Pen, lines: [Line], ordered: [Area], made: [Area]) {
  var next_ordered = 0, next_made = 0
  for line in lines {
    match line {
      :matched(pair) => {
        paint_match(pen, pair, ordered[next_ordered], made[next_made..next_made + pair.run.size])
        next_made += pair.run.size
      }
      :missing(_) => paint_pointer(pen, ordered[next_ordered].at(0.5, 1.0), 1.0)
      :extra(_) => {
        paint_pointer(pen, made[next_made].at(0.5, 0.0), -1.0)
        next_made += 1
      }
    }

    if line.ordered() is not none { next_ordered += 1 }
  }
}

// Each piece is tied to its own share of the ordered ring, and the ribbons part around each flaw.
fn paint_match(pen: Pen, pair: Pair, above: Area, run: [Area]) {
  pieces = pair.pieces()
  shares = gauge.segments(above, pieces, pair.made.thickness)
  for i, share in shares {
    paint_ribbon(pen, widened(share), widened(run[2 * i]), ice_color(pair.made.ice))
  }

  for i, flaw in pair.flaws() {
    paint_flaw(pen, widened(run[2 * i + 1]), ice_color(flaw.ice))
  }

  // The mark goes on the thickest piece's ribbon, where it hides no flaw.
  thickest = pieces.find_where(piece => pieces.all(other => other.thickness <= piece.thickness))
    else panic("a run has no pieces")
  paint_mark(pen, shares[thickest], run[2 * thickest], pair.mark())
}

fn paint_mark(pen: Pen, above: Area, below: Area, mark: Int) {
  middle = (above.at(0.5, 1.0) + below.at(0.5, 0.0)) / 2.0
  if above.width() + below.width() > 48.0 { write(pen, "{mark}", middle, 12, white.css()) }
}

// A hairline may be far less than a pixel wide.
fn widened(area: Area) -> Area {
  margin = max(2.0 - area.width(), 0.0) / 2.0
  Area { ..area, left: area.left - margin, right: area.right + margin }
}

fn paint_ribbon(pen: Pen, above: Area, below: Area, tint: Color) {
  (top, bottom) = (above.bottom + 2.0, below.top - 2.0)
  middle = (top + bottom) / 2.0
  pen.begin_path()
  pen.move_to(above.left, top)
  pen.bezier_curve_to(above.left, middle, below.left, middle, below.left, bottom)
  pen.line_to(below.right, bottom)
  pen.bezier_curve_to(below.right, middle, above.right, middle, above.right, top)
  pen.fill_style = fade(pen, top, bottom, [tint.css(0.4), tint.css(0.2), tint.css(0.4)])
  pen.fill()
}

fn paint_flaw(pen: Pen, flaw: Area, tint: Color) {
  // In the strip, a hairline is covered by the next ring.
  if flaw.width() < 4.0 {
    pen.fill_style = tint.css()
    pen.fill_rect(flaw.left, flaw.top, flaw.width(), flaw.height())
  }

  paint_pointer(pen, flaw.at(0.5, 0.0), -1.0)
}

// This points out a flaw, or a ring that has no match.
fn paint_pointer(pen: Pen, ring: Point, direction: F64) {
  pen.fill_style = ember.css()
  corners = [point(0.0, 3.0), point(6.0, 12.0), point(-6.0, 12.0)]
  polygon(pen, corners.map(corner => ring + corner * direction))
}
