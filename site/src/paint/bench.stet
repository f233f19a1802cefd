// The end of a round. The stone falls out of the storm to a bench that's one screen below it, and
// is sliced open beside the order.
import browser
import math { tau }
import ../rules/round { seconds_to_landing, seconds_to_slice }
import ./brush { Pen, Point, fade, glow, point, polar, polygon, scatter, write }
import ./color { gold, mist, rgb, white }
import ./hailstone
import ./hall
import ./layout { Area }
import ./scene { Scene }
import ./section

// How far the scene is through one part of the ending, from 0 to 1.
pub fn progress(scene: Scene, from: F64, lasting: F64) -> F64 {
  seconds = scene.round.seconds_since_drop - from
  if scene.is_still {
    return if seconds > 0.0 { 1.0 } else { 0.0 }
  }

  (seconds / lasting).clamp(0.0, 1.0)
}

fn eased(share: F64) -> F64 { share * share * (3.0 - 2.0 * share) }

// How far the view has followed the stone down, in whole pixels so that no seam shows.
pub fn descent(scene: Scene) -> F64 {
  (eased(progress(scene, 0.3, seconds_to_landing - 0.35)) * scene.layout.height).round()
}

data Places { ordered: Point, made: Point, radius: F64 }

fn places_on(bench: Area) -> Places {
  radius = min(bench.width() * 0.21, bench.height() * 0.34 - 24.0)
  Places { ordered: bench.at(0.25, 0.29), made: bench.at(0.75, 0.29), radius }
}

pub fn paint_room(pen: Pen, scene: Scene) {
  (layout, places) = (scene.layout, places_on(scene.layout.bench()))
  hall.paint(pen, layout, places.made.y + places.radius * 0.97 + stand_height(places.radius))
  for (center, label) in [(places.ordered, "ORDERED"), (places.made, "MADE")] {
    glow(pen, center, places.radius * 2.0, rgb(0x6f9bff), 0.45)
    paint_stand(pen, center + point(0.0, places.radius * 0.97), places.radius, label)
  }

  section.paint(pen, places.ordered, places.radius, scene.round.order.rings)
}

fn stand_height(radius: F64) -> F64 { max(radius * 0.2, 20.0) }

fn paint_stand(pen: Pen, top: Point, radius: F64, label: Str) {
  (half, height) = (max(radius * 0.42, 36.0), stand_height(radius))
  pen.fill_style = fade(pen, top.y, top.y + height, [gold.css(), "#c48a3a"])
  corners = [
    point(-half, 0.0),
    point(half, 0.0),
    point(half + 10.0, height),
    point(-half - 10.0, height),
  ]
  polygon(pen, corners.map(corner => top + corner))
  size = if radius > 100.0 { 13 } else { 10 }
  write(pen, label, top + point(0.0, height * 0.62), size, "#35210a")
}

pub fn paint_stone(pen: Pen, scene: Scene) {
  places = places_on(scene.layout.bench())
  opened = progress(scene, seconds_to_slice, 0.7)
  if opened > 0.0 {
    section.paint(pen, places.made, places.radius, scene.round.flight.stone.rings)
    if opened < 1.0 { paint_halves(pen, scene, places, opened) }
  } else {
    paint_falling(pen, scene, places, progress(scene, 0.0, seconds_to_landing))
  }

  foot = places.made + point(0.0, places.radius)
  paint_chips(pen, foot, places.radius, progress(scene, seconds_to_landing, 0.6))
  paint_blade(pen, places, progress(scene, seconds_to_slice - 0.22, 0.3))
  paint_chips(pen, places.made, places.radius * 2.0, progress(scene, seconds_to_slice, 0.9))
}

// The stone falls just fast enough to keep up with the view, and looms larger as it goes.
fn paint_falling(pen: Pen, scene: Scene, places: Places, fallen: F64) {
  start = scene.stone_center() - point(0.0, scene.layout.height)
  way = places.made - start
  center = start + point(way.x * eased(fallen), way.y * fallen * fallen * (2.4 - 1.4 * fallen))
  radius = scene.stone_radius() + (places.radius - scene.stone_radius()) * fallen * fallen
  turn = (fallen - 1.0) * 4.0
  hailstone.paint_whole(pen, center, radius, scene.round.flight.stone.surface(), turn)
}

// The stone's near side slides away in two halves.
fn paint_halves(pen: Pen, scene: Scene, places: Places, opened: F64) {
  reach = places.radius * 2.0
  for side in [-1.0, 1.0] {
    pen.save()
    pen.global_alpha = 1.0 - opened * opened
    pen.translate(
      places.made.x + side * opened * places.radius,
      places.made.y + opened * opened * places.radius * 0.5,
    )
    pen.rotate(side * opened * 0.4)
    pen.begin_path()
    pen.rect(0, -reach, side * reach, reach * 2.0)
    pen.clip()
    hailstone.paint_whole(pen, Point {}, places.radius, scene.round.flight.stone.surface(), 0.0)
    pen.restore()
  }
}

fn paint_blade(pen: Pen, places: Places, swung: F64) {
  if not (0.0 < swung < 1.0) { return }
  middle = places.made + point(0.0, (swung * 3.0 - 1.8) * places.radius)
  glow(pen, middle, places.radius * 0.7, gold, 0.8)
  pen.fill_style = gold.toward(white, 0.4).css()
  corners = [
    point(0.0, -places.radius),
    point(5.0, 0.0),
    point(0.0, places.radius * 0.6),
    point(-5.0, 0.0),
  ]
  polygon(pen, corners.map(corner => middle + corner))
}

fn paint_chips(pen: Pen, from: Point, reach: F64, flown: F64) {
  if not (0.0 < flown < 1.0) { return }
  pen.fill_style = mist.toward(white, 0.6).css(1.0 - flown)
  for chip in 0..36 {
    thrown = polar(scatter(chip, 1) * tau, reach * (0.3 + scatter(chip, 2)) * flown.sqrt())
    center = from + point(thrown.x, thrown.y * 0.6 + reach * 0.4 * flown * flown)
    size = 2.0 + scatter(chip, 3) * 5.0
    turn = F64(chip) + flown * 6.0
    polygon(pen, [0.0, 2.3, 4.0].map(angle => center + polar(angle + turn, size)))
  }
}
