// The citadel has a tower for each standing order, whose beacon is lit once that order is filled.
// It's drawn in its own units, from an origin at the foot of the gate.
import browser
import ./brush { Pen, disc, fade, glow, point, polygon }
import ./color { Color, gold, night, rgb, white }
import ./layout { Layout }
import ./sky { Sky }

data Tower { x: F64, half_width: F64, height: F64, is_behind: Bool = false }

// These are in the order book's order, so the light spreads inward to the Queen's keep.
const towers: List<Tower> = [
  Tower { x: -168.0, half_width: 11.0, height: 42.0 },
  Tower { x: 172.0, half_width: 11.0, height: 38.0 },
  Tower { x: -136.0, half_width: 9.0, height: 72.0, is_behind: true },
  Tower { x: 146.0, half_width: 8.0, height: 66.0, is_behind: true },
  Tower { x: -104.0, half_width: 14.0, height: 60.0 },
  Tower { x: 118.0, half_width: 13.0, height: 56.0 },
  Tower { x: 92.0, half_width: 8.0, height: 88.0, is_behind: true },
  Tower { x: -72.0, half_width: 10.0, height: 104.0, is_behind: true },
  Tower { x: 64.0, half_width: 14.0, height: 76.0 },
  Tower { x: -43.0, half_width: 13.0, height: 82.0 },
  Tower { x: 36.0, half_width: 9.0, height: 118.0, is_behind: true },
  Tower { x: 0.0, half_width: 22.0, height: 112.0 },
]

const ice = rgb(0xbfe9ff)
const deep_ice = rgb(0x4f8fdd)

pub fn paint(pen: Pen, layout: Layout, sky: Sky, beacons: [Bool]) {
  require beacons.size == towers.size

  (x, scale) = layout.citadel()
  pen.save()
  pen.translate(x, layout.cloud_top() + 4.0)
  pen.scale(scale, scale)
  glow(pen, point(0.0, -70.0), 130.0, ice, 0.3)
  for i, tower in towers {
    if tower.is_behind { paint_tower(pen, tower, sky, beacons[i]) }
  }

  paint_wall(pen, sky)
  for i, tower in towers {
    if not tower.is_behind { paint_tower(pen, tower, sky, beacons[i]) }
  }

  glow(pen, point(0.0, -22.0), 44.0, gold, 0.8)
  paint_arch(pen, 0.0, 0.0, 10.0, 42.0, gold)
  pen.restore()
}

fn paint_wall(pen: Pen, sky: Sky) {
  pen.fill_style =
    fade(pen, -38.0, 0.0, [ice.toward(deep_ice, 0.4).css(), deep_ice.toward(sky.middle, 0.4).css()])
  pen.fill_rect(-168, -32, 340, 32)
  for x in -164..168 by 10 { pen.fill_rect(x, -37, 6, 6) }
}

fn paint_tower(pen: Pen, tower: Tower, sky: Sky, is_lit: Bool) {
  (x, half, top) = (tower.x, tower.half_width, -tower.height)
  haze = if tower.is_behind { 0.42 } else { 0.0 }
  tip = point(x, top - half * 2.9)

  // Each tower is a crystal with three faces, which darken away from the moon.
  for (from, to, shade) in [(-1.0, -0.4, 0.85), (-0.42, 0.45, 0.35), (0.43, 1.0, 0.0)] {
    face = ice.toward(deep_ice, shade).toward(sky.middle, haze)
    pen.fill_style = fade(pen, top, 0.0, [face.css(), face.toward(sky.horizon, 0.35).css()])
    pen.fill_rect(x + from * half, top, (to - from) * half, tower.height)
    pen.fill_style = white.toward(deep_ice, shade * 0.9).toward(sky.middle, haze).css()
    (left, right) = (x + from * half * 1.3, x + to * half * 1.3)
    polygon(pen, [
      tip,
      point(right, top),
      point(x + to * half, top + 5.0),
      point(x + from * half, top + 5.0),
      point(left, top),
    ])
  }

  pane = if is_lit { gold } else { deep_ice.toward(night, 0.55) }
  for floor in 1..=((tower.height - 10.0) / 27.0).to_int_clamped(1, 2) {
    paint_arch(pen, x, top + F64(floor) * 23.0, half * 0.2, 13.0, pane)
  }

  if is_lit {
    glow(pen, tip - point(0.0, 4.0), 26.0, gold, 0.9)
    pen.fill_style = gold.toward(white, 0.5).css()
    disc(pen, tip - point(0.0, 4.0), 4.5)
  }
}

fn paint_arch(pen: Pen, x: F64, sill: F64, half_width: F64, height: F64, tint: Color) {
  pen.fill_style = tint.css()
  brush.trace_arch(pen, point(x, sill), half_width, height)
  pen.fill()
}
