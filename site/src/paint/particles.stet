// Snow, rain and wind. None of it affects the stone, but the gusts are drawn where they blow.
import browser
import ../rules/flight { full_updraft }
import ./brush { Pen, Point, disc, glow, point, scatter, trace_path }
import ./color { ember, gold, rgb, white }
import ./scene { Scene }

const rain = rgb(0x9fe0ff)
const rising_gust = rgb(0x9dffd6)

fn count_for(scene: Scene, pixels_each: F64) -> Int {
  (scene.layout.width / pixels_each).to_int_clamped(0, 240)
}

// How far a particle is through its life, from 0 to 1.
fn age(scene: Scene, particle: Int, lives_a_second: F64) -> F64 {
  (
    scatter(particle, 7) + scene.clock * lives_a_second * (0.7 + scatter(particle, 8) * 0.6)
  ).floor_mod(1.0)
}

// A particle fades in and then out again.
fn brightness(life: F64) -> F64 { 4.0 * life * (1.0 - life) }

fn streak(pen: Pen, points: [Point], stroke: Str) {
  pen.stroke_style = stroke
  trace_path(pen, points)
  pen.stroke()
}

pub fn paint_snow(pen: Pen, scene: Scene) {
  for flake in 0..count_for(scene, 12.0) {
    life = age(scene, flake, 0.12)
    x = scatter(flake, 1) * scene.layout.width + (scene.clock + F64(flake)).sin() * 12.0
    y = scene.field.top + (scene.frost_y(x) - scene.field.top) * life
    pen.fill_style = white.css(brightness(life) * 0.7)
    disc(pen, point(x, y), 0.7 + scatter(flake, 2) * 1.5)
  }
}

pub fn paint_rain(pen: Pen, scene: Scene) {
  pen.line_width = 1
  for drop in 0..count_for(scene, 11.0) {
    life = age(scene, drop, 0.7)
    x = scatter(drop, 3) * scene.layout.width - life * 30.0
    from = point(x, scene.frost_y(x) + (scene.field.bottom - scene.frost_y(x)) * life)
    streak(pen, [from, from + point(-1.6, 12.0)], rain.css(brightness(life) * 0.35))
  }
}

pub fn paint_gusts(pen: Pen, scene: Scene) {
  pen.line_width = 2
  for arrow in 0..count_for(scene, 12.0) {
    x = scene.field.at(scatter(arrow, 4), 0.0).x
    gust = F64(scene.round.order.weather.gust(scene.place_at(x))) / 100.0
    if gust.abs() < 0.28 { continue }
    life = age(scene, arrow, 0.45)
    tip = point(x, scene.field.at(0.0, if gust > 0.0 { 1.0 - life } else { life }).y)
    (tint, barb) = if gust > 0.0 { (rising_gust, 7.0) } else { (ember, -7.0) }
    streak(
      pen,
      [tip + point(-6.0, barb), tip, tip + point(6.0, barb)],
      tint.css(brightness(life) * gust.abs() * 1.4),
    )
  }
}

pub fn paint_updraft(pen: Pen, scene: Scene) {
  if scene.round.phase != :flying { return }
  strength = F64(scene.round.flight.updraft) / F64(full_updraft)
  (stone, radius) = (scene.stone_center(), scene.stone_radius())
  glow(pen, stone + point(0.0, radius * 1.5), radius * 4.0, gold, strength * 0.45)
  pen.line_width = 1.8
  for wisp in 0..30 {
    life = age(scene, wisp, 1.8)
    side = scatter(wisp, 5) * 2.0 - 1.0
    points = [life, life + 0.07, life + 0.14].map(along => {
      // The draft narrows like a funnel on its way up to the stone.
      spread = radius + 60.0 * (1.0 - along).powi(2)
      point(
        stone.x + side * spread,
        scene.field.bottom + (stone.y - scene.field.bottom) * along * 0.9,
      )
    })

    streak(pen, points, gold.css(brightness(life) * strength * 0.6))
  }
}

// A melting stone drips, and a growing one draws in specks of the ice that it's gathering.
pub fn paint_spray(pen: Pen, scene: Scene) {
  if scene.round.phase != :flying { return }
  (stone, radius, air) = (scene.stone_center(), scene.stone_radius(), scene.round.flight.air())
  for speck in 0..14 {
    life = age(scene, speck, 1.7)
    offset = match air {
      :warm =>
        point((scatter(speck, 6) - 0.3) * radius * 3.0 * life, radius * 0.6 + life * life * 50.0)
      else => brush.polar(F64(speck) * 2.4, radius + (1.0 - life) * 26.0)
    }

    pen.fill_style = (if air == :cold { white } else { rain }).css(brightness(life))
    disc(pen, stone + offset, 1.6)
  }
}
