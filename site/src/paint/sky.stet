import browser
import ../rules/weather { Weather }
import ./brush { Pen, disc, fade, glow, point, scatter }
import ./color { Color, rgb, white }
import ./layout { Layout }

// `light` is what falls on the tops of the clouds.
pub data Sky { zenith: Color, middle: Color, horizon: Color, light: Color, has_moon: Bool }

fn sky_of(zenith: Int, middle: Int, horizon: Int, light: Int, has_moon: Bool = true) -> Sky {
  Sky {
    zenith: rgb(zenith),
    middle: rgb(middle),
    horizon: rgb(horizon),
    light: rgb(light),
    has_moon,
  }
}

pub table sky_for(weather: Weather) -> Sky {
  :calm       => sky_of(0x10143a, 0x37306e, 0xb8668a, 0xffd6cf)
  :shallow    => sky_of(0x0f2148, 0x2b4a80, 0xd99468, 0xffe6bf)
  :billowing  => sky_of(0x1a1040, 0x472a78, 0xa660b8, 0xf6d4ff)
  :gusty      => sky_of(0x081c33, 0x14475e, 0x4aa39c, 0xd3fff0)
  :cloudburst => sky_of(0x131a30, 0x2d3b5e, 0x6f86ad, 0xd8e4fa)
  :moonless   => sky_of(0x03040f, 0x090d28, 0x1d2555, 0x6673b5, has_moon: false)
  :rolling    => sky_of(0x07153d, 0x173c85, 0x4f8fd6, 0xd9efff)
  :supercell  => sky_of(0x190a26, 0x521a45, 0xd1534f, 0xffbf9b)
}

pub fn paint(pen: Pen, layout: Layout, sky: Sky) {
  horizon = layout.cloud_top() + 16.0
  high = sky.zenith.toward(sky.middle, 0.4)
  pen.fill_style =
    fade(pen, 0.0, horizon, [sky.zenith.css(), high.css(), sky.middle.css(), sky.horizon.css()])
  pen.fill_rect(0, 0, layout.width, horizon)
  paint_stars(pen, layout)
  if sky.has_moon and not layout.is_narrow() { paint_moon(pen, layout, sky) }
}

fn paint_stars(pen: Pen, layout: Layout) {
  for star in 0..(layout.width / 9.0).to_int_clamped(0, 400) {
    (across, down) = (scatter(star, 1), scatter(star, 2))

    // The stars are faint on the left, where the order is written over them.
    pen.fill_style = white.css((1.0 - down) * (0.1 + across * 0.8))
    disc(pen, point(across * layout.width, down * layout.cloud_top()), 0.4 + scatter(star, 3) * 0.9)
  }
}

fn paint_moon(pen: Pen, layout: Layout, sky: Sky) {
  center = point(layout.width * 0.85, layout.cloud_top() * 0.62)
  radius = layout.cloud_top() * 0.15
  glow(pen, center, radius * 4.0, sky.light, 0.4)
  pen.fill_style = sky.light.toward(white, 0.6).css()
  disc(pen, center, radius)
  pen.fill_style = sky.horizon.css(0.16)
  for (x, y, size) in [
    (-0.35, -0.25, 0.24), (0.3, 0.3, 0.3), (0.25, -0.5, 0.13), (-0.4, 0.45, 0.12),
  ] {
    disc(pen, center + point(x, y) * radius, size * radius)
  }
}

// This is the reward for filling every order.
pub fn paint_aurora(pen: Pen, layout: Layout) {
  for column in 0..=(layout.width / 3.0).to_int_clamped(0, 2000) {
    x = F64(column) * 3.0
    hem = layout.cloud_top() * (0.5 + (x / 130.0).sin() * 0.13 + (x / 47.0).sin() * 0.04)
    strength = (0.45 + scatter(column, 1) * 0.15) * x / layout.width
    colors = [
      rgb(0x9a6bff).css(0.0),
      rgb(0x6b9bff).css(strength * 0.3),
      rgb(0x4fe0d0).css(strength * 0.7),
      rgb(0x7dffb5).css(strength * 1.3),
      rgb(0x7dffb5).css(0.0),
    ]
    pen.fill_style = fade(pen, hem - layout.cloud_top() * 0.6, hem, colors)
    pen.fill_rect(x, 0, 3, hem)
  }
}
