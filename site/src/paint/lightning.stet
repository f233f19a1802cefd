// A bolt strikes every few seconds. It fades once and never flickers, to be easy on the eyes.
import browser
import ./brush { Pen, Point, glow, point, scatter, trace_path }
import ./color { rgb }
import ./scene { Scene }

const seconds_apart = 7.0
const seconds_to_fade = 0.8
const violet = rgb(0xe2d6ff)

fn zigzag(from: Point, stride: Point, steps: Int, seed: Int) -> List<Point> {
  var points: List<Point> = [from]
  for step in 0..steps {
    points.push(points[step] + stride + point((scatter(step, seed) - 0.5) * stride.y * 2.2, 0.0))
  }

  points
}

pub fn paint(pen: Pen, scene: Scene) {
  bolt = (scene.clock / seconds_apart).floor().to_int_clamped()
  strength = 1.0 - scene.clock.floor_mod(seconds_apart) / seconds_to_fade
  if bolt == 0 or strength <= 0.0 { return }

  drop = scene.field.height() / 16.0
  trunk = zigzag(scene.field.at(0.1 + scatter(bolt, 1) * 0.8, -0.05), point(0.0, drop), 17, bolt)
  glow(pen, trunk[7], scene.field.height() * 0.6, violet, strength * 0.3)
  for path in [
    trunk,
    zigzag(trunk[4], point(-12.0, drop * 0.7), 6, bolt + 1),
    zigzag(trunk[8], point(11.0, drop * 0.7), 7, bolt + 2),
  ] {
    trace_path(pen, path)
    for (width, alpha) in [(7.0, 0.15), (1.6, 0.8)] {
      pen.line_width = width
      pen.stroke_style = violet.css(alpha * strength * strength)
      pen.stroke()
    }
  }
}
