// Puts the parts of the picture together, from the back to the front.
import browser
import ../rules/weather { Weather }
import ./air
import ./bench
import ./brush { Pen }
import ./citadel
import ./cloud
import ./gauge
import ./hailstone
import ./layout { Layout }
import ./lightning
import ./melt_mark
import ./particles
import ./ribbons
import ./scene { Scene }
import ./sky

// What the scenery depends on. It's slow to paint, so it's kept until one of these changes.
pub data Setting { layout: Layout, weather: Weather, beacons: List<Bool> }

// The scenery has a hole in the middle, through which the air shows.
pub fn paint_scenery(pen: Pen, setting: Setting) {
  (layout, colors) = (setting.layout, sky.sky_for(setting.weather))
  cloud.paint_haze(pen, layout)
  sky.paint(pen, layout, colors)
  if not setting.beacons.has(false) { sky.paint_aurora(pen, layout) }
  cloud.paint_far_side(pen, layout, colors)
  citadel.paint(pen, layout, colors, setting.beacons)
  cloud.paint_frame(pen, layout, colors)
}

pub fn paint(pen: Pen, scene: Scene, scenery: HTMLCanvasElement) {
  descent = bench.descent(scene)
  pen.save()
  pen.translate(0, -descent)
  if descent < scene.layout.height { paint_storm(pen, scene, scenery) }
  if scene.round.has_dropped() {
    pen.translate(0, scene.layout.height)
    bench.paint_room(pen, scene)
    bench.paint_stone(pen, scene)
    ribbons.paint(pen, scene)
  }

  pen.restore()
}

fn paint_storm(pen: Pen, scene: Scene, scenery: HTMLCanvasElement) {
  air.paint_layers(pen, scene)
  air.paint_lanes(pen, scene)
  lightning.paint(pen, scene)
  particles.paint_snow(pen, scene)
  particles.paint_rain(pen, scene)
  particles.paint_gusts(pen, scene)
  particles.paint_updraft(pen, scene)
  pen.draw_image(scenery, 0, 0, scene.layout.width, scene.layout.height)
  air.paint_limit(pen, scene)
  air.paint_labels(pen, scene)
  gauge.paint(pen, scene)
  melt_mark.paint(pen, scene)
  hailstone.paint_trail(pen, scene)
  if not scene.round.has_dropped() { hailstone.paint_in_flight(pen, scene) }
  particles.paint_spray(pen, scene)
}
