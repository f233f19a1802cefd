// Rings laid out flat, as a strip that starts at the seed.
import browser
import ../rules/rings { Ring }
import ../words
import ./brush { Pen, point, write }
import ./color { gold, ice_color, mist, night }
import ./layout { Area }
import ./scene { Scene }

// Where each ring goes, in a strip that stands for `whole` microns.
pub fn segments(strip: Area, rings: [Ring], whole: Int) -> List<Area> {
  var areas = List<Area>(), left = strip.left
  for ring in rings {
    right = left + strip.width() * F64(ring.thickness) / F64(whole)
    areas.push(Area { ..strip, left, right })
    left = right
  }

  areas
}

fn fill_area(pen: Pen, area: Area, fill: Str) {
  pen.fill_style = fill
  pen.begin_path()
  pen.round_rect(area.left, area.top, max(area.width() - 1.0, 1.0), area.height(), 4)
  pen.fill()
}

pub fn paint_strip(pen: Pen, strip: Area, rings: [Ring], whole: Int) {
  fill_area(pen, strip, mist.css(0.12))
  for i, area in segments(strip, rings, whole) {
    fill_area(pen, area, ice_color(rings[i].ice).css())
    if area.width() > 26.0 {
      write(pen, words.thickness(rings[i]), area.at(0.5, 0.55), 11, night.css())
    }
  }
}

// The gauge is under the storm and shares its scale, so its needle is right below the stone.
pub fn strips(scene: Scene) -> (Area, Area) {
  field = scene.field
  (gap, height) = if scene.layout.is_short() { (26.0, 14.0) } else { (48.0, 18.0) }
  ordered = Area { ..field, top: field.bottom + gap, bottom: field.bottom + gap + height }
  made = Area { ..field, top: ordered.bottom + 4.0, bottom: ordered.bottom + 4.0 + height }
  (ordered, made)
}

pub fn paint(pen: Pen, scene: Scene) {
  (field, flight) = (scene.field, scene.round.flight)
  (ordered, made) = strips(scene)
  paint_strip(pen, ordered, scene.round.order.rings, flight.limit)
  paint_strip(pen, made, flight.stone.rings, flight.limit)

  pen.fill_style = gold.css()
  pen.fill_rect(scene.stone_center().x - 1.0, ordered.top - 4.0, 2, made.bottom - ordered.top + 8.0)
  if field.left > 64.0 {
    write(pen, "Ordered", ordered.at(0.0, 0.5) - point(8.0, 0.0), 11, mist.css(), align: :right)
    write(pen, "Made", made.at(0.0, 0.5) - point(8.0, 0.0), 11, mist.css(), align: :right)
  }
}
