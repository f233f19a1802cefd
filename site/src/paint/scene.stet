// All that one frame is painted from.
import ../rules/round { Round }
import ../rules/weather { ceiling }
import ./brush { Point, point }
import ./layout { Area, Layout }

// `clock` is in seconds. It drives only decoration, and stands still if `is_still`, which is for
// people who have asked for less motion.
pub data Scene { round: Round, layout: Layout, field: Area, clock: F64, is_still: Bool }

pub fn Scene.x_of(self, place: Int) -> F64 {
  @field.left + @field.width() * F64(place) / F64(@round.flight.limit)
}

pub fn Scene.place_at(self, x: F64) -> Int {
  ((x - @field.left) / @field.width() * F64(@round.flight.limit)).to_int_clamped()
}

pub fn Scene.y_of(self, altitude: Int) -> F64 {
  @field.bottom - @field.height() * F64(altitude) / F64(ceiling)
}

pub fn Scene.frost_y(self, x: F64) -> F64 {
  @y_of(@round.order.weather.frost_line(@place_at(x), @round.flight.tick))
}

pub fn Scene.thaw_y(self, x: F64) -> F64 {
  @y_of(@round.order.weather.thaw_line(@place_at(x), @round.flight.tick))
}

pub fn Scene.stone_center(self) -> Point {
  point(@x_of(@round.flight.stone.thickness()), @y_of(@round.flight.altitude))
}

pub fn Scene.stone_radius(self) -> F64 {
  grown = F64(@round.flight.stone.thickness()) / F64(@round.flight.limit)
  8.0 + grown * min(@field.height(), @field.width()) * 0.045
}
