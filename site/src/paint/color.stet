import ../rules/rings { Ice }

pub data Color { red: F64, green: F64, blue: F64 }
pub Color is vector

pub fn rgb(hex: Int) -> Color {
  Color { red: F64(hex >> 16), green: F64((hex >> 8) & 255), blue: F64(hex & 255) }
}

pub fn Color.toward(self, other: Color, share: F64) -> Color { self + (other - self) * share }

pub fn Color.css(self, alpha: F64 = 1.0) -> Text {
  "rgb({@red.to_fixed(0)} {@green.to_fixed(0)} {@blue.to_fixed(0)} / {alpha.to_fixed(3)})"
}

pub const white = rgb(0xffffff)
pub const night = rgb(0x0d1029)
pub const gold = rgb(0xffd27d)
pub const ember = rgb(0xff9378)
pub const mist = rgb(0xc3cdf2)

pub table ice_color(ice: Ice) -> Color {
  :clear  => rgb(0x2fb4e9)
  :cloudy => rgb(0xf1f4ff)
}
