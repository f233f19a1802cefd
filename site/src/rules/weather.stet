// A storm has three layers of air: cold on top, wet in the middle and warm at the bottom. A stone
// drifts across the storm as it grows, so a place in it is named by the stone's thickness there.
import ./rings { Ice, Thickness }

pub const ticks_per_second = 240

// Altitudes are in millimeters, so that a tick's motion is a whole number.
pub const meter = 1000
pub const ceiling = 10_000 * meter

pub type Air = cold | wet | warm

pub table ice_from(air: Air) -> Ice? {
  :cold => :cloudy
  :wet  => :clear
  :warm => none
}

// `frost` and `thaw` are the top and bottom of the wet air, and `swell` is how far they rise and
// sink, all in meters. `roll` is how fast that swell travels, and `growth` is how fast ice gathers,
// both in microns a tick. `gusts` is the strength of the drafts, in percent.
pub table Weather | frost: Int | thaw: Int | swell: Int | roll: Int | gusts: Int
    | growth: Thickness {
  calm       | 6000 | 2000 | 0    | 0 | 0  | 5
  shallow    | 5800 | 3600 | 0    | 0 | 0  | 5
  billowing  | 6000 | 2600 | 1300 | 0 | 0  | 5
  gusty      | 6000 | 2400 | 0    | 0 | 55 | 5
  cloudburst | 6000 | 2200 | 0    | 0 | 0  | 8
  moonless   | 6000 | 2400 | 500  | 0 | 0  | 5
  rolling    | 6000 | 2700 | 1200 | 5 | 0  | 5
  supercell  | 5900 | 2900 | 700  | 3 | 40 | 6
}

const swell_length = 11_000
const gust_length = 8000

// Two parabolas that pass for a sine wave, in thousandths.
fn wave(at: Int, length: Int) -> Int {
  require length > 0
  claim -1000 <= result <= 1000

  phase = at.floor_mod(length) * 2000 / length
  along_half = phase % 1000
  height = along_half * (1000 - along_half) / 250
  if phase < 1000 { height } else { -height }
}

fn Weather.heave(self, place: Int, tick: Int) -> Int {
  @swell * meter * wave(place + @roll * tick, swell_length) / 1000
}

pub fn Weather.frost_line(self, place: Int, tick: Int) -> Int {
  @frost * meter + @heave(place, tick)
}

pub fn Weather.thaw_line(self, place: Int, tick: Int) -> Int { @thaw * meter + @heave(place, tick) }

pub fn Weather.air_at(self, altitude: Int, place: Int, tick: Int) -> Air {
  if altitude >= @frost_line(place, tick) { return :cold }
  if altitude >= @thaw_line(place, tick) { :wet } else { :warm }
}

// A gust blows upward where this is positive.
pub fn Weather.gust(self, place: Int) -> Int {
  claim -100 < result < 100

  @gusts * wave(place, gust_length) / 1000
}

pub proof fn higher_air_is_never_warmer(
  weather: Weather,
  low: Int,
  high: Int,
  place: u32,
  tick: u32,
) {
  require low <= high
  claim Int(weather.air_at(high, place, tick)) <= Int(weather.air_at(low, place, tick))
}

pub proof fn every_storm_has_all_three_airs(weather: Weather, place: u32, tick: u32) {
  claim 0 < weather.thaw_line(place, tick) < weather.frost_line(place, tick) < ceiling
}
