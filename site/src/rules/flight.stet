// One stone's time in the storm. It moves in fixed ticks and whole numbers, so the same presses
// make the same stone on any screen.
import ./order { Order }
import ./repair { spoiled_rings }
import ./rings { Ice, Thickness, ice_in }
import ./stone { Stone, is_core_of }
import ./weather { Air, Weather, ceiling, ice_from, meter }

// The updraft takes this many ticks to build up, and as many to die away.
pub const full_updraft = 20

// These are accelerations, in millimeters a tick for each tick.
const gravity = 140
const lift_on_a_seed = 190

// Each tick, the air takes away one part in this many of the stone's speed.
const drag = 110

// This is in microns a tick.
const melt_rate = 9

const start_from_frost_line = 1100 * meter

pub type Flight {
  pub readonly weather: Weather,
  // The storm is brewed to carry a stone just as thick as the order, and no thicker.
  pub readonly limit: Thickness,
  pub readonly stone: Stone,
  pub readonly altitude: Int,
  pub readonly speed: Int = 0,
  pub readonly updraft: Int = 0,
  pub readonly tick: Int = 0,
}
  claim 0 <= @altitude <= ceiling
  claim 0 <= @updraft <= full_updraft
  claim ice_in(@stone.rings) <= @limit
  claim every method { @limit == old @limit and @weather == old @weather }

// The seed starts in the air that makes the order's first ring.
pub fn Flight.new(order: Order) -> Flight {
  claim result.limit == ice_in(order.rings) and result.weather == order.weather
  claim result.stone.rings.is_empty()

  side = if order.rings[0].ice == :cloudy { 1 } else { -1 }
  altitude = order.weather.frost * meter + side * start_from_frost_line
  Flight { weather: order.weather, limit: order.thickness(), stone: Stone(), altitude }
}

pub fn Flight.spoiled(order: Order) -> Flight {
  claim result.limit == ice_in(order.rings) and result.weather == order.weather
  claim result.stone.rings == spoiled_rings(order) and not result.is_too_heavy()
  claim result.air() == :wet

  stone = Stone.with_rings(spoiled_rings(order))
  if stone.thickness() >= order.thickness() { panic("the order is too small to have a crust") }
  altitude = order.weather.frost_line(stone.thickness(), 0) - start_from_frost_line
  Flight { weather: order.weather, limit: order.thickness(), stone, altitude }
}

pub fn Flight.air(self) -> Air {
  claim (result == :cold) == (@altitude >= @weather.frost_line(@stone.thickness(), @tick))
  claim (result == :warm) == (@altitude < @weather.thaw_line(@stone.thickness(), @tick))

  @weather.air_at(@altitude, @stone.thickness(), @tick)
}

pub fn Flight.is_too_heavy(self) -> Bool {
  claim result == (ice_in(@stone.rings) == @limit)

  spare_lift(@stone.thickness(), @limit) == 0
}

pub fn Flight.has_melted_away(self) -> Bool { @stone.rings.is_empty() and @air() == :warm }

// What a full updraft has left once it has borne the stone's weight, which grows as a cube.
fn spare_lift(thickness: Int, limit: Thickness) -> Int {
  require 0 <= thickness <= limit
  claim result >= 0 and (result == 0) == (thickness == limit)

  percent = thickness * 100 / limit
  (lift_on_a_seed * (1_000_000 - percent * percent * percent)).ceil_div(1_000_000)
}

fn acceleration(updraft: Int, lift: Int, gust: Int) -> Int {
  require 0 <= updraft <= full_updraft and lift >= 0 and -100 < gust < 100

  // No gust is strong enough to turn the button's meaning around.
  claim if updraft == full_updraft { (result > 0) == (lift > 0) }
  claim if updraft == 0 { result < 0 }

  climb = (lift * (100 + gust)).ceil_div(100)
  sink = gravity * (100 - gust) / 100
  (updraft * climb - (full_updraft - updraft) * sink) / full_updraft
}

spec fn has_grown(before: Stone, after: Stone, ice: Ice) -> Bool {
  is_core_of(before.rings, after.rings)
    and ice_in(after.rings) > ice_in(before.rings)
    and after.surface() == ice
}

spec fn has_melted(before: Stone, after: Stone) -> Bool {
  is_core_of(after.rings, before.rings)
    and (ice_in(after.rings) < ice_in(before.rings) or after.rings.is_empty())
}

pub fn Flight.advance(edit self, is_held: Bool) {
  spec was_aloft = ice_in(old @stone.rings) < old @limit
  claim if was_aloft and old @air() == :cold { has_grown(old @stone, @stone, :cloudy) }
  claim if was_aloft and old @air() == :wet { has_grown(old @stone, @stone, :clear) }
  claim if was_aloft and old @air() == :warm { has_melted(old @stone, @stone) }

  // Ice comes and goes at a steady rate, so one touch of warm air never takes a whole stone.
  spec size_before = ice_in(old @stone.rings)
  claim if was_aloft and old @air() == :warm {
    ice_in(@stone.rings) == max(size_before - 9, 0)
  } else {
    ice_in(@stone.rings) == min(size_before + @weather.growth, @limit)
  }

  // Holding feeds the updraft, and letting go starves it.
  claim if was_aloft and is_held { @updraft > old @updraft or @updraft == full_updraft }
  claim if was_aloft and not is_held { @updraft < old @updraft or @updraft == 0 }

  // Unless its momentum is against it, the stone rises in a full updraft and sinks without one.
  claim if ice_in(@stone.rings) < @limit and @updraft == full_updraft and old @speed >= 0 {
    @altitude > old @altitude or @altitude == ceiling
  }

  claim if was_aloft and @updraft == 0 and old @speed <= 0 {
    @altitude < old @altitude or @altitude == 0
  }

  // A finished stone falls too fast to gather or melt, whatever the player does.
  claim if not was_aloft { identical(self, old self) }

  if @is_too_heavy() { return }
  match ice_from(@air()) {
    some(ice) => @stone.grow(ice, min(@weather.growth, @limit - @stone.thickness()))
    none => @stone.melt(melt_rate)
  }

  @updraft = if is_held { min(@updraft + 1, full_updraft) } else { max(@updraft - 1, 0) }
  @move()
  @tick += 1
}

fn Flight.move(edit self) {
  place = @stone.thickness()
  @speed += acceleration(@updraft, spare_lift(place, @limit), @weather.gust(place)) - @speed / drag
  reached = @altitude + @speed
  @altitude = reached.clamp(0, ceiling)
  if @altitude != reached { @speed = 0 }
}
