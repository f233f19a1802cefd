// One try at an order, from the waiting seed to its ending. This turns real time into ticks.
import ./flight { Flight }
import ./judge { line_up }
import ./marks { Line }
import ./order { Order }
import ./repair { sound_thickness, spoiled_rings }
import ./rings { ice_in }
import ./weather { ticks_per_second }

// A round can fly in the first four phases. `melted` is like `waiting`, but with a new seed in
// place of a stone that melted away. It ends in one of two ways, and both are final.
// - The stone grows too heavy. It's `dropped` while it falls and is sliced, and is then `judged`.
// - A shift's storm dies under the stone. It's `lost`, and gets no verdict.
pub type Phase = waiting | flying | paused | melted | dropped | judged | lost

// These count from the moment that the stone is too heavy.
pub const seconds_to_landing = 1.4
pub const seconds_to_slice = 2.0
pub const seconds_to_verdict = 3.0

// A lost stone is given this long, so that the player can see what became of it.
const seconds_to_fall_away = 3.0

// The trail has the stone's height above the frost line, once in this many microns of growth. So it
// can ride on a moving swell, and still show which air made each ring.
pub const trail_spacing = 60

pub type Round {
  pub readonly order: Order,
  pub readonly flight: Flight,
  pub readonly phase: Phase = :waiting,
  // A repair is spoiled until it has climbed out of the warm air with none of its crust.
  pub readonly is_spoiled: Bool = false,
  pub readonly trail: List<Int> = [],
  // The trail leaves out this many points, for the ice that a repair arrived with.
  pub readonly trail_start: Int = 0,
  pub readonly seconds_since_drop: F64 = 0.0,
  pub readonly seconds_since_loss: F64 = 0.0,
  // This is empty until the stone drops.
  pub readonly verdict: List<Line> = [],
  ticks_owed: F64 = 0.0,
}
  claim @flight.limit == ice_in(@order.rings) and @flight.weather == @order.weather
  claim if @phase is :waiting | :melted and not @is_spoiled { @flight.stone.rings.is_empty() }
  claim if @phase == :waiting and @is_spoiled { @flight.stone.rings == spoiled_rings(@order) }
  claim not (@phase == :melted and @is_spoiled)
  claim every method { old @is_spoiled or not @is_spoiled }

  // The stone drops just when it's the order's size, and the verdict is on that stone and order.
  claim (@phase is :dropped | :judged) == (ice_in(@flight.stone.rings) == ice_in(@order.rings))
  claim if @phase is :dropped | :judged {
    @verdict == line_up(@flight.stone.rings, @order.rings)
  } else {
    @verdict.is_empty()
  }

  // The fall to the bench is timed by this, so it never begins for a stone that hasn't dropped.
  claim @has_dropped() or @seconds_since_drop == 0.0

  // The order never changes, the stone changes only in flight, and a verdict is final.
  claim every method { identical(@order, old @order) }
  claim every method { old @phase == :flying or identical(@flight, old @flight) }
  claim every method { old @phase != :lost or @phase == :lost }
  claim every method {
    if old @has_dropped() {
      @verdict == old @verdict and (@phase == old @phase or @phase == :judged)
    }
  }

pub fn Round.new(order: Order) -> Round {
  claim result.order == order and result.phase == :waiting and not result.is_spoiled

  Round { order, flight: Flight(order) }
}

pub fn Round.spoiled(order: Order) -> Round {
  claim result.order == order and result.phase == :waiting and result.is_spoiled

  flight = Flight.spoiled(order)
  trail_start = flight.stone.thickness().ceil_div(trail_spacing)
  Round { order, flight, is_spoiled: true, trail_start }
}

// Just one of these three is true at any time.
pub fn Round.can_fly(self) -> Bool { @phase is :waiting | :flying | :paused | :melted }
pub fn Round.has_dropped(self) -> Bool { @phase is :dropped | :judged }
pub fn Round.is_lost(self) -> Bool { @phase == :lost }

// This is to a lost stone what being judged is to one that has dropped: there's no more to watch.
pub fn Round.has_fallen_away(self) -> Bool {
  @is_lost() and @seconds_since_loss >= seconds_to_fall_away
}

pub fn Round.press(edit self) {
  claim if old @phase is not :dropped | :judged | :lost { @phase == :flying }

  if @can_fly() { @phase = :flying }
}

pub fn Round.lose(edit self) {
  if @can_fly() { @phase = :lost }
}

pub fn Round.pause(edit self) {
  claim @phase != :flying and identical(@flight, old @flight)

  if @phase == :flying { @phase = :paused }
}

// Returns how many ticks were flown.
pub fn Round.pass(
  edit self,
  seconds: F64,
  is_held: Bool,
  most_ticks: Int = Int.max_value(),
) -> ignorable Int {
  require most_ticks >= 0
  claim 0 <= result <= most_ticks
  claim if old @phase != :flying { result == 0 }
  claim @phase == :melted or @flight.tick == old @flight.tick + result
  claim (@phase == :lost) == (old @phase == :lost)

  // Time alone never launches a seed or ends a pause, and isn't saved up meanwhile.
  claim if old @phase is :waiting | :paused | :melted { identical(self, old self) }

  // Holding never weakens a stone's updraft, and letting go never feeds it.
  claim if is_held { @flight.updraft >= old @flight.updraft or @phase == :melted }
  claim if not is_held { @flight.updraft <= old @flight.updraft }

  if @is_lost() { @seconds_since_loss += seconds }
  if @has_dropped() { @seconds_since_drop += seconds }
  if @has_dropped() and @seconds_since_drop >= seconds_to_verdict { @phase = :judged }
  if @phase != :flying { return 0 }

  @ticks_owed += seconds * F64(ticks_per_second)
  var flown = 0
  while @ticks_owed >= 0.5 and @phase == :flying and flown < most_ticks {
    @ticks_owed -= 1.0
    @tick(is_held)
    flown += 1
  }

  flown
}

spec fn after_a_tick(flight: Flight, is_held: Bool) -> Flight {
  var next = flight
  next.advance(is_held)
  next
}

fn Round.tick(edit self, is_held: Bool) {
  proved require @phase == :flying

  // A new seed never takes the place of a stone that has any ice left.
  spec next = after_a_tick(old @flight, is_held)
  claim if @phase == :melted { next.stone.rings.is_empty() } else { @flight == next }

  @flight.advance(is_held)

  // Melting takes back the trail along with the ice.
  place = @flight.stone.thickness()
  trail_end = place.ceil_div(trail_spacing)
  @trail_start = min(@trail_start, trail_end)
  length = trail_end - @trail_start
  @trail.truncate(length)
  if @trail.size < length {
    @trail.push(@flight.altitude - @order.weather.frost_line(place, @flight.tick))
  }

  if @is_spoiled and place <= sound_thickness(@order) and @flight.air() != :warm {
    @is_spoiled = false
  }

  if @flight.is_too_heavy() {
    @phase = :dropped
    @verdict = line_up(@flight.stone.rings, @order.rings)
  }

  if @flight.has_melted_away() {
    @flight = Flight(@order)
    @phase = :melted
    @is_spoiled = false
    @ticks_owed = 0.0
  }
}
