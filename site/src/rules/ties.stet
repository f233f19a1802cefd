// Where the rings after a mistake go when lineups tie, whatever their marks. Nothing here runs.
import ./inner_rings { right_from_seed }
import ./lineups { gains_by_joining, starts_best_run }
import ./marks { Line }
import ./rings { Ring, ice_in }

// The outer made ring comes after the rings that were right from the seed. At least part of the run
// from `start` grew where the outer ordered ring belongs, and matching the two costs nothing.
pub spec fn deserves_its_place(made: [Ring], ordered: [Ring], start: Int) -> Bool {
  right_from_seed(made, ordered) < min(made.size, ordered.size)
    and starts_best_run(made, ordered, start)
    and gains_by_joining(made[start..], ordered[ordered.size - 1])
    and ice_in(made[..start]) < ice_in(ordered)
    and ice_in(ordered[..ordered.size - 1]) < ice_in(made)
}

// Of two such runs, the longer has the better claim just if its first piece reaches that place.
pub spec fn has_better_claim(made: [Ring], ordered: [Ring], start: Int, other: Int) -> Bool {
  require 0 <= start < made.size and 0 <= other < made.size and ordered.size > 0

  reaches = ice_in(made[..min(start, other) + 1]) > ice_in(ordered[..ordered.size - 1])
  start == other or reaches == (start < other)
}

pub spec fn is_place_deserved(made: [Ring], ordered: [Ring]) -> Bool {
  any start in 0..made.size { deserves_its_place(made, ordered, start) }
}

pub spec fn deserves_it_most(made: [Ring], ordered: [Ring], start: Int) -> Bool {
  deserves_its_place(made, ordered, start) and every other in 0..made.size {
    if deserves_its_place(made, ordered, other) { has_better_claim(made, ordered, start, other) }
  }
}

// From the rim inward, each run is beside its own ordered ring for as long as they deserve to be.
pub spec fn keeps_deserved_places(lines: [Line], made: [Ring], ordered: [Ring]) -> Bool {
  if ordered.is_empty() or not is_place_deserved(made, ordered) { return true }
  some(:matched(pair)) = lines.last() else return false
  start = made.size - pair.run.size
  deserves_it_most(made, ordered, start)
    and pair.run == made[start..]
    and pair.ordered == ordered[ordered.size - 1]
    and keeps_deserved_places(lines[..lines.size - 1], made[..start], ordered[..ordered.size - 1])
}
