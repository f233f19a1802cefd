// Where the rings after a mistake go when lineups tie, whatever their marks. Nothing here runs.
import ./inner_rings { right_from_seed }
import ./lineups { best_total }
import ./marks { Line, mark }
import ./rings { Ring, ice_in }

// The outer made ring comes after the rings that were right from the seed. At least part of it grew
// where the outer ordered ring belongs, and matching the two costs nothing.
spec fn deserves_its_place(made: [Ring], ordered: [Ring]) -> Bool {
  if right_from_seed(made, ordered) == min(made.size, ordered.size) { return false }
  (inner_made, outer_made) = (made[..made.size - 1], made[made.size - 1])
  (inner_ordered, outer_ordered) = (ordered[..ordered.size - 1], ordered[ordered.size - 1])
  points = mark(outer_made.thickness, outer_ordered.thickness)
  outer_made.ice == outer_ordered.ice
    and ice_in(inner_made) < ice_in(ordered)
    and ice_in(inner_ordered) < ice_in(made)
    and best_total(inner_made, inner_ordered) + points == best_total(made, ordered)
}

// From the rim inward, each ring is beside its own ordered ring for as long as they deserve to be.
pub spec fn keeps_deserved_places(lines: [Line], made: [Ring], ordered: [Ring]) -> Bool {
  if made.is_empty() or ordered.is_empty() or not deserves_its_place(made, ordered) { return true }
  lines.size > 0
    and lines[lines.size - 1].made() == made[made.size - 1]
    and lines[lines.size - 1].ordered() == ordered[ordered.size - 1]
    and keeps_deserved_places(
      lines[..lines.size - 1],
      made[..made.size - 1],
      ordered[..ordered.size - 1],
    )
}
