// What "the best match" means. Nothing here runs: it's what the judge is proved against.
import ./marks { Line, extra_ring_fine, mark }
import ./rings { Ring }

pub spec fn made_in(lines: [Line]) -> [Ring] { lines.filter_map(line => line.made()) }
pub spec fn ordered_in(lines: [Line]) -> [Ring] { lines.filter_map(line => line.ordered()) }

// A lineup has each made ring and each ordered ring just once, and keeps both in their order.
pub spec fn is_lineup(lines: [Line], made: [Ring], ordered: [Ring]) -> Bool {
  made_in(lines) == made and ordered_in(lines) == ordered
}

pub spec fn total(lines: [Line]) -> Int { lines.sum(line => line.points()) }

// Either the outer made ring is extra, or the outer ordered ring is missing, or the two match.
pub spec fn best_total(made: [Ring], ordered: [Ring]) -> Int {
  if made.is_empty() or ordered.is_empty() { return -extra_ring_fine * made.size }
  (inner_made, outer_made) = (made[..made.size - 1], made[made.size - 1])
  (inner_ordered, outer_ordered) = (ordered[..ordered.size - 1], ordered[ordered.size - 1])
  unmatched =
    max(best_total(inner_made, ordered) - extra_ring_fine, best_total(made, inner_ordered))
  if outer_made.ice != outer_ordered.ice { return unmatched }
  points = mark(outer_made.thickness, outer_ordered.thickness)
  max(unmatched, best_total(inner_made, inner_ordered) + points)
}

// A made ring is right if it would get a full mark for that ordered ring.
pub spec fn is_right(made: Ring, ordered: Ring) -> Bool {
  made.ice == ordered.ice and mark(made.thickness, ordered.thickness) == 100
}

// This is how the player sees a ring that's right: beside its own ordered ring, and marked 100.
pub spec fn is_shown_right(line: Line, made: Ring, ordered: Ring) -> Bool {
  line.made() == made and line.ordered() == ordered and line.points() == 100
}

// From the rim inward, each ring is shown right for as long as the rings are right.
pub spec fn keeps_outer_rings(lines: [Line], made: [Ring], ordered: [Ring]) -> Bool {
  if made.is_empty() or ordered.is_empty() { return true }
  (outer_made, outer_ordered) = (made[made.size - 1], ordered[ordered.size - 1])
  if not is_right(outer_made, outer_ordered) { return true }
  lines.size > 0
    and is_shown_right(lines[lines.size - 1], outer_made, outer_ordered)
    and keeps_outer_rings(
      lines[..lines.size - 1],
      made[..made.size - 1],
      ordered[..ordered.size - 1],
    )
}

pub proof fn matching_a_right_outer_ring_loses_nothing(made: [Ring], ordered: [Ring]) {
  require made.size > 0 and ordered.size > 0
  require is_right(made[made.size - 1], ordered[ordered.size - 1])
  claim best_total(made, ordered)
    == best_total(made[..made.size - 1], ordered[..ordered.size - 1]) + 100

  an_ordered_ring_adds_at_most_120(made[..made.size - 1], ordered)
  a_made_ring_adds_at_most_100(made, ordered[..ordered.size - 1])
}

// That's its own mark, and the fine that its match is spared.
proof fn an_ordered_ring_adds_at_most_120(made: [Ring], ordered: [Ring]) {
  require ordered.size > 0
  claim best_total(made, ordered) <= best_total(made, ordered[..ordered.size - 1]) + 120

  if made.size > 0 {
    an_ordered_ring_adds_at_most_120(made[..made.size - 1], ordered)
  }
}

proof fn a_made_ring_adds_at_most_100(made: [Ring], ordered: [Ring]) {
  require made.size > 0
  claim best_total(made, ordered) <= best_total(made[..made.size - 1], ordered) + 100

  if ordered.size > 0 {
    a_made_ring_adds_at_most_100(made, ordered[..ordered.size - 1])
  }
}
