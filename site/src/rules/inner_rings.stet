// Why the judge's ties keep the rings before a mistake in their places. Nothing here runs.
import ./lineups {
  best_total, best_unjoined, is_right, is_shown_right, no_plain_line_beats_the_best,
  outer_rings_cost_at_most_their_fines, starts_best_run,
}
import ./marks { Line, Pair }
import ./rings { Ring, ice_in }

// How many rings are right before the first mistake.
pub spec fn right_from_seed(made: [Ring], ordered: [Ring]) -> Int {
  claim 0 <= result <= min(made.size, ordered.size)
  claim every i in 0..result { is_right(made[i], ordered[i]) }
  claim result == min(made.size, ordered.size) or not is_right(made[result], ordered[result])

  if made.is_empty() or ordered.is_empty() or not is_right(made[0], ordered[0]) { return 0 }
  1 + right_from_seed(made[1..], ordered[1..])
}

// The lines begin with all of those rings, and none of them has a second line.
pub spec fn keeps_inner_rings(lines: [Line], made: [Ring], ordered: [Ring]) -> Bool {
  opaque

  count = right_from_seed(made, ordered)
  count <= lines.size <= made.size + ordered.size - count
    and every i in 0..count { is_shown_right(lines[i], made[i], ordered[i]) }
}

// A last line does no harm unless it takes one of those rings from its own ordered ring.
pub proof fn an_extra_keeps_them(lines: [Line], made: [Ring], ordered: [Ring]) {
  require made.size > 0 and keeps_inner_rings(lines, made[..made.size - 1], ordered)
  claim if right_from_seed(made, ordered) < made.size {
    keeps_inner_rings(lines + [Line.extra(made[made.size - 1])], made, ordered)
  }
}

pub proof fn a_missing_ring_keeps_them(lines: [Line], made: [Ring], ordered: [Ring]) {
  require ordered.size > 0 and keeps_inner_rings(lines, made, ordered[..ordered.size - 1])
  claim if right_from_seed(made, ordered) < ordered.size {
    keeps_inner_rings(lines + [Line.missing(ordered[ordered.size - 1])], made, ordered)
  }
}

pub proof fn a_match_keeps_them(lines: [Line], pair: Pair, made: [Ring], ordered: [Ring]) {
  require pair.run.size <= made.size and made[made.size - pair.run.size..] == pair.run
  require ordered.last() == pair.ordered

  spec start = made.size - pair.run.size
  claim if keeps_inner_rings(lines, made[..start], ordered[..ordered.size - 1])
      and is_harmless(made, ordered, start) {
    keeps_inner_rings(lines + [Line.matched(pair)], made, ordered)
  }
}

// The run from `start` is a single ring in its own place, or it comes after all of those rings.
spec fn is_harmless(made: [Ring], ordered: [Ring], start: Int) -> Bool {
  (start == made.size - 1 and made.size == ordered.size)
    or right_from_seed(made, ordered) <= min(start, ordered.size - 1)
}

// It would score more to leave a right ring where it is, and match the run's last piece alone.
pub proof fn a_best_run_takes_no_inner_ring(made: [Ring], ordered: [Ring], start: Int) {
  require starts_best_run(made, ordered, start)

  spec count = right_from_seed(made, ordered)
  claim if made.size == ordered.size or count < min(made.size, ordered.size) {
    is_harmless(made, ordered, start)
  }

  (inner_made, inner_ordered) = (made[..made.size - 1], ordered[..ordered.size - 1])
  best_reaches_its_ceiling(made[..start], inner_ordered)
  best_reaches_its_ceiling(made[..count], ordered[..count])
  if count < min(made.size, ordered.size) {
    outer_rings_cost_at_most_their_fines(inner_made, inner_ordered, count, count)
  }
}

// Where a last line would do harm, it scores less than another, or ties with one that's tried
// first.
pub proof fn a_harmful_line_never_wins(made: [Ring], ordered: [Ring]) {
  require made.size > 0 and ordered.size > 0

  spec count = right_from_seed(made, ordered)
  spec is_extra_best = best_total(made[..made.size - 1], ordered) - 20 == best_total(made, ordered)
  spec is_missing_best = best_total(made, ordered[..ordered.size - 1]) == best_total(made, ordered)
  claim if count == min(made.size, ordered.size) {
    is_extra_best == (count < made.size) and is_missing_best == (count < ordered.size)
  }

  // The harmless line needs no joining before it.
  claim if count == ordered.size and count < made.size {
    best_unjoined(made[..made.size - 1], ordered) - 20 == best_total(made, ordered)
  }

  claim if count == made.size and count < ordered.size {
    best_unjoined(made, ordered[..ordered.size - 1]) == best_total(made, ordered)
  }

  best_reaches_its_ceiling(made[..made.size - 1], ordered)
  best_reaches_its_ceiling(made, ordered[..ordered.size - 1])
}

// A right ring may be out by 0.1 mm and half a percent. A bold one is thicker than all of those
// errors together, along with any difference in size, so there's no room to make it twice.
pub spec fn has_bold_rings(ordered: [Ring], made: [Ring]) -> Bool {
  leeway = 100 * (ordered.size + 1) + (ice_in(made) - ice_in(ordered)).abs()
  every ring in ordered { 100 * (ring.thickness - leeway) > ice_in(ordered) }
}

pub proof fn the_rim_takes_no_inner_ring(made: [Ring], ordered: [Ring]) {
  require made.size > 0 and ordered.size > 0
  require is_right(made[made.size - 1], ordered[ordered.size - 1])
  claim if has_bold_rings(ordered, made) {
    has_bold_rings(ordered[..ordered.size - 1], made[..made.size - 1])
      and (made.size == ordered.size
        or right_from_seed(made, ordered) < min(made.size, ordered.size))
  }

  count = right_from_seed(made, ordered)
  right_rings_are_near(made, ordered, count)
  the_outer_ring_is_beyond(made, count)
  the_outer_ring_is_beyond(ordered, count)
}

proof fn right_rings_are_near(made: [Ring], ordered: [Ring], count: Int) {
  require 0 <= count <= right_from_seed(made, ordered)

  spec drift = (ice_in(made[..count]) - ice_in(ordered[..count])).abs()
  claim 200 * (drift - 100 * count) <= ice_in(ordered[..count])

  if count > 0 { right_rings_are_near(made, ordered, count - 1) }
}

proof fn the_outer_ring_is_beyond(rings: [Ring], count: Int) {
  require 0 <= count <= rings.size and rings.size > 0

  spec outer = rings[rings.size - 1].thickness
  claim outer <= ice_in(rings)
  claim count == rings.size or ice_in(rings[..count]) + outer <= ice_in(rings)
}

proof fn best_reaches_its_ceiling(made: [Ring], ordered: [Ring]) {
  spec pairs = min(made.size, ordered.size)
  spec ceiling = 100 * pairs - 20 * (made.size - pairs)
  claim best_total(made, ordered) <= ceiling
  claim if right_from_seed(made, ordered) == pairs {
    best_total(made, ordered) == ceiling and best_unjoined(made, ordered) == ceiling
  }

  lineups.best_is_at_least_unjoined(made, ordered)
  if made.size > 0 and ordered.size > 0 {
    best_reaches_its_ceiling(made[..made.size - 1], ordered)
    best_reaches_its_ceiling(made, ordered[..ordered.size - 1])
    best_reaches_its_ceiling(made[..made.size - 1], ordered[..ordered.size - 1])
    lineups.no_run_beats_a_right_ring(made, ordered)
  }
}
