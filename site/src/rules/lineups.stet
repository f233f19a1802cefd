// What "the best match" means. Nothing here runs: it's what the judge is proved against.
// Like every proof, it gives the fines as figures, 20 for an extra ring and 40 for a flaw, so that
// a slip in marks.stet's constants can't change the judge and its promises together.
import ./marks { Line, mark }
import ./rings { Ring }
import ./runs { ice_in_pieces, is_run }

pub spec fn grown_in(line: Line) -> [Ring] {
  match line {
    :matched(pair) => pair.run
    :extra(ring) => [ring]
    :missing(_) => []
  }
}

pub spec fn made_in(lines: [Line]) -> [Ring] { lines.flat_map(line => grown_in(line)) }
pub spec fn ordered_in(lines: [Line]) -> [Ring] { lines.filter_map(line => line.ordered()) }

// A lineup has each made ring and each ordered ring just once, and keeps both in their order.
pub spec fn is_lineup(lines: [Line], made: [Ring], ordered: [Ring]) -> Bool {
  made_in(lines) == made and ordered_in(lines) == ordered
}

pub spec fn total(lines: [Line]) -> Int { lines.sum(line => line.points()) }

// Either the outer made ring is extra, or the outer ordered ring is missing, or it's matched with a
// run that ends at the rim.
pub spec fn best_total(made: [Ring], ordered: [Ring]) -> Int {
  decreases (made.size + ordered.size, made.size + 2)

  if made.is_empty() or ordered.is_empty() { return -20 * made.size }
  best_trying(made, ordered, made.size)
}

// This tries just the runs that begin in the first `count` rings.
spec fn best_trying(made: [Ring], ordered: [Ring], count: Int) -> Int {
  opaque

  require made.size > 0 and ordered.size > 0 and 0 <= count <= made.size
  decreases (made.size + ordered.size, count + 1)

  if count == 0 {
    return max(
      best_total(made[..made.size - 1], ordered) - 20,
      best_total(made, ordered[..ordered.size - 1]),
    )
  }

  others = best_trying(made, ordered, count - 1)
  if starts_run(made, ordered, count - 1) {
    max(others, total_with_run(made, ordered, count - 1))
  } else {
    others
  }
}

// Whether the rings from `start` to the rim could be matched with the outer ordered ring.
pub spec fn starts_run(made: [Ring], ordered: [Ring], start: Int) -> Bool {
  0 <= start < made.size
    and ordered.size > 0
    and is_run(made[start..], ordered[ordered.size - 1].ice)
}

// The most points if they are.
pub spec fn total_with_run(made: [Ring], ordered: [Ring], start: Int) -> Int {
  require 0 <= start < made.size and ordered.size > 0
  decreases (made.size + ordered.size, 0)

  best_total(made[..start], ordered[..ordered.size - 1])
    + joined_mark(made[start..], ordered[ordered.size - 1])
    - 40 * ((made.size - start) / 2)
}

pub spec fn starts_best_run(made: [Ring], ordered: [Ring], start: Int) -> Bool {
  starts_run(made, ordered, start)
    and total_with_run(made, ordered, start) == best_total(made, ordered)
}

// No Pair can hold a run that has no pieces, or whose sum is too large for a Thickness.
pub spec fn joined_mark(run: [Ring], wanted: Ring) -> Int {
  opaque

  claim 0 <= result <= 100

  thickness = ice_in_pieces(run, wanted.ice)
  if 0 < thickness <= Int.max_value() { mark(thickness, wanted.thickness) } else { 0 }
}

// Pieces are joined only where together they earn a higher mark than any one of them would alone.
pub spec fn gains_by_joining(run: [Ring], wanted: Ring) -> Bool {
  run.size == 1 or every ring in run {
    if ring.ice == wanted.ice {
      mark(ring.thickness, wanted.thickness) < joined_mark(run, wanted)
    }
  }
}

pub spec fn joins_only_for_gain(lines: [Line]) -> Bool {
  every line in lines {
    if line is :matched(pair) { gains_by_joining(pair.run, pair.ordered) }
  }
}

// The best total if no pieces could be joined.
pub spec fn best_unjoined(made: [Ring], ordered: [Ring]) -> Int {
  if made.is_empty() or ordered.is_empty() { return -20 * made.size }
  (inner_made, outer_made) = (made[..made.size - 1], made[made.size - 1])
  (inner_ordered, outer_ordered) = (ordered[..ordered.size - 1], ordered[ordered.size - 1])
  unmatched = max(best_unjoined(inner_made, ordered) - 20, best_unjoined(made, inner_ordered))
  if outer_made.ice != outer_ordered.ice { return unmatched }
  points = mark(outer_made.thickness, outer_ordered.thickness)
  max(unmatched, best_unjoined(inner_made, inner_ordered) + points)
}

pub spec fn best_unmatched(made: [Ring], ordered: [Ring]) -> Int {
  require made.size > 0 and ordered.size > 0

  max(
    best_total(made[..made.size - 1], ordered) - 20,
    best_total(made, ordered[..ordered.size - 1]),
  )
}

pub proof fn some_last_line_is_best(made: [Ring], ordered: [Ring]) {
  require made.size > 0 and ordered.size > 0
  claim best_total(made, ordered) == best_unmatched(made, ordered)
    or any start in 0..made.size { starts_best_run(made, ordered, start) }

  trying_finds_the_best(made, ordered, made.size)
}

pub proof fn no_run_beats_the_best(made: [Ring], ordered: [Ring], start: Int) {
  require starts_run(made, ordered, start)
  claim total_with_run(made, ordered, start) <= best_total(made, ordered)
}

// A last line that's an extra ring, a missing ring or a match of one ring can always be added.
pub proof fn no_plain_line_beats_the_best(made: [Ring], ordered: [Ring]) {
  spec best = best_total(made, ordered)
  claim if made.size > 0 { best_total(made[..made.size - 1], ordered) - 20 <= best }
  claim if ordered.size > 0 { best_total(made, ordered[..ordered.size - 1]) <= best }
  claim if made.last() is some(ring) and ordered.last() is some(wanted) and ring.ice == wanted.ice {
    best_total(made[..made.size - 1], ordered[..ordered.size - 1])
        + mark(ring.thickness, wanted.thickness)
      <= best
  }

  if made.size > 0 and ordered.size > 0 { trying_finds_the_best(made, ordered, made.size) }
}

proof fn trying_finds_the_best(made: [Ring], ordered: [Ring], count: Int) {
  require made.size > 0 and ordered.size > 0 and 0 <= count <= made.size

  spec best = best_trying(made, ordered, count)
  claim best >= best_unmatched(made, ordered)
  claim every start in 0..count {
    if starts_run(made, ordered, start) { total_with_run(made, ordered, start) <= best }
  }

  claim best == best_unmatched(made, ordered) or any start in 0..count {
    starts_run(made, ordered, start) and total_with_run(made, ordered, start) == best
  }

  if count > 0 { trying_finds_the_best(made, ordered, count - 1) }
}

// The rings outside the first i made and the first j ordered can always go unmatched.
pub proof fn outer_rings_cost_at_most_their_fines(made: [Ring], ordered: [Ring], i: Int, j: Int) {
  require 0 <= i <= made.size and 0 <= j <= ordered.size
  claim best_total(made, ordered) >= best_total(made[..i], ordered[..j]) - 20 * (made.size - i)

  no_plain_line_beats_the_best(made, ordered)
  if i < made.size {
    outer_rings_cost_at_most_their_fines(made[..made.size - 1], ordered, i, j)
  } else if j < ordered.size {
    outer_rings_cost_at_most_their_fines(made, ordered[..ordered.size - 1], i, j)
  }
}

// A made ring is right if it would get a full mark for that ordered ring.
pub spec fn is_right(made: Ring, ordered: Ring) -> Bool {
  made.ice == ordered.ice and mark(made.thickness, ordered.thickness) == 100
}

// This is how the player sees a ring that's right: beside its own ordered ring, and marked 100.
pub spec fn is_shown_right(line: Line, made: Ring, ordered: Ring) -> Bool {
  grown_in(line) == [made] and line.ordered() == ordered and line.points() == 100
}

// From the rim inward, each ring is shown right for as long as the rings are right.
pub spec fn keeps_outer_rings(lines: [Line], made: [Ring], ordered: [Ring]) -> Bool {
  if made.is_empty() or ordered.is_empty() { return true }
  (outer_made, outer_ordered) = (made[made.size - 1], ordered[ordered.size - 1])
  if not is_right(outer_made, outer_ordered) { return true }
  lines.size > 0
    and is_shown_right(lines[lines.size - 1], outer_made, outer_ordered)
    and keeps_outer_rings(
      lines[..lines.size - 1],
      made[..made.size - 1],
      ordered[..ordered.size - 1],
    )
}

pub proof fn matching_a_right_outer_ring_loses_nothing(made: [Ring], ordered: [Ring]) {
  require made.size > 0 and ordered.size > 0
  require is_right(made[made.size - 1], ordered[ordered.size - 1])
  claim best_total(made, ordered)
    == best_total(made[..made.size - 1], ordered[..ordered.size - 1]) + 100

  (inner_made, inner_ordered) = (made[..made.size - 1], ordered[..ordered.size - 1])
  an_ordered_ring_adds_at_most_120(inner_made, ordered)
  a_made_ring_adds_at_most_100(made, inner_ordered)
  no_run_beats_a_right_ring(made, ordered)
}

// A flaw costs as much as leaving it and a piece as extras.
pub proof fn no_run_beats_a_right_ring(made: [Ring], ordered: [Ring]) {
  require made.size > 0 and ordered.size > 0

  spec if_right = best_total(made[..made.size - 1], ordered[..ordered.size - 1]) + 100
  claim best_total(made, ordered) <= max(best_unmatched(made, ordered), if_right)

  some_last_line_is_best(made, ordered)
  prove every start in 0..made.size {
    if starts_best_run(made, ordered, start) { best_total(made, ordered) <= if_right }
  } by {
    outer_rings_cost_at_most_their_fines(
      made[..made.size - 1],
      ordered[..ordered.size - 1],
      start,
      ordered.size - 1,
    )
  }
}

// That's its own mark, and the fine that its match is spared.
proof fn an_ordered_ring_adds_at_most_120(made: [Ring], ordered: [Ring]) {
  require ordered.size > 0
  claim best_total(made, ordered) <= best_total(made, ordered[..ordered.size - 1]) + 120

  if made.size > 0 {
    no_run_beats_a_right_ring(made, ordered)
    no_plain_line_beats_the_best(made, ordered[..ordered.size - 1])
    an_ordered_ring_adds_at_most_120(made[..made.size - 1], ordered)
  }
}

proof fn a_made_ring_adds_at_most_100(made: [Ring], ordered: [Ring]) {
  require made.size > 0
  claim best_total(made, ordered) <= best_total(made[..made.size - 1], ordered) + 100

  if ordered.size > 0 {
    no_run_beats_a_right_ring(made, ordered)
    no_plain_line_beats_the_best(made[..made.size - 1], ordered)
    a_made_ring_adds_at_most_100(made, ordered[..ordered.size - 1])
  }
}

// If one of its pieces did as well alone, then a shorter run or an extra ring would end a lineup
// that's as good.
pub proof fn the_shortest_best_run_gains_by_joining(made: [Ring], ordered: [Ring], start: Int) {
  require starts_best_run(made, ordered, start)
  require if start < made.size - 1 {
    not starts_best_run(made, ordered, made.size - 1)
      and best_total(made[..made.size - 1], ordered) - 20 != best_total(made, ordered)
  }

  spec wanted = ordered[ordered.size - 1]
  claim gains_by_joining(made[start..], wanted)

  if start < made.size - 1 {
    prove every i in start..made.size {
      if made[i].ice == wanted.ice {
        mark(made[i].thickness, wanted.thickness) < joined_mark(made[start..], wanted)
      }
    } by {
      outer_rings_cost_at_most_their_fines(
        made[..i],
        ordered[..ordered.size - 1],
        start,
        ordered.size - 1,
      )
      no_plain_line_beats_the_best(made, ordered)
      if i < made.size - 1 {
        no_plain_line_beats_the_best(made[..i + 1], ordered)
        outer_rings_cost_at_most_their_fines(made[..made.size - 1], ordered, i + 1, ordered.size)
      }
    }
  }
}

pub proof fn best_is_at_least_unjoined(made: [Ring], ordered: [Ring]) {
  claim best_total(made, ordered) >= best_unjoined(made, ordered)

  if made.size > 0 and ordered.size > 0 {
    (inner_made, inner_ordered) = (made[..made.size - 1], ordered[..ordered.size - 1])
    no_plain_line_beats_the_best(made, ordered)
    best_is_at_least_unjoined(inner_made, ordered)
    best_is_at_least_unjoined(made, inner_ordered)
    best_is_at_least_unjoined(inner_made, inner_ordered)
  }
}

// If a best lineup joins nothing, what comes before its last line is a best lineup too.
pub proof fn an_unjoined_best_is_best_within(made: [Ring], ordered: [Ring]) {
  require made.size > 0 and ordered.size > 0

  spec inner_made = made[..made.size - 1]
  spec inner_ordered = ordered[..ordered.size - 1]
  spec best = best_total(made, ordered)
  claim if best_unjoined(inner_made, ordered) - 20 == best {
    best_unjoined(inner_made, ordered) == best_total(inner_made, ordered)
  } else if best_unjoined(made, inner_ordered) == best {
    best_unjoined(made, inner_ordered) == best_total(made, inner_ordered)
  } else if best_unjoined(made, ordered) == best {
    starts_best_run(made, ordered, made.size - 1)
      and best_unjoined(inner_made, inner_ordered) == best_total(inner_made, inner_ordered)
  }

  no_plain_line_beats_the_best(made, ordered)
  best_is_at_least_unjoined(inner_made, ordered)
}
