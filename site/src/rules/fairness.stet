// What a player can count on from the judge, for any stone and any order.
import ./judge { line_up }
import ./lineups {
  best_is_at_least_unjoined, best_total, best_unjoined, is_lineup, is_right, is_shown_right,
  joined_mark, keeps_outer_rings, made_in, no_plain_line_beats_the_best, no_run_beats_the_best,
  ordered_in, some_last_line_is_best, starts_best_run, total,
}
import ./marks { Line, mark, score }
import ./order { Order }
import ./rings { Ring, ice_in }
import ./runs { is_run }

// The rule in SPEC.md

// "The judge lines up made rings with ordered rings by best match…"
pub proof fn no_lineup_beats_the_judges(made: [Ring], ordered: [Ring], other: [Line]) {
  require is_lineup(other, made, ordered)
  claim total(other) <= total(line_up(made, ordered))

  best_is_a_bound(other)
}

// "…so one extra ring never makes all the later ones wrong." Every stone that drops is the order's
// size. Whatever went wrong nearer its seed, each later ring that's right is shown beside its own
// ordered ring, and marked 100.
pub proof fn later_rings_are_shown_right(made: [Ring], ordered: [Ring], later: Size) {
  require ice_in(made) == ice_in(ordered) and later <= made.size and later <= ordered.size
  require are_right(made[made.size - later..], ordered[ordered.size - later..])
  claim ends_by_showing(
    line_up(made, ordered),
    made[made.size - later..],
    ordered[ordered.size - later..],
  )

  kept_outer_rings_are_shown(line_up(made, ordered), made, ordered, later)
}

// What the other promises add

// The later rings needn't be right. Each adds at least the mark that it would get beside its own
// ordered ring, so a lineup that shows it elsewhere never costs the player a point.
pub proof fn later_rings_count_in_full(made: [Ring], ordered: [Ring], later: Size) {
  require later <= made.size and later <= ordered.size

  spec earlier = best_total(made[..made.size - later], ordered[..ordered.size - later])
  claim total(line_up(made, ordered)) >= earlier + outer_marks(made, ordered, later)

  best_gains_each_later_ring(made, ordered, later)
}

// A mistake doesn't reach inward either, to the rings that were right before it.
pub proof fn earlier_rings_are_shown_right(made: [Ring], order: Order, earlier: Size) {
  require ice_in(made) == ice_in(order.rings)
    and earlier <= made.size
    and earlier <= order.rings.size
  require are_right(made[..earlier], order.rings[..earlier])
  claim if line_up(made, order.rings) returns lines {
    starts_by_showing(lines, made[..earlier], order.rings[..earlier])
  }
}

// This puts the earlier and later rings together, for the usual mistake. A slip takes its ice out
// of the ordered ring `at`, and leaves `length` rings in its place: three, if it's in the middle.
pub proof fn a_slip_spoils_only_its_own_ring(made: [Ring], order: Order, at: Size, length: Size) {
  require ice_in(made) == ice_in(order.rings)
  require at < order.rings.size and made.size == order.rings.size - 1 + length
  require are_right(made[..at], order.rings[..at])
  require are_right(made[at + length..], order.rings[at + 1..])
  claim if line_up(made, order.rings) returns lines {
    starts_by_showing(lines, made[..at], order.rings[..at])
      and ends_by_showing(lines, made[at + length..], order.rings[at + 1..])
  }

  // The slip's two sides are settled separately.
  earlier_rings_are_shown_right(made, order, at)
  later_rings_are_shown_right(made, order.rings, order.rings.size - at - 1)
}

// That says nothing of the ring that slipped, and this adds what it earns. If it grew as a run of
// `length` rings, the stone loses at most its flaws' fines and what the pieces' sum is out by.
pub proof fn a_split_ring_counts_in_full(made: [Ring], ordered: [Ring], at: Size, length: Size) {
  require at < ordered.size and made.size == ordered.size - 1 + length
  require is_run(made[at..at + length], ordered[at].ice)
  require are_right(made[..at], ordered[..at]) and are_right(made[at + length..], ordered[at + 1..])

  spec earned = joined_mark(made[at..at + length], ordered[at]) - 40 * (length / 2)
  claim total(line_up(made, ordered)) >= 100 * (ordered.size - 1) + earned

  right_rings_add_100_each(made[..at], ordered[..at], at)
  no_run_beats_the_best(made[..at + length], ordered[..at + 1], at)
  right_rings_add_100_each(made, ordered, ordered.size - at - 1)
}

// Nor need any ring suffer for an extra one. If all the others are right, as they can be beside a
// hairline at the seed or the rim, every ordered ring is matched and marked 100.
pub proof fn an_extra_ring_spoils_no_other(made: [Ring], extra_at: Size, ordered: [Ring]) {
  require extra_at < made.size and are_right(without(made, extra_at), ordered)
  claim every line in line_up(made, ordered) { line is :extra(_) or line.points() == 100 }

  right_rings_add_100_each(made[..extra_at], ordered[..extra_at], extra_at)
  no_plain_line_beats_the_best(made[..extra_at + 1], ordered[..extra_at])
  right_rings_add_100_each(made, ordered, ordered.size - extra_at)
  only_flawless_lineups_reach_the_limit(line_up(made, ordered))
}

// Those three need the other rings to be right. This limits what an extra ring costs in any stone,
// wherever it is and whatever its ice and thickness.
pub proof fn an_extra_ring_costs_at_most_its_fine(made: [Ring], extra_at: Size, ordered: [Ring]) {
  require extra_at < made.size
  claim total(line_up(made, ordered)) >= best_unjoined(without(made, extra_at), ordered) - 20

  // The other rings may be joined too, though not across the gap, where it would be a flaw.
  claim if has_like_neighbors(made, extra_at) {
    total(line_up(made, ordered)) >= best_total(without(made, extra_at), ordered) - 20
  }

  best_is_at_least_unjoined(made, ordered)
  unjoined_survives_an_extra(made, extra_at, ordered)
  if has_like_neighbors(made, extra_at) { best_survives_an_extra(made, extra_at, ordered) }
}

// No stone is worse off than if rings were only matched one to one.
pub proof fn joining_never_costs_a_point(made: [Ring], ordered: [Ring]) {
  claim total(line_up(made, ordered)) >= best_unjoined(made, ordered)
  claim if ordered.size > 0 {
    score(line_up(made, ordered)) >= best_unjoined(made, ordered) / ordered.size
  }

  best_is_at_least_unjoined(made, ordered)
}

// The terms that the promises use

// This is true of every ring in a real stone.
spec fn has_like_neighbors(rings: [Ring], at: Int) -> Bool {
  if 0 < at < rings.size - 1 { rings[at - 1].ice == rings[at + 1].ice } else { true }
}

// What the outer rings earn in their own places. One of the wrong ice can only be an extra.
spec fn outer_marks(made: [Ring], ordered: [Ring], count: Int) -> Int {
  if count <= 0 or made.is_empty() or ordered.is_empty() { return 0 }
  (ring, wanted) = (made[made.size - 1], ordered[ordered.size - 1])
  points = if ring.ice == wanted.ice { mark(ring.thickness, wanted.thickness) } else { -20 }
  points + outer_marks(made[..made.size - 1], ordered[..ordered.size - 1], count - 1)
}

spec fn are_right(made: [Ring], ordered: [Ring]) -> Bool {
  made.size == ordered.size and every i in 0..made.size { is_right(made[i], ordered[i]) }
}

spec fn are_shown_right(lines: [Line], made: [Ring], ordered: [Ring]) -> Bool {
  lines.size == made.size
    and lines.size == ordered.size
    and every i in 0..lines.size { is_shown_right(lines[i], made[i], ordered[i]) }
}

spec fn starts_by_showing(lines: [Line], made: [Ring], ordered: [Ring]) -> Bool {
  made.size <= lines.size and are_shown_right(lines[..made.size], made, ordered)
}

spec fn ends_by_showing(lines: [Line], made: [Ring], ordered: [Ring]) -> Bool {
  made.size <= lines.size and are_shown_right(lines[lines.size - made.size..], made, ordered)
}

spec fn without(rings: [Ring], at: Int) -> [Ring] { rings[..at] + rings[at + 1..] }

// The steps that prove them

proof fn best_is_a_bound(lines: [Line]) {
  claim total(lines) <= best_total(made_in(lines), ordered_in(lines))

  if lines.size > 0 {
    (inner, made, ordered) = (lines[..lines.size - 1], made_in(lines), ordered_in(lines))
    best_is_a_bound(inner)
    no_plain_line_beats_the_best(made, ordered)
    if lines[lines.size - 1] is :matched(pair) {
      prove made == made_in(inner) + pair.run and ordered == ordered_in(inner) + [pair.ordered]
      no_run_beats_the_best(made, ordered, made_in(inner).size)
    }
  }
}

proof fn unjoined_survives_an_extra(made: [Ring], at: Size, ordered: [Ring]) {
  require at < made.size
  claim best_unjoined(made, ordered) >= best_unjoined(without(made, at), ordered) - 20

  if at < made.size - 1 and ordered.size > 0 {
    (inner_made, inner_ordered) = (made[..made.size - 1], ordered[..ordered.size - 1])
    unjoined_survives_an_extra(inner_made, at, ordered)
    unjoined_survives_an_extra(made, at, inner_ordered)
    unjoined_survives_an_extra(inner_made, at, inner_ordered)
  }
}

proof fn best_survives_an_extra(made: [Ring], at: Size, ordered: [Ring]) {
  require at < made.size and has_like_neighbors(made, at)
  decreases made.size + ordered.size

  spec others = without(made, at)
  claim best_total(made, ordered) >= best_total(others, ordered) - 20

  no_plain_line_beats_the_best(made, ordered)
  if at < made.size - 1 and ordered.size > 0 {
    (inner_made, inner_ordered) = (made[..made.size - 1], ordered[..ordered.size - 1])
    some_last_line_is_best(others, ordered)
    best_survives_an_extra(inner_made, at, ordered)
    best_survives_an_extra(made, at, inner_ordered)
    prove every start in 0..others.size {
      if starts_best_run(others, ordered, start) {
        best_total(made, ordered) >= best_total(others, ordered) - 20
      }
    } by {
      // No run crosses the gap, since the rings on both sides of it are of the same ice.
      prove start >= at
      best_survives_an_extra(made[..start + 1], at, inner_ordered)
      no_run_beats_the_best(made, ordered, start + 1)
    }
  }
}

proof fn best_gains_each_later_ring(made: [Ring], ordered: [Ring], later: Size) {
  require later <= made.size and later <= ordered.size

  spec earlier = best_total(made[..made.size - later], ordered[..ordered.size - later])
  claim best_total(made, ordered) >= earlier + outer_marks(made, ordered, later)

  if later > 0 {
    no_plain_line_beats_the_best(made, ordered)
    no_plain_line_beats_the_best(made[..made.size - 1], ordered)
    best_gains_each_later_ring(made[..made.size - 1], ordered[..ordered.size - 1], later - 1)
  }
}

proof fn right_rings_add_100_each(made: [Ring], ordered: [Ring], later: Int) {
  require 0 <= later <= min(made.size, ordered.size)
  require are_right(made[made.size - later..], ordered[ordered.size - later..])

  spec earlier = best_total(made[..made.size - later], ordered[..ordered.size - later])
  claim best_total(made, ordered) == earlier + 100 * later

  if later > 0 {
    lineups.matching_a_right_outer_ring_loses_nothing(made, ordered)
    right_rings_add_100_each(made[..made.size - 1], ordered[..ordered.size - 1], later - 1)
  }
}

// At best, each ordered ring is marked 100, and saves one made ring from its fine.
proof fn only_flawless_lineups_reach_the_limit(lines: [Line]) {
  spec limit = 120 * ordered_in(lines).size - 20 * made_in(lines).size
  claim total(lines) <= limit

  // A flaw takes two rings more than were ordered.
  spec spare = made_in(lines).size - ordered_in(lines).size
  spec is_flawless = every line in lines { line is :extra(_) or line.points() == 100 }
  claim if total(lines) == limit {
    spare >= if is_flawless { 0 } else { 2 }
  }

  if lines.size > 0 {
    only_flawless_lineups_reach_the_limit(lines[..lines.size - 1])
  }
}

proof fn kept_outer_rings_are_shown(lines: [Line], made: [Ring], ordered: [Ring], later: Size) {
  require keeps_outer_rings(lines, made, ordered) and later <= made.size and later <= ordered.size
  require are_right(made[made.size - later..], ordered[ordered.size - later..])
  claim ends_by_showing(lines, made[made.size - later..], ordered[ordered.size - later..])

  if later > 0 {
    kept_outer_rings_are_shown(
      lines[..lines.size - 1],
      made[..made.size - 1],
      ordered[..ordered.size - 1],
      later - 1,
    )
  }
}
