// The judge lines up made rings with ordered rings, much as a diff lines up two files.
import ./inner_rings { has_bold_rings, keeps_inner_rings, right_from_seed }
import ./lineups {
  best_total, best_unjoined, gains_by_joining, is_lineup, joins_only_for_gain, keeps_outer_rings,
  made_in, matching_a_right_outer_ring_loses_nothing, ordered_in, starts_best_run, total,
}
import ./marks { Line, Pair, extra_ring_fine, full_mark, mark }
import ./rings { Ring, ice_in }
import ./ties {
  deserves_it_most, deserves_its_place, has_better_claim, is_place_deserved, keeps_deserved_places,
}
import ./totals { Totals, best_totals, covers, totals_by_run }

spec fn is_best(lines: [Line], made: [Ring], ordered: [Ring]) -> Bool {
  is_lineup(lines, made, ordered)
    and total(lines) == best_total(made, ordered)
    and joins_only_for_gain(lines)
}

spec fn is_best_from_seed(lines: [Line], made: [Ring], ordered: [Ring]) -> Bool {
  is_best(lines, made, ordered) and keeps_inner_rings(lines, made, ordered)
}

pub fn line_up(made: [Ring], ordered: [Ring]) -> List<Line> {
  claim is_lineup(result, made, ordered)
  claim total(result) == best_total(made, ordered)
  claim joins_only_for_gain(result)
  claim if ice_in(made) == ice_in(ordered) { keeps_outer_rings(result, made, ordered) }
  claim if ice_in(made) == ice_in(ordered) { keeps_deserved_places(result, made, ordered) }
  claim if has_bold_rings(ordered, made) { keeps_inner_rings(result, made, ordered) }

  best = best_totals(made, ordered)

  // Only a full-grown stone has its rim where the order's is.
  if radius(made) == radius(ordered) {
    from_rim(made, ordered, best)
  } else {
    from_seed(made, ordered, best)
  }
}

fn radius(rings: [Ring]) -> i128 {
  claim result == ice_in(rings)

  rings.sum(ring => i128(ring.thickness))
}

// Outer rings that are right keep their own places, even where another lineup would score as much.
fn from_rim(made: [Ring], ordered: [Ring], best: Totals) -> List<Line> {
  proved require covers(best, made, ordered)
  claim is_best(result, made, ordered)
  claim keeps_outer_rings(result, made, ordered)
  claim keeps_deserved_places(result, made, ordered)
  claim if has_bold_rings(ordered, made) { keeps_inner_rings(result, made, ordered) }

  if made.last() is some(ring)
      and ordered.last() is some(wanted)
      and earns_full_mark(ring, wanted) {
    proof matching_a_right_outer_ring_loses_nothing(made, ordered)
    proof totals.covers_inner_parts(best, made, ordered, made.size - 1, ordered.size - 1)
    inner = from_rim(made[..made.size - 1], ordered[..ordered.size - 1], best)
    pair = Pair([ring], wanted)
    proof inner_rings.the_rim_takes_no_inner_ring(made, ordered)
    proof inner_rings.a_match_keeps_them(inner, pair, made, ordered)
    return followed_by(inner, :matched(pair))
  }

  by_place(made, ordered, best)
}

// So do any others that grew in their places, as far in as the first mistake.
fn by_place(made: [Ring], ordered: [Ring], best: Totals) -> List<Line> {
  proved require covers(best, made, ordered)
  claim is_best_from_seed(result, made, ordered)
  claim keeps_deserved_places(result, made, ordered)

  start = start_in_place(made, ordered, best) else return from_seed(made, ordered, best)
  inner = by_place(made[..start], ordered[..ordered.size - 1], best)
  ended_by_run(inner, made, ordered, start)
}

// Where the run begins that grew in the outer ordered ring's place, and can keep it at no cost.
fn start_in_place(made: [Ring], ordered: [Ring], best: Totals) -> Int? {
  proved require covers(best, made, ordered)
  claim if result is some(start) {
    deserves_it_most(made, ordered, start)
  } else {
    not is_place_deserved(made, ordered)
  }

  if not has_mistake(made, ordered) { return none }
  proof totals.covers_inner_parts(best, made, ordered, made.size, ordered.size)
  (inner_edge, outer_edge) = (radius(ordered[..ordered.size - 1]), radius(ordered))
  var found: Int? = none
  for start, matched in reverse totals_by_run(best, made, ordered) {
    invariant if found is some(at) { start <= at and deserves_its_place(made, ordered, at) }
    invariant every other in start..made.size {
      if deserves_its_place(made, ordered, other) {
        found is some(at) and has_better_claim(made, ordered, at, other)
      }
    }

    if matched != best[made.size][ordered.size].points { continue }
    overlaps = radius(made[..start]) < outer_edge and inner_edge < radius(made)
    if not overlaps or not Pair(made[start..], ordered[ordered.size - 1]).is_worth_joining() {
      continue
    }

    // Of two runs that tie, the longer is better only if its first piece grew in that place too.
    if found is none or radius(made[..start + 1]) > inner_edge { found = start }
  }

  found
}

// Rings that only one of the two has don't count.
fn has_mistake(made: [Ring], ordered: [Ring]) -> Bool {
  claim result == (right_from_seed(made, ordered) < min(made.size, ordered.size))

  for i in 0..min(made.size, ordered.size) {
    if not earns_full_mark(made[i], ordered[i]) { return true }
  }

  false
}

fn earns_full_mark(ring: Ring, wanted: Ring) -> Bool {
  ring.ice == wanted.ice and mark(ring.thickness, wanted.thickness) == full_mark
}

// On a tie, this joins nothing if it can, and matches rings as near to the seed as they can be.
fn from_seed(made: [Ring], ordered: [Ring], best: Totals) -> List<Line> {
  proved require covers(best, made, ordered)
  claim is_best_from_seed(result, made, ordered)
  claim if best_unjoined(made, ordered) == best_total(made, ordered) {
    every line in result {
      if line is :matched(pair) { pair.run.size == 1 }
    }
  }

  (i, j) = (made.size, ordered.size)
  if i == 0 and j == 0 { return [] }
  proof totals.covers_inner_parts(best, made, ordered, i, j)
  proof if i > 0 and j > 0 { inner_rings.a_harmful_line_never_wins(made, ordered) }
  proof if i > 0 and j > 0 { lineups.an_unjoined_best_is_best_within(made, ordered) }
  proof if i > 0 { totals.covers_inner_parts(best, made, ordered, i - 1, j) }
  if i > 0 and best[i][j].follows(best[i - 1][j], -extra_ring_fine) {
    inner = from_seed(made[..i - 1], ordered, best)
    proof inner_rings.an_extra_keeps_them(inner, made, ordered)
    return followed_by(inner, :extra(made[i - 1]))
  }

  proof totals.covers_inner_parts(best, made, ordered, i, j - 1)
  if best[i][j].follows(best[i][j - 1], 0) {
    inner = from_seed(made, ordered[..j - 1], best)
    proof inner_rings.a_missing_ring_keeps_them(inner, made, ordered)
    return followed_by(inner, :missing(ordered[j - 1]))
  }

  start = shortest_best_run(made, ordered, best)
  ended_by_run(from_seed(made[..start], ordered[..j - 1], best), made, ordered, start)
}

// Returns where that run begins. It's for when the lineup has to end with a match.
fn shortest_best_run(made: [Ring], ordered: [Ring], best: Totals) -> Int {
  proved require made.size > 0 and ordered.size > 0 and covers(best, made, ordered)
  proved require lineups.best_unmatched(made, ordered) != best_total(made, ordered)
    or starts_best_run(made, ordered, made.size - 1)
  claim starts_best_run(made, ordered, result)
  claim every shorter in result + 1..made.size { not starts_best_run(made, ordered, shorter) }
  claim gains_by_joining(made[result..], ordered[ordered.size - 1])

  proof lineups.some_last_line_is_best(made, ordered)
  proof lineups.no_plain_line_beats_the_best(made, ordered)
  most = best[made.size][ordered.size].points
  found = totals_by_run(best, made, ordered).find_last_where(matched => matched == most)

  // So the panic below is never reached.
  prove found is not none
  start = found else panic("no run reaches the best total")
  proof lineups.the_shortest_best_run_gains_by_joining(made, ordered, start)
  start
}

fn ended_by_run(take inner: List<Line>, made: [Ring], ordered: [Ring], start: Int) -> List<Line> {
  proved require starts_best_run(made, ordered, start)
  proved require gains_by_joining(made[start..], ordered[ordered.size - 1])
  proved require is_best_from_seed(inner, made[..start], ordered[..ordered.size - 1])
  proved require made.size == ordered.size or has_mistake(made, ordered)
  claim is_best_from_seed(result, made, ordered)
  claim result.size > 0 and result[..result.size - 1] == old inner
  claim result.last() is some(:matched(last))
    and last.run == made[start..]
    and last.ordered == ordered[ordered.size - 1]

  pair = Pair(made[start..], ordered[ordered.size - 1])
  proof inner_rings.a_best_run_takes_no_inner_ring(made, ordered, start)
  proof inner_rings.a_match_keeps_them(inner, pair, made, ordered)
  followed_by(inner, :matched(pair))
}

fn followed_by(take lines: List<Line>, line: Line) -> List<Line> {
  claim result == old lines + [line]
  claim total(result) == total(old lines) + line.points()
  claim made_in(result) == made_in(old lines) + made_in([line])
  claim ordered_in(result) == ordered_in(old lines) + ordered_in([line])

  lines.push(line)
  lines
}
