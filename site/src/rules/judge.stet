// The judge lines up made rings with ordered rings, much as a diff lines up two files.
import ./inner_rings { has_bold_rings, keeps_inner_rings, right_from_seed }
import ./lineups {
  best_total, is_lineup, keeps_outer_rings, made_in, matching_a_right_outer_ring_loses_nothing,
  ordered_in, total,
}
import ./marks { Line, Pair, full_mark, mark }
import ./rings { Ring, ice_in }
import ./ties { keeps_deserved_places }

spec fn is_best(lines: [Line], made: [Ring], ordered: [Ring]) -> Bool {
  is_lineup(lines, made, ordered) and total(lines) == best_total(made, ordered)
}

spec fn is_best_from_seed(lines: [Line], made: [Ring], ordered: [Ring]) -> Bool {
  is_best(lines, made, ordered) and keeps_inner_rings(lines, made, ordered)
}

// Entry j of a row is the best lineup of `made` against the first j ordered rings.
spec fn is_best_row(row: [List<Line>], made: [Ring], ordered: [Ring]) -> Bool {
  row.size <= ordered.size + 1
    and every j in 0..row.size { is_best_from_seed(row[j], made, ordered[..j]) }
}

pub fn line_up(made: [Ring], ordered: [Ring]) -> List<Line> {
  claim is_lineup(result, made, ordered)
  claim total(result) == best_total(made, ordered)
  claim if ice_in(made) == ice_in(ordered) { keeps_outer_rings(result, made, ordered) }
  claim if ice_in(made) == ice_in(ordered) { keeps_deserved_places(result, made, ordered) }
  claim if has_bold_rings(ordered, made) { keeps_inner_rings(result, made, ordered) }

  // Only a full-grown stone has its rim where the order's is.
  if radius(made) == radius(ordered) { from_rim(made, ordered) } else { from_seed(made, ordered) }
}

fn radius(rings: [Ring]) -> i128 {
  claim result == ice_in(rings)

  rings.sum(ring => i128(ring.thickness))
}

// Outer rings that are right keep their own places, even where another lineup would score as much.
fn from_rim(made: [Ring], ordered: [Ring]) -> List<Line> {
  claim is_best(result, made, ordered)
  claim keeps_outer_rings(result, made, ordered)
  claim keeps_deserved_places(result, made, ordered)
  claim if has_bold_rings(ordered, made) { keeps_inner_rings(result, made, ordered) }

  if made.last() is some(ring)
      and ordered.last() is some(wanted)
      and earns_full_mark(ring, wanted) {
    proof matching_a_right_outer_ring_loses_nothing(made, ordered)
    inner = from_rim(made[..made.size - 1], ordered[..ordered.size - 1])
    pair = Pair { made: ring, ordered: wanted }
    proof inner_rings.the_rim_takes_no_inner_ring(made, ordered)
    proof inner_rings.a_match_keeps_them(inner, pair, made, ordered)
    return followed_by(inner, :matched(pair))
  }

  by_place(made, ordered)
}

// So do any others that grew in their places, as far in as the first mistake.
fn by_place(made: [Ring], ordered: [Ring]) -> List<Line> {
  claim is_best_from_seed(result, made, ordered)
  claim keeps_deserved_places(result, made, ordered)

  best = from_seed(made, ordered)
  if not has_mistake(made, ordered) { return best }
  (inner_made, ring) = (made[..made.size - 1], made[made.size - 1])
  (inner_ordered, wanted) = (ordered[..ordered.size - 1], ordered[ordered.size - 1])
  overlaps = radius(inner_made) < radius(ordered) and radius(inner_ordered) < radius(made)
  if ring.ice != wanted.ice or not overlaps { return best }
  inner = by_place(inner_made, inner_ordered)
  pair = Pair { made: ring, ordered: wanted }
  proof inner_rings.a_match_keeps_them(inner, pair, made, ordered)
  better(followed_by(inner, :matched(pair)), best)
}

// Rings that only one of the two has don't count.
fn has_mistake(made: [Ring], ordered: [Ring]) -> Bool {
  claim result == (right_from_seed(made, ordered) < min(made.size, ordered.size))

  for i in 0..min(made.size, ordered.size) {
    if not earns_full_mark(made[i], ordered[i]) { return true }
  }

  false
}

fn earns_full_mark(ring: Ring, wanted: Ring) -> Bool {
  ring.ice == wanted.ice and mark(ring.thickness, wanted.thickness) == full_mark
}

// On a tie, this matches rings as near to the seed as they can be.
fn from_seed(made: [Ring], ordered: [Ring]) -> List<Line> {
  claim is_best_from_seed(result, made, ordered)

  var row = first_row(ordered)
  for i in 0..made.size {
    // Each row takes in one more made ring.
    invariant row.size == ordered.size + 1 and is_best_row(row, made[..i], ordered)

    row = next_row(row, made[..i + 1], ordered)
  }

  row[ordered.size]
}

// Before any ring is made, every ordered one is missing.
fn first_row(ordered: [Ring]) -> List<List<Line>> {
  claim result.size == ordered.size + 1 and is_best_row(result, [], ordered)

  var row: List<List<Line>> = [[]]
  proof inner_rings.nothing_to_keep([], [], [])
  for j, wanted in ordered {
    invariant row.size == j + 1 and is_best_row(row, [], ordered)

    proof inner_rings.a_missing_ring_keeps_them(row[j], [], ordered[..j + 1])
    row.push(followed_by(row[j], :missing(wanted)))
  }

  row
}

// `above` is the row for all of `made` but its last ring.
fn next_row(above: [List<Line>], made: [Ring], ordered: [Ring]) -> List<List<Line>> {
  proved require made.size > 0 and above.size == ordered.size + 1
  proved require is_best_row(above, made[..made.size - 1], ordered)
  claim result.size == ordered.size + 1 and is_best_row(result, made, ordered)

  proof inner_rings.an_extra_keeps_them(above[0], made, [])
  var row: List<List<Line>> = [followed_by(above[0], :extra(made[made.size - 1]))]
  for j in 0..ordered.size {
    invariant row.size == j + 1 and is_best_row(row, made, ordered)

    row.push(best_lineup(made, ordered[..j + 1], above[j + 1], row[j], above[j]))
  }

  row
}

// This is given the best lineups without the outer made ring, without the outer ordered ring, and
// without either.
fn best_lineup(
  made: [Ring],
  ordered: [Ring],
  less_made: List<Line>,
  less_ordered: List<Line>,
  less_both: List<Line>,
) -> List<Line> {
  proved require made.size > 0 and ordered.size > 0
  proved require is_best_from_seed(less_made, made[..made.size - 1], ordered)
  proved require is_best_from_seed(less_ordered, made, ordered[..ordered.size - 1])
  proved require is_best_from_seed(less_both, made[..made.size - 1], ordered[..ordered.size - 1])
  claim is_best_from_seed(result, made, ordered)

  proof inner_rings.a_harmful_line_never_wins(made, ordered)
  proof inner_rings.an_extra_keeps_them(less_made, made, ordered)
  proof inner_rings.a_missing_ring_keeps_them(less_ordered, made, ordered)
  (ring, wanted) = (made[made.size - 1], ordered[ordered.size - 1])
  unmatched =
    better(followed_by(less_made, :extra(ring)), followed_by(less_ordered, :missing(wanted)))
  if ring.ice != wanted.ice { return unmatched }
  pair = Pair { made: ring, ordered: wanted }
  proof inner_rings.a_match_keeps_them(less_both, pair, made, ordered)
  better(unmatched, followed_by(less_both, :matched(pair)))
}

fn followed_by(take lines: List<Line>, line: Line) -> List<Line> {
  claim result == old lines + [line]
  claim total(result) == total(old lines) + line.points()
  claim made_in(result) == made_in(old lines) + made_in([line])
  claim ordered_in(result) == ordered_in(old lines) + ordered_in([line])

  lines.push(line)
  lines
}

// A tie goes to the first.
fn better(take first: List<Line>, take second: List<Line>) -> List<Line> {
  claim result == if total(second) > total(first) { second } else { first }

  if second.sum(line => line.points()) > first.sum(line => line.points()) { second } else { first }
}
