// The judge lines up made rings with ordered rings, much as a diff lines up two files.
import ./inner_rings { has_bold_rings, keeps_inner_rings, right_from_seed }
import ./lineups {
  best_total, is_lineup, keeps_outer_rings, made_in, matching_a_right_outer_ring_loses_nothing,
  ordered_in, total,
}
import ./marks { Line, Pair, extra_ring_fine, full_mark, mark }
import ./rings { Ring, ice_in }
import ./ties { keeps_deserved_places }
import ./totals { Totals, best_totals, covers, totals_by_run }

spec fn is_best(lines: [Line], made: [Ring], ordered: [Ring]) -> Bool {
  is_lineup(lines, made, ordered) and total(lines) == best_total(made, ordered)
}

spec fn is_best_from_seed(lines: [Line], made: [Ring], ordered: [Ring]) -> Bool {
  is_best(lines, made, ordered) and keeps_inner_rings(lines, made, ordered)
}

pub fn line_up(made: [Ring], ordered: [Ring]) -> List<Line> {
  claim is_lineup(result, made, ordered)
  claim total(result) == best_total(made, ordered)
  claim if ice_in(made) == ice_in(ordered) { keeps_outer_rings(result, made, ordered) }
  claim if ice_in(made) == ice_in(ordered) { keeps_deserved_places(result, made, ordered) }
  claim if has_bold_rings(ordered, made) { keeps_inner_rings(result, made, ordered) }

  best = best_totals(made, ordered)

  // Only a full-grown stone has its rim where the order's is.
  if radius(made) == radius(ordered) {
    from_rim(made, ordered, best)
  } else {
    from_seed(made, ordered, best)
  }
}

fn radius(rings: [Ring]) -> i128 {
  claim result == ice_in(rings)

  rings.sum(ring => i128(ring.thickness))
}

// Outer rings that are right keep their own places, even where another lineup would score as much.
fn from_rim(made: [Ring], ordered: [Ring], best: Totals) -> List<Line> {
  proved require covers(best, made, ordered)
  claim is_best(result, made, ordered)
  claim keeps_outer_rings(result, made, ordered)
  claim keeps_deserved_places(result, made, ordered)
  claim if has_bold_rings(ordered, made) { keeps_inner_rings(result, made, ordered) }

  if made.last() is some(ring)
      and ordered.last() is some(wanted)
      and earns_full_mark(ring, wanted) {
    proof matching_a_right_outer_ring_loses_nothing(made, ordered)
    inner = from_rim(made[..made.size - 1], ordered[..ordered.size - 1], best)
    pair = Pair([ring], wanted)
    proof inner_rings.the_rim_takes_no_inner_ring(made, ordered)
    proof inner_rings.a_match_keeps_them(inner, pair, made, ordered)
    return followed_by(inner, :matched(pair))
  }

  by_place(made, ordered, best)
}

// So do any others that grew in their places, as far in as the first mistake.
fn by_place(made: [Ring], ordered: [Ring], best: Totals) -> List<Line> {
  proved require covers(best, made, ordered)
  claim is_best_from_seed(result, made, ordered)
  claim keeps_deserved_places(result, made, ordered)

  start = start_in_place(made, ordered, best) else return from_seed(made, ordered, best)
  inner = by_place(made[..start], ordered[..ordered.size - 1], best)
  pair = Pair(made[start..], ordered[ordered.size - 1])
  proof inner_rings.a_match_keeps_them(inner, pair, made, ordered)
  followed_by(inner, :matched(pair))
}

// Where the run begins that grew in the outer ordered ring's place, and can keep it at no cost.
fn start_in_place(made: [Ring], ordered: [Ring], best: Totals) -> Int? {
  proved require covers(best, made, ordered)

  if not has_mistake(made, ordered) { return none }
  (inner_edge, outer_edge) = (radius(ordered[..ordered.size - 1]), radius(ordered))
  var found: Int? = none
  for start, matched in reverse totals_by_run(best, made, ordered) {
    if matched != best[made.size][ordered.size] { continue }
    overlaps = radius(made[..start]) < outer_edge and inner_edge < radius(made)
    if not overlaps or not Pair(made[start..], ordered[ordered.size - 1]).is_worth_joining() {
      continue
    }

    // Of two runs that tie, the longer is better only if its first piece grew in that place too.
    if found is none or radius(made[..start + 1]) > inner_edge { found = start }
  }

  found
}

// Rings that only one of the two has don't count.
fn has_mistake(made: [Ring], ordered: [Ring]) -> Bool {
  claim result == (right_from_seed(made, ordered) < min(made.size, ordered.size))

  for i in 0..min(made.size, ordered.size) {
    if not earns_full_mark(made[i], ordered[i]) { return true }
  }

  false
}

fn earns_full_mark(ring: Ring, wanted: Ring) -> Bool {
  ring.ice == wanted.ice and mark(ring.thickness, wanted.thickness) == full_mark
}

// On a tie, this matches rings as near to the seed as they can be.
fn from_seed(made: [Ring], ordered: [Ring], best: Totals) -> List<Line> {
  proved require covers(best, made, ordered)
  claim is_best_from_seed(result, made, ordered)

  (i, j) = (made.size, ordered.size)
  if i == 0 and j == 0 { return [] }
  if i > 0 and best[i - 1][j] - extra_ring_fine == best[i][j] {
    return followed_by(from_seed(made[..i - 1], ordered, best), :extra(made[i - 1]))
  }

  if best[i][j - 1] == best[i][j] {
    return followed_by(from_seed(made, ordered[..j - 1], best), :missing(ordered[j - 1]))
  }

  // The shortest of the best runs is worth joining, or else one of its pieces would do as well.
  start = totals_by_run(best, made, ordered).find_last_where(matched => matched == best[i][j])
    else panic("no line reaches the best total")
  pair = Pair(made[start..], ordered[j - 1])
  followed_by(from_seed(made[..start], ordered[..j - 1], best), :matched(pair))
}

fn followed_by(take lines: List<Line>, line: Line) -> List<Line> {
  claim result == old lines + [line]
  claim total(result) == total(old lines) + line.points()
  claim made_in(result) == made_in(old lines) + made_in([line])
  claim ordered_in(result) == ordered_in(old lines) + ordered_in([line])

  lines.push(line)
  lines
}
