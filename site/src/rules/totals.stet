// The most points that each inner part of a stone can earn against each inner part of its order.
import ./lineups { best_total, best_unjoined, starts_run, total_with_run }
import ./marks { extra_ring_fine, flaw_fine, mark }
import ./rings { Ring }
import ./runs { ice_in_pieces }

// `unjoined` is the most points without joining any pieces, which settles some ties.
pub data Most { points: Int, unjoined: Int }

// Whether a line worth `gain` leads here from `inner`. If the most points need no joining, it has
// to do so without any.
pub fn Most.follows(self, inner: Most, gain: Int) -> Bool {
  earlier = if @unjoined == @points { inner.unjoined } else { inner.points }
  earlier + gain == @points
}

spec fn is_most_for(most: Most, made: [Ring], ordered: [Ring]) -> Bool {
  most.points == best_total(made, ordered) and most.unjoined == best_unjoined(made, ordered)
}

// Entry [i][j] is for the first i made rings and the first j ordered ones.
pub type Totals = List<List<Most>>

spec fn is_row_for(row: [Most], made: [Ring], ordered: [Ring]) -> Bool {
  row.size > ordered.size
    and every j in 0..=ordered.size { is_most_for(row[j], made, ordered[..j]) }
}

pub spec fn covers(totals: [List<Most>], made: [Ring], ordered: [Ring]) -> Bool {
  totals.size > made.size and every i in 0..=made.size { is_row_for(totals[i], made[..i], ordered) }
}

pub proof fn covers_inner_parts(
  totals: [List<Most>],
  made: [Ring],
  ordered: [Ring],
  i: Int,
  j: Int,
) {
  require covers(totals, made, ordered) and 0 <= i <= made.size and 0 <= j <= ordered.size
  claim covers(totals, made[..i], ordered[..j])
  claim is_most_for(totals[i][j], made[..i], ordered[..j])
}

pub fn best_totals(made: [Ring], ordered: [Ring]) -> Totals {
  claim covers(result, made, ordered)

  // Before any ring is made, every ordered one is missing.
  var totals: Totals = [List.filled(ordered.size + 1, Most { points: 0, unjoined: 0 })]
  for i in 0..made.size { totals.push(next_row(totals, made[..i + 1], ordered)) }
  totals
}

fn next_row(above: Totals, made: [Ring], ordered: [Ring]) -> List<Most> {
  proved require made.size > 0 and covers(above, made[..made.size - 1], ordered)
  claim is_row_for(result, made, ordered)

  (ring, less_made) = (made[made.size - 1], above[made.size - 1])
  all_extra = -extra_ring_fine * made.size
  var row: List<Most> = [Most { points: all_extra, unjoined: all_extra }]
  for j, wanted in ordered {
    var unjoined = max(less_made[j + 1].unjoined - extra_ring_fine, row[j].unjoined)
    if ring.ice == wanted.ice {
      unjoined = max(unjoined, less_made[j].unjoined + mark(ring.thickness, wanted.thickness))
    }

    points = best_total_from(above, made, ordered[..j + 1], row[j].points)
    row.push(Most { points, unjoined })
  }

  row
}

// `less_ordered` is the best total without the outer ordered ring.
fn best_total_from(above: Totals, made: [Ring], ordered: [Ring], less_ordered: Int) -> Int {
  proved require made.size > 0
    and ordered.size > 0
    and covers(above, made[..made.size - 1], ordered)
  proved require less_ordered == best_total(made, ordered[..ordered.size - 1])
  claim result == best_total(made, ordered)

  proof lineups.some_last_line_is_best(made, ordered)
  proof lineups.no_plain_line_beats_the_best(made, ordered)
  var best = max(above[made.size - 1][ordered.size].points - extra_ring_fine, less_ordered)
  for start, entry in totals_by_run(above, made, ordered) {
    invariant lineups.best_unmatched(made, ordered) <= best <= best_total(made, ordered)
    invariant every tried in 0..start {
      if lineups.starts_best_run(made, ordered, tried) { best == best_total(made, ordered) }
    }

    matched = entry else continue
    proof lineups.no_run_beats_the_best(made, ordered, start)
    best = max(best, matched)
  }

  best
}

spec fn is_entry_for(entry: Int?, made: [Ring], ordered: [Ring], start: Int) -> Bool {
  match entry {
    some(matched) =>
      starts_run(made, ordered, start) and matched == total_with_run(made, ordered, start)
    none => not starts_run(made, ordered, start)
  }
}

// Entry `start` is the most points if made[start..] is matched with the outer ordered ring. It's
// none if those rings aren't a run of that ice.
pub fn totals_by_run(best: Totals, made: [Ring], ordered: [Ring]) -> List<Int?> {
  proved require made.size > 0 and ordered.size > 0 and covers(best, made[..made.size - 1], ordered)
  claim result.size == made.size
  claim every start in 0..made.size { is_entry_for(result[start], made, ordered, start) }

  wanted = ordered[ordered.size - 1]
  var totals: List<Int?> = List.filled(made.size, none)
  var thickness = 0, fines = 0
  for start in reverse 0..made.size {
    invariant every i in start..made.size { is_entry_for(totals[i], made, ordered, i) }
    invariant every i in start..made.size {
      (made[i].ice == wanted.ice) == ((made.size - i) % 2 == 1)
    }

    invariant thickness == ice_in_pieces(made[start..], wanted.ice)
    invariant fines == 40 * ((made.size - start) / 2)

    is_piece = (made.size - start) % 2 == 1
    if (made[start].ice == wanted.ice) != is_piece { break }
    if is_piece {
      thickness += made[start].thickness
      totals[start] =
        best[start][ordered.size - 1].points + mark(thickness, wanted.thickness) - fines
    } else {
      fines += flaw_fine
    }
  }

  totals
}
