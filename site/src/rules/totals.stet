// The most points that each inner part of a stone can earn against each inner part of its order.
import ./lineups { best_total }
import ./marks { extra_ring_fine, flaw_fine, mark }
import ./rings { Ring }

// Entry [i][j] is for the first i made rings and the first j ordered ones.
pub type Totals = List<List<Int>>

spec fn is_row_for(row: [Int], made: [Ring], ordered: [Ring]) -> Bool {
  row.size > ordered.size
    and every j in 0..=ordered.size { row[j] == best_total(made, ordered[..j]) }
}

pub spec fn covers(totals: [List<Int>], made: [Ring], ordered: [Ring]) -> Bool {
  totals.size > made.size and every i in 0..=made.size { is_row_for(totals[i], made[..i], ordered) }
}

pub fn best_totals(made: [Ring], ordered: [Ring]) -> Totals {
  claim covers(result, made, ordered)

  // Before any ring is made, every ordered one is missing.
  var totals: Totals = [List.filled(ordered.size + 1, 0)]
  for i in 0..made.size { totals.push(next_row(totals, made[..i + 1], ordered)) }
  totals
}

fn next_row(above: Totals, made: [Ring], ordered: [Ring]) -> List<Int> {
  proved require made.size > 0 and covers(above, made[..made.size - 1], ordered)
  claim is_row_for(result, made, ordered)

  less_made = above[made.size - 1]
  var row: List<Int> = [less_made[0] - extra_ring_fine]
  for j in 0..ordered.size {
    var best = max(less_made[j + 1] - extra_ring_fine, row[j])
    for entry in totals_by_run(above, made, ordered[..j + 1]) {
      if entry is some(matched) { best = max(best, matched) }
    }

    row.push(best)
  }

  row
}

// Entry `start` is the most points if made[start..] is matched with the outer ordered ring. It's
// none if those rings aren't a run of that ice.
pub fn totals_by_run(best: Totals, made: [Ring], ordered: [Ring]) -> List<Int?> {
  proved require made.size > 0 and ordered.size > 0 and covers(best, made[..made.size - 1], ordered)

  wanted = ordered[ordered.size - 1]
  var totals: List<Int?> = List.filled(made.size, none)
  var thickness = 0, fines = 0
  for start in reverse 0..made.size {
    is_piece = (made.size - start) % 2 == 1
    if (made[start].ice == wanted.ice) != is_piece { break }
    if is_piece {
      thickness += made[start].thickness
      totals[start] = best[start][ordered.size - 1] + mark(thickness, wanted.thickness) - fines
    } else {
      fines += flaw_fine
    }
  }

  totals
}
