// What the judge gives for each line of a verdict, and how that adds up to a score.
import ./lineups { ordered_in, total }
import ./rings { Ring, Thickness }

pub const full_mark = 100
pub const extra_ring_fine = 20

// A ring that's this close to its order, in microns, is as good as exact.
const tolerance = 100

pub type Mark = Int where 0 <= it <= full_mark
pub type Score = Int where 0 <= it <= 100

// Clear ice can never stand in for cloudy ice, or cloudy for clear.
pub data Pair { made: Ring, ordered: Ring } where made.ice == ordered.ice

pub type Line = matched(Pair) | extra(Ring) | missing(Ring)

pub fn Line.made(self) -> Ring? {
  match self {
    :matched(pair) => pair.made
    :extra(ring) => ring
    :missing(_) => none
  }
}

pub fn Line.ordered(self) -> Ring? {
  match self {
    :matched(pair) => pair.ordered
    :extra(_) => none
    :missing(ring) => ring
  }
}

// Past the tolerance, a ring loses two points for each percent that it's too thick or too thin.
pub fn mark(made: Thickness, ordered: Thickness) -> Mark {
  spec beyond = (made - ordered).abs() - 100
  claim if beyond <= 0 { result == 100 }

  // The loss is rounded in the player's favor, and stops at the whole mark.
  claim if beyond > 0 { (100 - result) * ordered <= 2 * 100 * beyond }
  claim result == 0 or 2 * 100 * beyond < (101 - result) * ordered

  error = i128(max((made - ordered).abs() - tolerance, 0))
  full_mark - Int(min(error * 200 / ordered, full_mark))
}

pub proof fn a_nearer_ring_is_never_marked_lower(
  near: Thickness,
  far: Thickness,
  ordered: Thickness,
) {
  require (near - ordered).abs() <= (far - ordered).abs()
  claim mark(near, ordered) >= mark(far, ordered)
}

pub fn Line.points(self) -> Int {
  match self {
    :matched(pair) => mark(pair.made.thickness, pair.ordered.thickness)
    :extra(_) => -extra_ring_fine
    :missing(_) => 0
  }
}

pub proof fn a_missing_ring_gets_nothing_and_an_extra_one_costs_20(ring: Ring) {
  claim Line.missing(ring).points() == 0 and Line.extra(ring).points() == -20
}

pub proof fn a_matched_ring_gets_its_mark(pair: Pair) {
  claim Line.matched(pair).points() == mark(pair.made.thickness, pair.ordered.thickness)
}

// The points for each ordered ring, rounded down.
pub fn score(lines: [Line]) -> Score {
  spec ring_count = ordered_in(lines).size
  claim if total(lines) <= 0 {
    result == 0
  } else {
    result * ring_count <= total(lines) < (result + 1) * ring_count
  }

  ordered_count = lines.count(line => line is not :extra(_))
  prove ordered_count == ring_count
  if ordered_count == 0 { return 0 }
  max(lines.sum(line => line.points()), 0) / ordered_count
}

// The page calls such a stone flawless.
pub proof fn only_a_faultless_stone_scores_100(lines: [Line]) {
  require lines.size > 0
  claim (score(lines) == 100) == every line in lines { line.points() == 100 }
}

pub const star_scores: List<Score> = [50, 75, 90]

pub fn stars(earned: Score) -> Int {
  claim 0 <= result <= 3
  claim (result >= 1) == (earned >= 50)
  claim (result >= 2) == (earned >= 75)
  claim (result == 3) == (earned >= 90)

  star_scores.count(needed => earned >= needed)
}
