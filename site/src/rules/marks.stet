// What the judge gives for each line of a verdict, and how that adds up to a score.
import ./rings { Ring, Thickness }

pub const full_mark = 100
pub const extra_ring_fine = 20

// A ring that's this close to its order, in microns, is as good as exact.
const tolerance = 100

pub type Mark = Int where 0 <= it <= full_mark
pub type Score = Int where 0 <= it <= 100

// Clear ice can never stand in for cloudy ice, or cloudy for clear.
pub data Pair { made: Ring, ordered: Ring } where made.ice == ordered.ice

pub type Line = matched(Pair) | extra(Ring) | missing(Ring)

pub fn Line.made(self) -> Ring? {
  match self {
    :matched(pair) => pair.made
    :extra(ring) => ring
    :missing(_) => none
  }
}

pub fn Line.ordered(self) -> Ring? {
  match self {
    :matched(pair) => pair.ordered
    :extra(_) => none
    :missing(ring) => ring
  }
}

// Past the tolerance, a ring loses two points for each percent that it's too thick or too thin.
pub fn mark(made: Thickness, ordered: Thickness) -> Mark {
  claim if made == ordered { result == 100 }

  error = i128(max((made - ordered).abs() - tolerance, 0))
  full_mark - Int(min(error * 200 / ordered, full_mark))
}

pub fn Line.points(self) -> Int {
  match self {
    :matched(pair) => mark(pair.made.thickness, pair.ordered.thickness)
    :extra(_) => -extra_ring_fine
    :missing(_) => 0
  }
}

// The points for each ordered ring, rounded down.
pub fn score(lines: [Line]) -> Score {
  ordered_count = lines.count(line => line is not :extra(_))
  if ordered_count == 0 { return 0 }
  max(lines.sum(line => line.points()), 0) / ordered_count
}

pub const star_scores: List<Score> = [50, 75, 90]

pub fn stars(earned: Score) -> Int { star_scores.count(needed => earned >= needed) }
