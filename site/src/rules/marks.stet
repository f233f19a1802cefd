// What the judge gives for each line of a verdict, and how that adds up to a score.
import ./lineups { gains_by_joining, ordered_in, total }
import ./rings { Ring, Thickness }
import ./runs { ice_in_pieces, is_run }

// Only code that runs uses these names. Claims and proofs write the figures, on purpose, so that
// they check them.
pub const full_mark = 100
pub const extra_ring_fine = 20
pub const flaw_fine = 40

// A ring that's this close to its order, in microns, is as good as exact.
const tolerance = 100

pub type Mark = Int where 0 <= it <= full_mark
pub type Score = Int where 0 <= it <= 100

// An ordered ring, and the run that it's matched with. `made` is that run's pieces as one ring.
pub type Pair { pub readonly run: List<Ring>, pub readonly made: Ring, pub readonly ordered: Ring }
  // Clear ice can never stand in for cloudy ice, or cloudy for clear.
  claim is_run(@run, @ordered.ice) and @made.ice == @ordered.ice
  claim @made.thickness == ice_in_pieces(@run, @ordered.ice)

pub fn Pair.new(run: [Ring], ordered: Ring) -> Pair {
  proved require is_run(run, ordered.ice)
  claim result.run == run and result.ordered == ordered

  thickness = run.sum(ring => if ring.ice == ordered.ice { ring.thickness } else { 0 })
  Pair { run, made: Ring { ice: ordered.ice, thickness }, ordered }
}

pub fn Pair.pieces(self) -> List<Ring> { @run.filter(ring => ring.ice == @ordered.ice) }
pub fn Pair.flaws(self) -> List<Ring> { @run.filter(ring => ring.ice != @ordered.ice) }

pub type Line = matched(Pair) | extra(Ring) | missing(Ring)

pub fn Line.ordered(self) -> Ring? {
  match self {
    :matched(pair) => pair.ordered
    :extra(_) => none
    :missing(ring) => ring
  }
}

// Past the tolerance, a ring loses two points for each percent that it's too thick or too thin.
pub fn mark(made: Thickness, ordered: Thickness) -> Mark {
  spec beyond = (made - ordered).abs() - 100
  claim if beyond <= 0 { result == 100 }

  // The loss is rounded in the player's favor, and stops at the whole mark.
  claim if beyond > 0 { (100 - result) * ordered <= 2 * 100 * beyond }
  claim result == 0 or 2 * 100 * beyond < (101 - result) * ordered

  error = i128(max((made - ordered).abs() - tolerance, 0))
  full_mark - Int(min(error * 200 / ordered, full_mark))
}

pub proof fn a_nearer_ring_is_never_marked_lower(
  near: Thickness,
  far: Thickness,
  ordered: Thickness,
) {
  require (near - ordered).abs() <= (far - ordered).abs()
  claim mark(near, ordered) >= mark(far, ordered)
}

pub fn Pair.mark(self) -> Mark { mark(@made.thickness, @ordered.thickness) }

pub fn Pair.is_worth_joining(self) -> Bool {
  claim result == gains_by_joining(@run, @ordered)

  @run.size == 1 or @run.all(ring => {
    ring.ice != @ordered.ice or mark(ring.thickness, @ordered.thickness) < @mark()
  })
}

pub fn Line.points(self) -> Int {
  match self {
    // Every second ring of a run is a flaw.
    :matched(pair) => pair.mark() - flaw_fine * (pair.run.size / 2)
    :extra(_) => -extra_ring_fine
    :missing(_) => 0
  }
}

pub proof fn a_missing_ring_gets_nothing_and_an_extra_one_costs_20(ring: Ring) {
  claim Line.missing(ring).points() == 0 and Line.extra(ring).points() == -20
}

pub proof fn a_run_gets_the_mark_for_its_pieces_less_40_a_flaw(pair: Pair) {
  spec flaw_count = pair.run.count(ring => ring.ice != pair.ordered.ice)
  claim Line.matched(pair).points()
    == mark(pair.made.thickness, pair.ordered.thickness) - 40 * flaw_count

  runs.every_second_ring_is_a_flaw(pair.run, pair.ordered.ice)
}

// The points for each ordered ring, rounded down.
pub fn score(lines: [Line]) -> Score {
  spec ring_count = ordered_in(lines).size
  claim if total(lines) <= 0 {
    result == 0
  } else {
    result * ring_count <= total(lines) < (result + 1) * ring_count
  }

  ordered_count = lines.count(line => line is not :extra(_))
  prove ordered_count == ring_count
  if ordered_count == 0 { return 0 }
  max(lines.sum(line => line.points()), 0) / ordered_count
}

// The page calls such a stone flawless.
pub proof fn only_a_faultless_stone_scores_100(lines: [Line]) {
  require lines.size > 0
  claim (score(lines) == 100) == every line in lines { line.points() == 100 }
}

pub const star_scores: List<Score> = [50, 75, 90]

pub fn stars(earned: Score) -> Int {
  claim 0 <= result <= 3
  claim (result >= 1) == (earned >= 50)
  claim (result >= 2) == (earned >= 75)
  claim (result == 3) == (earned >= 90)

  star_scores.count(needed => earned >= needed)
}
