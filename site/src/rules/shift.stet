// A night shift's books. The storm is counted in ticks, so nothing is ever rounded.
import json { Json }
import ./jobs { JobNumber, ShiftNumber, is_repair, ring_count }
import ./marks { Score, stars }
import ./rings { Ring }
import ./weather { ticks_per_second }

pub const opening_seconds = 60
pub const seconds_for_stars = [0, 8, 12, 16]

// A settled job, and the stone that was made for it.
pub data Entry { key job: JobNumber, score: Score, rings: List<Ring> }
pub Entry is Json

pub fn Entry.crowns(self) -> Int {
  claim if @score < 50 { result == 0 }
  claim if @score >= 50 and @job % 3 != 0 { result == @score * ring_count(@job) }
  claim if @score >= 50 and @job % 3 == 0 { result == 2 * @score * ring_count(@job) }

  if stars(@score) == 0 { return 0 }
  pay = @score * ring_count(@job)
  if is_repair(@job) { 2 * pay } else { pay }
}

pub fn Entry.seconds(self) -> Int {
  claim result == match @score {
    0..=49 => 0
    50..=74 => 8
    75..=89 => 12
    else => 16
  }

  seconds_for_stars[stars(@score)]
}

fn storm_given(ledger: [Entry]) -> Int {
  (opening_seconds + ledger.sum(entry => entry.seconds())) * ticks_per_second
}

// `id` tells apart two shifts that have the same number.
pub type Shift {
  pub readonly id: Text,
  pub readonly number: ShiftNumber,
  pub readonly ledger: List<Entry>,
  pub readonly ticks_flown: Int,
}
  // No job is skipped or settled twice.
  claim every i in 0..@ledger.size { @ledger[i].job == i + 1 }
  claim 0 <= @ticks_flown <= storm_given(@ledger)
  claim every method { @follows(old self) }

pub Shift is Json

pub fn Shift.new(id: Str, number: ShiftNumber) -> Shift {
  claim result.id == id and result.number == number
  claim result.ledger.is_empty() and result.ticks_flown == 0

  Shift { id, number, ledger: [], ticks_flown: 0 }
}

// Whether this is the same shift, with no entry changed and no flight given back.
pub fn Shift.follows(self, earlier: Shift) -> Bool {
  @id == earlier.id
    and @number == earlier.number
    and @ticks_flown >= earlier.ticks_flown
    and @ledger.size >= earlier.ledger.size
    and every i in 0..earlier.ledger.size { @ledger[i] == earlier.ledger[i] }
}

// The save tests `follows` and its claims name it too, so this says what it has to mean.
pub proof fn following_undoes_nothing(later: Shift, earlier: Shift) {
  require later.follows(earlier)
  claim later.id == earlier.id and later.number == earlier.number
  claim earlier.ticks_flown <= later.ticks_flown
  claim every i, entry in earlier.ledger { later.ledger.get(i) == entry }
}

pub fn Shift.first_unsettled(self) -> JobNumber { @ledger.size + 1 }

pub fn Shift.crowns(self) -> Int {
  claim result == @ledger.sum(entry => entry.crowns()) and result >= 0

  @ledger.sum(entry => entry.crowns())
}

pub fn Shift.ticks_left(self) -> Int {
  claim result == 240 * (60 + @ledger.sum(entry => entry.seconds())) - @ticks_flown
  claim result >= 0

  storm_given(@ledger) - @ticks_flown
}

pub fn Shift.is_spent(self) -> Bool { @ticks_left() == 0 }

pub fn Shift.spend(edit self, ticks: Int) {
  proved require 0 <= ticks <= @ticks_left()
  claim @ticks_flown == old @ticks_flown + ticks and identical(@ledger, old @ledger)

  @ticks_flown += ticks
}

pub fn Shift.settle(edit self, score: Score, rings: [Ring]) {
  claim @ledger.size == old @ledger.size + 1 and @ticks_flown == old @ticks_flown
  claim @ledger.last() is some(entry) and entry.score == score and entry.rings == rings

  @ledger.push(Entry { job: @first_unsettled(), score, rings })
}
