// The work in hand. That's a round, and if it's a job, the shift that it's charged and paid to.
import ./jobs { JobNumber, is_repair }
import ./marks
import ./order { Order }
import ./round { Round }
import ./shift { Entry, Shift }

pub type Work { pub readonly round: Round, pub readonly shift: Shift? = none }
  // No stone flies without a storm, and none is lost while there is one.
  claim if @shift is some(shift) and not @round.has_dropped() {
    (@round.phase == :lost) == shift.is_spent()
  }

  // A job's stone that has dropped is the last in the ledger, with the judge's score.
  claim if @shift is some(shift) and @round.has_dropped() {
    shift.ledger.last() is some(entry)
      and entry.score == marks.score(@round.verdict)
      and entry.rings == @round.flight.stone.rings
  }

  // The order in hand is the one that the job is paid for.
  claim if @shift is some(shift) {
    @round.order == jobs.order_for(shift.number, shift.first_unsettled() - settled_in(@round))
  }

  // The ledger gains one entry as the stone drops, and none at any other time.
  claim every method {
    match old @shift {
      some(before) => @shift is some(after)
        and after.follows(before)
        and after.ledger.size - settled_in(@round) == before.ledger.size - settled_in(old @round)
      none => @shift is none
    }
  }

fn settled_in(round: Round) -> Int {
  if round.has_dropped() { 1 } else { 0 }
}

pub fn Work.new(order: Order) -> Work { Work { round: Round(order) } }

fn arrival(shift: Shift) -> Round {
  spec job = shift.first_unsettled()
  claim result.order == jobs.order_for(shift.number, job)
  claim result.phase == :waiting and result.is_spoiled == (job % 3 == 0)

  order = jobs.order_for(shift.number, shift.first_unsettled())
  if is_repair(shift.first_unsettled()) { Round.spoiled(order) } else { Round(order) }
}

pub fn Work.next_job_of(shift: Shift) -> Work {
  require not shift.is_spent()
  claim result.shift == shift
  claim result.job() == shift.first_unsettled() and result.round.phase == :waiting
  claim result.round.is_spoiled == (shift.first_unsettled() % 3 == 0)

  Work { round: arrival(shift), shift }
}

// These two are none for an ordinary order.
pub fn Work.job(self) -> JobNumber? { (try @shift).first_unsettled() - settled_in(@round) }

pub fn Work.settlement(self) -> Entry? {
  if @round.has_dropped() { (try @shift).ledger.last() } else { none }
}

pub fn Work.press(edit self) { @round.press() }
pub fn Work.pause(edit self) { @round.pause() }

pub fn Work.can_start_over(self) -> Bool { @shift is none or @round.can_fly() }

pub fn Work.start_over(edit self) {
  claim identical(@shift, old @shift)
  claim if @shift is not none and not old @round.can_fly() { identical(self, old self) }
  claim if old @round.can_fly() and @job() is some(job) {
    @round.phase == :waiting and @round.is_spoiled == (job % 3 == 0)
  }

  if not @can_start_over() { return }
  @round = if @shift is some(shift) { arrival(shift) } else { Round(copy @round.order) }
}

pub fn Work.pass(edit self, seconds: F64, is_held: Bool) {
  // The storm is charged for each tick that the stone flies, and for nothing else. A new seed
  // counts its ticks afresh, so this leaves out a frame in which the stone melts away.
  claim if old @shift is some(before)
      and @shift is some(after)
      and not @round.flight.stone.rings.is_empty() {
    after.ticks_flown - before.ticks_flown == @round.flight.tick - old @round.flight.tick
  }

  claim if old @round.phase != :flying { @shift == old @shift }

  if edit @shift is some(shift) {
    had_dropped = @round.has_dropped()
    shift.spend(@round.pass(seconds, is_held, most_ticks: shift.ticks_left()))
    if @round.has_dropped() and not had_dropped {
      shift.settle(marks.score(@round.verdict), @round.flight.stone.rings)
    }

    if shift.is_spent() { @round.lose() }
  } else {
    @round.pass(seconds, is_held)
  }
}
