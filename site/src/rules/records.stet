// The best totals that shifts have ended with.
import json { Json }
import time { Date }
import ./jobs { ShiftNumber }

pub const records_kept = 5

// `id` is the shift's.
pub data Record { key id: Text, number: ShiftNumber, crowns: Int, date: Date }
pub Record is Json

// The runner-up is the sixth best. It moves up if one of the five goes back to work.
pub type Records { pub readonly best: List<Record> = [], runner_up: Record? = none }
  claim @best.size <= 5
  claim every record in @best { record.crowns > 0 }

  // The highest comes first, and no shift is there twice.
  // allow(slow-guard): there are at most five.
  claim every later in 0..@best.size {
    every earlier in 0..later {
      @best[earlier].crowns >= @best[later].crowns and @best[earlier].id != @best[later].id
    }
  }

  // The runner-up is some other shift, which beats none of the five.
  claim if @runner_up is some(next) {
    @best.size == 5
      and next.crowns > 0
      and every kept in @best { kept.crowns >= next.crowns and kept.id != next.id }
  }

pub Records is Json

// Saved records that haven't been read yet.
data Sheaf is Json { best: List<json.RawJson>, runner_up: json.RawJson? = none }

pub fn Records.new() -> Records { Records {} }

// A damaged record is left out, and costs none of the others.
pub fn read_records(text: Str) -> Records? {
  var sheaf = try json.try_decode<Sheaf>(text)
  if sheaf.runner_up.take() is some(packed) { sheaf.best.push(packed) }
  var records = Records()
  for packed in sheaf.best {
    if json.try_decode<Record>(packed.text()) is some(record) { records.add(record) }
  }

  records
}

// This ranks a shift that isn't listed yet. The game's way in is `enter`, which first takes out any
// earlier ending, so only a damaged save can bring a shift here twice.
fn Records.add(edit self, record: Record) {
  spec before = old @best
  spec rank = before.find_where(kept => kept.crowns < record.crowns) else before.size
  spec is_kept = record.crowns > 0 and rank < 5 and every kept in before { kept.id != record.id }

  // It goes below every total that it doesn't beat, and only a sixth record is dropped.
  claim if is_kept {
    @best.size == min(before.size + 1, 5)
      and @best[rank] == record
      and (every i in 0..rank { @best[i] == before[i] })
      and every i in rank + 1..@best.size { @best[i] == before[i - 1] }
  } else {
    @best == before
  }

  if record.crowns <= 0 or @best.any(kept => kept.id == record.id) { return }
  @best.insert(@best.find_where(kept => kept.crowns < record.crowns) else @best.size, record)
  if @best.size <= records_kept { return }
  sixth = @best.remove(records_kept)

  // A total that's pushed out of the five was ahead of the runner-up. A new one has to beat it.
  if sixth.id != record.id or record.crowns > (@runner_up?.crowns else 0) { @runner_up = sixth }
}

// The records as they'd be if that shift hadn't ended.
pub fn Records.without(self, id: Str) -> Records {
  claim every kept in result.best { kept.id != id }
  claim every kept in @best { kept.id == id or result.best.has(kept) }
  claim if not @best.any(kept => kept.id == id) { result.best == @best }

  var best = copy @best, runner_up = @runner_up
  if best.find_where(kept => kept.id == id) is some(rank) {
    _ = best.remove(rank)
    if runner_up.take() is some(next) { best.push(next) }
  }

  Records { best, runner_up: if runner_up?.id == id { none } else { runner_up } }
}

spec fn after_adding(records: Records, record: Record) -> Records {
  var next = records
  next.add(record)
  next
}

// Records a shift that has ended. If it went back to work, this replaces its earlier ending. Its
// total can be lower only if saves were lost meanwhile.
pub fn Records.enter(edit self, record: Record) {
  // It's ranked as any new total is, among the other shifts.
  spec had_more = any kept in old @best { kept.id == record.id and kept.crowns > record.crowns }
  claim @best
    == if had_more { old @best } else { after_adding((old self).without(record.id), record).best }

  // A shift is never listed with less than it has ended with.
  claim every kept in @best { kept.id != record.id or kept.crowns >= record.crowns }

  if @best.any(kept => kept.id == record.id and kept.crowns > record.crowns) { return }
  self = @without(record.id)
  @add(record)
}

spec fn after_ending(records: Records, record: Record) -> Records {
  var next = records
  next.enter(record)
  next
}

// The five best are then as they were before that clock-off, even if it had pushed one out.
pub proof fn going_back_costs_no_record(records: Records, record: Record) {
  claim after_ending(records, record).without(record.id).best == records.without(record.id).best
}
