// A shift's jobs, which follow from its number and nothing else.
import random
import ./drawn { draw_order, draw_weather }
import ./order { Order }

pub const last_shift_number = 9999

pub type ShiftNumber = Int where 1 <= it <= last_shift_number
pub type JobNumber = Int where it >= 1

pub fn read_shift_number(typed: Str) -> ShiftNumber? {
  ShiftNumber.of(try typed.trim().parse_digits(10))
}

pub fn ring_count(job: JobNumber) -> Int {
  claim if job <= 12 { 2 * result - 5 <= job <= 2 * result - 4 } else { result == 8 }

  min(3 + (job - 1) / 2, 8)
}

pub fn is_repair(job: JobNumber) -> Bool { job % 3 == 0 }

pub fn order_for(shift: ShiftNumber, job: JobNumber) -> Order {
  claim result.rings.size == ring_count(job)

  note = if is_repair(job) {
    "The day shift spoiled this one. Double pay to mend it."
  } else {
    "By morning, please, while the storm lasts."
  }

  var rng = random.stream(shift, job)
  weather = draw_weather(edit rng)
  draw_order(edit rng, weather, ring_count(job), "shift-{shift}-job-{job}", note)
}
