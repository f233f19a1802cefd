// What the browser keeps of the night shifts. It's all apart from the vault of best stones.
import page
import storage
import time
import ./rules/records { Record, Records, read_records }
import ./rules/shift { Shift }
import ./rules/timecard { Timecard }

// A reload counts as another tab.
var this_tab = page.uuid()

live card = storage.slot("shift", Timecard())

// These have a slot of their own, so that no damage to the shift can reach them.
live saved_records = storage.slot("records", Records(), from_text: read_records)

pub live open_shift = @card.value.shift
pub live is_held_here = @card.value.is_held_by(@this_tab)

// A shift that has gone back to work isn't listed until it ends again.
pub live best_shifts = match @open_shift {
  some(shift) => @saved_records.value.without(shift.id).best
  none => @saved_records.value.best
}

pub fn today() -> time.Date { time.date(Clock.now() + 1m * Window.utc_offset_minutes()) }

// The shift is a new one, or one that was clocked off. Returns false if a shift is open already.
pub fn open(shift: Shift) -> Bool {
  // A storm that has died stays dead.
  proved require not shift.is_spent()

  tab = copy @this_tab
  @card.change(it => it.open(shift, tab))
}

pub fn take_up() -> Shift? {
  tab = copy @this_tab
  @card.change(it => it.take_up(tab))
}

// Returns false if the shift is no longer this tab's.
pub fn update(shift: Shift) -> Bool {
  tab = copy @this_tab
  is_saved = @card.change(it => it.update(shift, tab))
  if is_saved and shift.is_spent() { record(shift) }
  is_saved
}

// This is none if that shift has ended already.
pub fn close(id: Str) -> Shift? {
  shift = try @card.change(it => it.close(id))
  record(shift)
  shift
}

fn record(shift: Shift) {
  total = Record { id: shift.id, number: shift.number, crowns: shift.crowns(), date: today() }
  @saved_records.change(it => it.enter(total))
}
