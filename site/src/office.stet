// What the browser keeps of the night shifts. It's all apart from the vault of best stones.
import page
import storage
import ./rules/jobs { ShiftNumber }
import ./rules/shift { Shift }
import ./rules/timecard { Timecard }

// A reload counts as another tab.
var this_tab = page.uuid()

live card = storage.slot("shift", Timecard())

pub live open_shift = @card.value.shift

// This is none if a shift is open already.
pub fn open(number: ShiftNumber) -> Shift? {
  (shift, tab) = (Shift(page.uuid(), number), copy @this_tab)
  if @card.change(it => it.open(shift, tab)) { shift } else { none }
}

pub fn take_up() -> Shift? {
  tab = copy @this_tab
  @card.change(it => it.take_up(tab))
}

// Returns false if the shift is no longer this tab's.
pub fn update(shift: Shift) -> Bool {
  tab = copy @this_tab
  @card.change(it => it.update(shift, tab))
}

// This is none if that shift has ended already.
pub fn close(id: Str) -> Shift? { @card.change(it => it.close(id)) }
