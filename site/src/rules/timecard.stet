// The saved shift, which every tab shares. Only the tab that last took it up may add to it.
import json { Json }
import ./shift { Shift }

pub type Timecard { pub readonly shift: Shift? = none, holder: Text = "" }
  claim if @shift is some(shift) { not shift.is_spent() }

  // Until it ends, a shift is never replaced, and never loses an entry or gets storm back.
  claim every method {
    if old @shift is some(before) and @shift is some(after) { after.follows(before) }
  }

pub Timecard is Json

pub fn Timecard.new() -> Timecard { Timecard {} }

pub fn Timecard.is_held_by(self, tab: Str) -> Bool { @shift is not none and @holder == tab }

pub fn Timecard.open(edit self, shift: Shift, tab: Str) -> Bool {
  require not shift.is_spent()
  claim result == (old @shift is none)
  claim if result { @shift == shift and @holder == tab } else { identical(self, old self) }

  if @shift is not none { return false }
  @shift = shift
  @holder = tab
  true
}

pub fn Timecard.take_up(edit self, tab: Str) -> Shift? {
  claim result == old @shift and @shift == old @shift and @holder == tab

  @holder = tab
  @shift
}

// Returns false if the shift is no longer this tab's. One whose storm is spent ends here.
pub fn Timecard.update(edit self, shift: Shift, tab: Str) -> Bool {
  claim result == (old @holder == tab and old @shift is some(saved) and shift.follows(saved))
  claim if not result { identical(self, old self) }
  claim if result and shift.is_spent() { @shift is none }
  claim if result and not shift.is_spent() { @shift == shift and @holder == tab }

  saved = @shift else return false
  if @holder != tab or not shift.follows(saved) { return false }
  @shift = if shift.is_spent() { none } else { shift }
  true
}

// Any tab may end a shift, but only the first that does gets it to record.
pub fn Timecard.close(edit self, id: Str) -> Shift? {
  claim if (old @shift)?.id == id {
    result == old @shift and @shift is none
  } else {
    result is none and identical(self, old self)
  }

  if @shift?.id == id { @shift.take() } else { none }
}
