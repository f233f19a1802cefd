// Several keys and fingers may be down at once, and the updraft is fed until the last one lifts.

pub type Grip = key(code: Text) | pointer(id: Int)

var holding = Set<Grip>()

pub live is_held = @holding.size > 0

pub fn hold(grip: Grip) { @holding.add(grip) }

// Returns whether that grip was holding the button.
pub fn release(grip: Grip) -> Bool {
  was_holding = @holding.has(grip)
  @holding.swap_remove(grip)
  was_holding
}

pub fn release_all() { @holding = Set<Grip>() }
