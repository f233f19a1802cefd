// A hailstone is a stack of rings. Only this file can change one, and only at its outside.
import ./rings { Ice, Ring, Thickness, ice_in, thickness_of }

pub type Stone { pub readonly rings: List<Ring> }
  // Neighboring rings are of different ice, so the judge sees the same rings as the player.
  claim every i in 1..@rings.size { @rings[i - 1].ice != @rings[i].ice }
  // Whatever is done to a stone only adds ice to its outside, or takes some from there.
  claim every method {
    is_core_of(old @rings, @rings) or is_core_of(@rings, old @rings)
  }

// A bare seed.
pub fn Stone.new() -> Stone { Stone { rings: [] } }

// A stone that was grown elsewhere.
pub fn Stone.with_rings(rings: [Ring]) -> Stone {
  proved require every i in 1..rings.size { rings[i - 1].ice != rings[i].ice }
  claim result.rings == rings

  Stone { rings }
}

pub fn Stone.thickness(self) -> Int {
  claim result == ice_in(@rings)

  thickness_of(@rings)
}

pub fn Stone.surface(self) -> Ice? { @rings.last()?.ice }

// Whether `whole` is `core` with nothing changed, apart from any more ice on the outside.
pub spec fn is_core_of(core: [Ring], whole: [Ring]) -> Bool {
  core.size <= whole.size
    and (every i in 0..core.size - 1 { core[i] == whole[i] })
    and every i in 0..core.size {
      core[i].ice == whole[i].ice and core[i].thickness <= whole[i].thickness
    }
}

pub fn Stone.grow(edit self, ice: Ice, amount: Thickness) {
  claim is_core_of(old @rings, @rings)
  claim ice_in(@rings) == ice_in(old @rings) + amount
  claim @surface() == ice

  // Ice of another kind starts one new ring, and leaves the last one as it was.
  claim if old @surface() == ice {
    @rings.size == old @rings.size
  } else {
    @rings == old @rings + [Ring { ice, thickness: amount }]
  }

  if @surface() == ice {
    @rings[@rings.size - 1].thickness += amount
  } else {
    @rings.push(Ring { ice, thickness: amount })
  }
}

// The newest ring melts first, and one beneath it is touched only once that's gone.
pub fn Stone.melt(edit self, amount: Thickness) {
  claim is_core_of(@rings, old @rings)
  claim ice_in(@rings) == max(ice_in(old @rings) - amount, 0)

  var left: Int = amount
  while @rings.pop() is some(outer) {
    invariant left >= 0 and ice_in(@rings) - left == ice_in(old @rings) - amount

    if outer.thickness > left {
      @rings.push(Ring { ice: outer.ice, thickness: outer.thickness - left })
      return
    }

    left -= outer.thickness
  }
}
