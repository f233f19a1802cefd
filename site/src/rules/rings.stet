// The rings that stones and orders are made of. Every thickness is a whole number of microns, and
// every list of rings runs from the seed outward.

import json { Json }

pub type Ice = clear | cloudy
pub type Thickness = Int where it > 0
pub data Ring { ice: Ice, thickness: Thickness }
pub Ring is Json

pub fn clear(thickness: Thickness) -> Ring { Ring { ice: :clear, thickness } }
pub fn cloudy(thickness: Thickness) -> Ring { Ring { ice: :cloudy, thickness } }

// Rings that take turns at being clear and cloudy.
pub fn alternating(first: Ice, thicknesses: [Thickness]) -> List<Ring> {
  second = if first == :clear { Ice.cloudy } else { Ice.clear }
  List.filled_by(thicknesses.size, i => {
    Ring { ice: if i % 2 == 0 { first } else { second }, thickness: thicknesses[i] }
  })
}

// Claims use this in place of `thickness_of`, since it can't overflow.
pub spec fn ice_in(rings: [Ring]) -> Int { rings.sum(ring => ring.thickness) }

pub fn thickness_of(rings: [Ring]) -> Int {
  claim result == ice_in(rings) and result >= 0

  rings.sum(ring => ring.thickness)
}
