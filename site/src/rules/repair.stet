// The spoiled stone that a repair arrives as.
import ./order { Order }
import ./rings { Ring, alternating, ice_in, thickness_of }

const crust_ring = 100
const crust_rings_for_each_ordered = 3

// These are the order's rings through its first clear one.
fn sound_rings(order: Order) -> [Ring] {
  order.rings[..if order.rings[0].ice == :clear { 1 } else { 2 }]
}

// The crust begins at this place.
pub fn sound_thickness(order: Order) -> Int { thickness_of(sound_rings(order)) }

pub fn spoiled_rings(order: Order) -> List<Ring> {
  spec sound_count = result.size - 3 * order.rings.size
  claim order.rings.find_where(ring => ring.ice == :clear) == sound_count - 1
  claim every i in 0..sound_count { result[i] == order.rings[i] }
  claim every i in sound_count..result.size { result[i].thickness == 100 }
  claim every i in 1..result.size { result[i - 1].ice != result[i].ice }

  crust_count = crust_rings_for_each_ordered * order.rings.size
  sound_rings(order) + alternating(:cloudy, List.filled(crust_count, crust_ring))
}
