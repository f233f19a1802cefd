import ./rings { Ice, Ring, Thickness, thickness_of }
import ./weather { Weather }

// `id` is what a stone is saved under, so it must never change. No ring may be so thin that it
// could hide in the errors that the judge forgives in the others (see `has_bold_rings`).
pub data Order {
  key id: Text,
  title: Text,
  patron: Text,
  note: Text,
  weather: Weather,
  rings: List<Ring>,
}
  where rings.size > 0
    and every i in 1..rings.size { rings[i - 1].ice != rings[i].ice }
    and every ring in rings {
      100 * (ring.thickness - 100 * (rings.size + 1)) > rings.sum(other => other.thickness)
    }

pub fn Order.thickness(self) -> Thickness { thickness_of(@rings) }

// The ice that's wanted on a stone of this thickness. It's none once the stone is full grown.
pub fn Order.ice_at(self, place: Int) -> Ice? {
  var edge = 0
  for ring in @rings {
    edge += ring.thickness
    if place < edge { return ring.ice }
  }

  none
}
