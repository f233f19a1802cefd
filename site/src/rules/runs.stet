// A slip splits a ring into a run: pieces of the ordered ice, with flaws between them.
import ./rings { Ice, Ring }

// A stone's rings take turns, so any stretch of them that begins and ends with this ice is a run.
// One ring by itself is too.
pub spec fn is_run(rings: [Ring], ice: Ice) -> Bool {
  rings.size % 2 == 1 and every i in 0..rings.size { (rings[i].ice == ice) == (i % 2 == 0) }
}

pub spec fn ice_in_pieces(run: [Ring], ice: Ice) -> Int {
  run.sum(ring => if ring.ice == ice { ring.thickness } else { 0 })
}
