// A slip splits a ring into a run: pieces of the ordered ice, with flaws between them.
import ./rings { Ice, Ring }

// Pieces and flaws take turns, with a piece at each end. One ring by itself is a run too.
pub spec fn is_run(rings: [Ring], ice: Ice) -> Bool {
  rings.size % 2 == 1 and every i in 0..rings.size { (rings[i].ice == ice) == (i % 2 == 0) }
}

pub spec fn ice_in_pieces(run: [Ring], ice: Ice) -> Int {
  run.sum(ring => if ring.ice == ice { ring.thickness } else { 0 })
}

pub proof fn every_second_ring_is_a_flaw(run: [Ring], ice: Ice) {
  require is_run(run, ice)
  claim run.count(ring => ring.ice != ice) == run.size / 2

  if run.size > 1 { every_second_ring_is_a_flaw(run[..run.size - 2], ice) }
}

// A stone's neighboring rings always differ, so `is_run` rules out nothing more than this.
pub proof fn any_stretch_between_pieces_is_a_run(rings: [Ring], ice: Ice) {
  require rings.size > 0 and every i in 1..rings.size { rings[i - 1].ice != rings[i].ice }
  claim is_run(rings, ice) == (rings[0].ice == ice and rings[rings.size - 1].ice == ice)
}
