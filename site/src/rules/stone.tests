import ./rings { clear, cloudy }

type Amount = Int where 1 <= it <= 12
type Change = grow(Ice, Amount) | melt(Amount)

test "the same ice thickens a ring, and other ice starts one" {
  var stone = Stone()
  stone.grow(:clear, 3)
  stone.grow(:clear, 4)
  stone.grow(:cloudy, 2)
  expect stone.rings == [clear(7), cloudy(2)]
}

test "rings melt in reverse order, down to the seed" {
  var stone = Stone { rings: [clear(5), cloudy(3), clear(2)] }
  stone.melt(2)
  expect stone.rings == [clear(5), cloudy(3)]
  stone.melt(4)
  expect stone.rings == [clear(4)]
  stone.melt(9)
  expect stone.rings.is_empty()
}

test "a stone behaves as a stack of single microns" (changes: List<Change>) {
  var stone = Stone(), microns = List<Ice>()
  for change in changes {
    match change {
      :grow(ice, amount) => {
        stone.grow(ice, amount)
        microns.grow_by(amount, ice)
      }
      :melt(amount) => {
        stone.melt(amount)
        microns.truncate(max(microns.size - amount, 0))
      }
    }

    expect stone.rings.flat_map(ring => List.filled(ring.thickness, ring.ice)) == microns
  }
}
