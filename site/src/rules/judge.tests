import random
import ./marks
import ./order_book { orders }
import ./rings { Ice, alternating, clear, cloudy, thickness_of }
import ./stone { Stone }

const order: List<Ring> = [clear(2000), cloudy(5000), clear(3000), cloudy(1500), clear(6000)]

fn points(made: [Ring]) -> List<Int> { line_up(made, order).map(line => line.points()) }

expect points(order) == [100, 100, 100, 100, 100]
expect points([]) == [0, 0, 0, 0, 0]
expect line_up([], []).is_empty()

test "an extra ring at the seed leaves all the later ones right" {
  expect points([cloudy(400)] + order) == [-20, 100, 100, 100, 100, 100]
}

test "a slip that splits a ring in two harms only that ring" {
  made = [clear(2000), cloudy(4400), clear(200), cloudy(400)] + order[2..]
  expect points(made) == [100, 80, -20, -20, 100, 100, 100]
}

test "rings that were skipped leave the later ones right" {
  expect points([clear(2000), cloudy(1500), clear(6000)]) == [100, 0, 0, 100, 100]
}

test "a ring that fits in two places is matched with the inner one" {
  lines = line_up([clear(900)], [clear(900), cloudy(900), clear(900)])
  expect lines.map(line => line.points()) == [100, 0, 0]
}

test "a slip that's as thick as the next ring doesn't take that ring's place" {
  made = [cloudy(3500), clear(2000), cloudy(500), clear(2000)]
  lines = line_up(made, [cloudy(6000), clear(2000)])
  expect lines.map(line => line.points()) == [20, -20, -20, 100]
}

test "a last ring that's right isn't called missing because a skipped one is like it" {
  // The pilot flew this stone for the Compass Heart.
  made = alternating(:clear, [3030, 2915, 4465, 8585, 3005])
  lines = line_up(made, alternating(:clear, [3000, 3000, 4500, 2000, 3000, 3500, 3000]))
  expect lines.map(line => line.points()) == [100, 100, 100, 0, 0, 0, 100]
}

test "a last ring that's only nearly right keeps its place on a tie too" {
  // The pilot flew this stone for the Metronome Weight, and skipped its sixth ring.
  skipped = alternating(:cloudy, [4255, 2200, 1920, 3895, 7980, 1750])
  expect line_up(skipped, orders[10].rings).map(line => line.points())
    == [93, 90, 100, 100, 0, 0, 0, 85]

  // This slip in the Monocle is as much too thin for the last ring as that is too thick.
  slipped = alternating(:clear, [6000, 2000, 1500, 2300, 1000, 2700])
  expect line_up(slipped, orders[3].rings).last()
    == :matched(Pair { made: cloudy(2700), ordered: cloudy(2500) })
}

test "a slip in any ring of any order makes two extras, and leaves the other rings whole" {
  wanted = orders[each(0..orders.size)].rings
  for at, ring in wanted {
    for slip in 500..ring.thickness by 500 {
      for before in [50, (ring.thickness - slip) / 2, ring.thickness - slip - 50] {
        pieces = alternating(ring.ice, [before, slip, ring.thickness - slip - before])
        lines = line_up(wanted[..at] + pieces + wanted[at + 1..], wanted)
        expect lines.size == wanted.size + 2
        expect lines[at..at + 3].count(line => line is :extra(_)) == 2
        expect (lines[..at] + lines[at + 3..]).all(line => line.points() == 100)
      }
    }
  }
}

test "the ice on both sides of a hairline counts" {
  made = alternating(:clear, [2000, 40, 1960, 5000])
  expect marks.score(line_up(made, orders[0].rings)) == 80
}

// This is none if the rings may not be matched with `wanted`.
fn points_as_one(run: [Ring], wanted: Ring) -> Int? {
  if run.first()?.ice != wanted.ice or run.last()?.ice != wanted.ice { return none }

  // No stone has neighbors of the same ice, but a sketch may.
  for i in 1..run.size {
    if run[i - 1].ice == run[i].ice { return none }
  }

  pieces = run.filter(ring => ring.ice == wanted.ice)
  together = marks.mark(pieces.sum(piece => piece.thickness), wanted.thickness)
  gains = pieces.all(piece => marks.mark(piece.thickness, wanted.thickness) < together)
  if pieces.size > 1 and not gains { return none }
  together - 40 * (run.size - pieces.size)
}

// Tries every lineup, working from the seed outward.
fn most_points(made: [Ring], ordered: [Ring]) -> Int {
  ring = made.first() else return 0
  var most = most_points(made[1..], ordered) - 20
  for j, wanted in ordered {
    if wanted.ice != ring.ice { continue }
    for end in 1..=made.size {
      earned = points_as_one(made[..end], wanted) else continue
      most = max(most, earned + most_points(made[end..], ordered[j + 1..]))
    }
  }

  most
}

type Sketch = List<(Ice, u8)> where it.size <= 6

fn rings_from(sketch: Sketch) -> List<Ring> {
  sketch.map(((ice, size)) => Ring { ice, thickness: 1000 + Int(size) * 10 })
}

test "the judge does as well as trying every lineup" (made: Sketch, ordered: Sketch) {
  lines = line_up(rings_from(made), rings_from(ordered))
  expect lines.sum(line => line.points()) == most_points(rings_from(made), rings_from(ordered))
}

// A stone of the order's size, with a few stretches of the wrong ice. A coarse grain makes ties.
fn slipped_stone(edit rng: random.Rng, wanted: [Ring]) -> List<Ring> {
  grain = [10, 100, 500][rng.below(3)]
  slips = List.filled_by(1 + rng.below(3), _ => {
    from = rng.below(thickness_of(wanted))
    (from, from + grain * (1 + rng.below(8)))
  })

  var stone = Stone()
  for ring in wanted {
    for _ in 0..ring.thickness by grain {
      has_slipped = slips.any(((from, to)) => from <= stone.thickness() < to)
      stone.grow(if has_slipped == (ring.ice == :clear) { :cloudy } else { :clear }, grain)
    }
  }

  stone.rings
}

test "a stone with slips gets all that its pieces can earn" (seed: u32) {
  var rng = random.new(seed)
  for wanted in orders[..6] {
    made = slipped_stone(edit rng, wanted.rings)
    lines = line_up(made, wanted.rings)
    expect lines.sum(line => line.points()) == most_points(made, wanted.rings)
  }
}
