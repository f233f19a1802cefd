import random
import ./marks
import ./order_book { orders }
import ./rings { Ice, Thickness, alternating, clear, cloudy, thickness_of }
import ./stone { Stone }

const order: List<Ring> = [clear(2000), cloudy(5000), clear(3000), cloudy(1500), clear(6000)]

fn points(made: [Ring]) -> List<Int> { line_up(made, order).map(line => line.points()) }

expect points(order) == [100, 100, 100, 100, 100]
expect points([]) == [0, 0, 0, 0, 0]
expect line_up([], []).is_empty()

test "an extra ring at the seed leaves all the later ones right" {
  expect points([cloudy(400)] + order) == [-20, 100, 100, 100, 100, 100]
}

test "a slip that splits a ring in two harms only that ring" {
  made = [clear(2000), cloudy(4400), clear(200), cloudy(400)] + order[2..]
  expect points(made) == [100, 96 - 40, 100, 100, 100]
}

test "rings that were skipped leave the later ones right" {
  expect points([clear(2000), cloudy(1500), clear(6000)]) == [100, 0, 0, 100, 100]
}

test "a ring that fits in two places is matched with the inner one" {
  lines = line_up([clear(900)], [clear(900), cloudy(900), clear(900)])
  expect lines.map(line => line.points()) == [100, 0, 0]
}

test "a slip that's as thick as the next ring doesn't take that ring's place" {
  made = [cloudy(3500), clear(2000), cloudy(500), clear(2000)]
  lines = line_up(made, [cloudy(6000), clear(2000)])
  expect lines.map(line => line.points()) == [37 - 40, 100]

  // Joining these pieces gains nothing, so the slip ties with the last ring.
  tied = line_up(alternating(:cloudy, [1500, 2000, 100, 2000]), [cloudy(3600), clear(2000)])
  expect tied.map(line => line.points()) == [-20, -20, 0, 100]
}

test "a last ring that's right isn't called missing because a skipped one is like it" {
  // The pilot flew this stone for the Compass Heart.
  made = alternating(:clear, [3030, 2915, 4465, 8585, 3005])
  lines = line_up(made, alternating(:clear, [3000, 3000, 4500, 2000, 3000, 3500, 3000]))
  expect lines.map(line => line.points()) == [100, 100, 100, 0, 0, 0, 100]
}

test "a last ring that's only nearly right keeps its place on a tie too" {
  // The pilot flew this stone for the Metronome Weight, and skipped its sixth ring.
  skipped = alternating(:cloudy, [4255, 2200, 1920, 3895, 7980, 1750])
  expect line_up(skipped, orders[10].rings).map(line => line.points())
    == [93, 90, 100, 100, 0, 0, 0, 85]

  // This slip in the Monocle is as much too thin for the last ring as that is too thick.
  slipped = alternating(:clear, [6000, 2000, 1500, 2300, 1000, 2700])
  expect line_up(slipped, orders[3].rings).last() == :matched(Pair([cloudy(2700)], cloudy(2500)))
}

test "a slip in any ring of any order makes a flaw or two extras, and spoils no other ring" {
  wanted = orders[each(0..orders.size)].rings
  for at, ring in wanted {
    for slip in 500..ring.thickness by 500 {
      for before in [50, (ring.thickness - slip) / 2, ring.thickness - slip - 50] {
        pieces = alternating(ring.ice, [before, slip, ring.thickness - slip - before])
        lines = line_up(wanted[..at] + pieces + wanted[at + 1..], wanted)
        alone =
          max(marks.mark(before, ring.thickness), marks.mark(pieces[2].thickness, ring.thickness))
        together = marks.mark(ring.thickness - slip, ring.thickness)
        spoiled: List<Int> = if together > alone { [together - 40] } else { [-20, -20, alone] }
        after = at + spoiled.size
        expect lines.size == wanted.size - 1 + spoiled.size
        expect lines[at..after].map(line => line.points()).sorted() == spoiled
        expect (lines[..at] + lines[after..]).all(line => line.points() == 100)
      }
    }
  }
}

// The verdict on a stone that begins with clear ice.
fn report(id: Str, thicknesses: [Thickness]) -> Text {
  wanted = orders.first_where(other => other.id == id) else panic("there's no such order")
  lines = line_up(alternating(:clear, thicknesses), wanted.rings)
  parts = lines.map(line => match line {
    :matched(pair) if pair.run.size == 1 => "{pair.mark()}"
    :matched(pair) => "{pair.made.thickness} in {pair.pieces().size} for {pair.mark()}"
    :extra(_) => "extra"
    :missing(_) => "missing"
  })

  "{parts.join(", ")}: {lines.sum(line => line.points())} scores {marks.score(lines)}"
}

test "the ice on both sides of a hairline counts" {
  expect report("eye", [2000, 40, 1960, 5000]) == "3960 in 2 for 100, 100: 160 scores 80"
}

test "a thick flaw costs the same, and its ice isn't part of the sum" {
  expect report("eye", [4000, 2000, 1000, 2000]) == "100, 4000 in 2 for 64: 124 scores 62"
}

test "a run may have several flaws" {
  expect report("eye", [4000, 1600, 100, 1600, 100, 1600]) == "100, 4800 in 3 for 96: 116 scores 58"
}

test "nothing is joined to a piece that does as well alone" {
  expect report("eye", [4000, 30, 20, 4950]) == "100, extra, extra, 100: 160 scores 80"
  expect report("eye", [4000, 4950, 20, 30]) == "100, 100, extra, extra: 160 scores 80"
}

test "a rim of the wrong ice is an extra ring, and no flaw" {
  expect report("eye", [4000, 4700, 300]) == "100, 92, extra: 172 scores 86"
}

test "a slip is a flaw or another ring's match, whichever scores more" {
  expect report("monocle", [2200, 1900, 2100, 1700, 5100, 2500])
    == "4300 in 2 for 47, 80, 100, 100: 287 scores 71"
  expect report("monocle", [6000, 2000, 1500, 2500, 2500, 1000])
    == "100, 100, 0, 100, extra, extra: 260 scores 65"
}

test "on a tie, pieces are joined just where that keeps rings in their places" {
  // Joining the clear rings would score as much, and leave the last two ordered rings missing.
  expect report("monocle", [2400, 7000, 3900, 2200]) == "0, 0, 60, 84: 144 scores 36"

  // In these, so would matching the flaw with an ordered ring that's further in or further out.
  expect report("monocle", [6300, 2300, 1800, 2100, 1100, 1900])
    == "94, 80, 2900 in 2 for 20, 60: 214 scores 53"
  expect report("monocle", [3400, 1800, 1200, 2600, 4500, 2000])
    == "4600 in 2 for 57, 50, 84, 68: 219 scores 54"
}

test "a tie doesn't join a ring away from its place, even under a rim of the wrong ice" {
  // The two clear rings would earn 87 as the Monocle's first, less 40 for the flaw.
  lines = line_up(alternating(:cloudy, [4200, 3100, 4800, 3400]), orders[3].rings)
  expect lines.map(line => line.points()) == [-20, 7, 0, 40, 0]
}

// This is none if the rings may not be matched with `wanted`.
fn points_as_one(run: [Ring], wanted: Ring) -> Int? {
  if run.first()?.ice != wanted.ice or run.last()?.ice != wanted.ice { return none }

  // No stone has neighbors of the same ice, but a sketch may.
  for i in 1..run.size {
    if run[i - 1].ice == run[i].ice { return none }
  }

  pieces = run.filter(ring => ring.ice == wanted.ice)
  together = marks.mark(pieces.sum(piece => piece.thickness), wanted.thickness)
  gains = pieces.all(piece => marks.mark(piece.thickness, wanted.thickness) < together)
  if pieces.size > 1 and not gains { return none }
  together - 40 * (run.size - pieces.size)
}

// Tries every lineup, working from the seed outward.
fn most_points(made: [Ring], ordered: [Ring]) -> Int {
  ring = made.first() else return 0
  var most = most_points(made[1..], ordered) - 20
  for j, wanted in ordered {
    if wanted.ice != ring.ice { continue }
    for end in 1..=made.size {
      earned = points_as_one(made[..end], wanted) else continue
      most = max(most, earned + most_points(made[end..], ordered[j + 1..]))
    }
  }

  most
}

type Sketch = List<(Ice, u8)> where it.size <= 6

fn rings_from(sketch: Sketch) -> List<Ring> {
  sketch.map(((ice, size)) => Ring { ice, thickness: 1000 + Int(size) * 10 })
}

test "the judge does as well as trying every lineup" (made: Sketch, ordered: Sketch) {
  lines = line_up(rings_from(made), rings_from(ordered))
  expect lines.sum(line => line.points()) == most_points(rings_from(made), rings_from(ordered))
}

// A stone of the order's size, with a few stretches of the wrong ice. A coarse grain makes ties.
fn slipped_stone(edit rng: random.Rng, wanted: [Ring]) -> List<Ring> {
  grain = [10, 100, 500][rng.below(3)]
  slips = List.filled_by(1 + rng.below(3), _ => {
    from = rng.below(thickness_of(wanted))
    (from, from + grain * (1 + rng.below(8)))
  })

  var stone = Stone()
  for ring in wanted {
    for _ in 0..ring.thickness by grain {
      has_slipped = slips.any(((from, to)) => from <= stone.thickness() < to)
      stone.grow(if has_slipped == (ring.ice == :clear) { :cloudy } else { :clear }, grain)
    }
  }

  stone.rings
}

test "a stone with slips gets all that its pieces can earn" (seed: u32) {
  var rng = random.new(seed)
  for wanted in orders[..6] {
    made = slipped_stone(edit rng, wanted.rings)
    lines = line_up(made, wanted.rings)
    expect lines.sum(line => line.points()) == most_points(made, wanted.rings)
  }
}
