// The citadel's standing orders, from the easiest to the hardest.
import ./order { Order }
import ./rings { alternating }

pub const orders: List<Order> = [
  Order {
    id: "eye",
    title: "A Glass Eye",
    patron: "the Snowman on Watch",
    note: "Two rings will do. Just keep to the lit lanes.",
    weather: :calm,
    rings: alternating(:clear, [4000, 5000]),
  },
  Order {
    id: "doorknob",
    title: "A Doorknob",
    patron: "the Porter of the North Gate",
    note: "Let go a little early. Stones are slow to turn.",
    weather: :calm,
    rings: alternating(:clear, [3500, 4000, 4000]),
  },
  Order {
    id: "marble",
    title: "A Champion Marble",
    patron: "Princess Flurry, aged six",
    note: "If you spoil a ring, melt it off. I will know.",
    weather: :calm,
    rings: alternating(:cloudy, [3000, 3500, 2500, 4000]),
  },
  Order {
    id: "monocle",
    title: "A Monocle",
    patron: "the Baron of Black Ice",
    note: "The wet air runs thin today. Small taps, please.",
    weather: :shallow,
    rings: alternating(:clear, [6000, 2000, 5000, 2500]),
  },
  Order {
    id: "pearl",
    title: "A False Pearl",
    patron: "the Dowager Rime",
    note: "The frost line has hills in it. Follow them discreetly.",
    weather: :billowing,
    rings: alternating(:cloudy, [4500, 3000, 4000, 2500, 3500]),
  },
  Order {
    id: "clapper",
    title: "A Bell Clapper",
    patron: "the Ringer of Thunder",
    note: "Mind the gusts. Some lift, and some shove.",
    weather: :gusty,
    rings: alternating(:clear, [3000, 4000, 3000, 3500, 4000]),
  },
  Order {
    id: "punch",
    title: "Ice for the Punch",
    patron: "the Cook, who is late",
    note: "Ice gathers fast in a cloudburst. So must you!",
    weather: :cloudburst,
    rings: alternating(:cloudy, [4000, 4500, 3500, 4000, 3500, 4500]),
  },
  Order {
    id: "moon",
    title: "A Spare Moon",
    patron: "the Astronomer Royal",
    note: "No lanes are lit tonight. Fly by the gauge.",
    weather: :moonless,
    rings: alternating(:cloudy, [5000, 3000, 3000, 3000, 4000]),
  },
  Order {
    id: "seal",
    title: "The Great Seal",
    patron: "the Chancellor of Drifts",
    note: "Thin rings, so that nobody can forge it.",
    weather: :calm,
    rings: alternating(:clear, [2500, 2000, 2000, 1500, 3000, 1500, 2000, 2500]),
  },
  Order {
    id: "compass",
    title: "A Compass Heart",
    patron: "the Admiral of the Jet Stream",
    note: "There's a swell running. Ride it as it comes.",
    weather: :rolling,
    rings: alternating(:clear, [3000, 3000, 4500, 2000, 3000, 3500, 3000]),
  },
  Order {
    id: "metronome",
    title: "A Metronome Weight",
    patron: "the Maestro of Squalls",
    note: "Long, short, short. Long, short, short. With feeling.",
    weather: :gusty,
    rings: alternating(:cloudy, [4000, 2000, 2000, 4000, 2000, 2000, 4000, 2000]),
  },
  Order {
    id: "orb",
    title: "The Coronation Orb",
    patron: "the Winter Queen",
    note: "Nine rings, in the worst storm we have. We shall watch.",
    weather: :supercell,
    rings: alternating(:clear, [3000, 2500, 2500, 3500, 3000, 3000, 3500, 4000, 4000]),
  },
]

// This is none for an order of the day.
pub fn position_of(id: Str) -> Int? { orders.find_where(order => order.id == id) }

pub fn order_after(id: Str) -> Order? {
  at = try position_of(id)
  orders.get(at + 1)
}
