// Flights that the tests of shifts share. Each # is a tenth of a second with the button held.
import ./jobs { ShiftNumber }

// The tests give a storm in seconds, and this rounds one down to the ticks that the books count.
pub fn ticks_in(storm: Duration) -> Int { storm * 240 / 1s }

pub const one_tick = 1s / 240

pub const shift_number: ShiftNumber = 3029

// That shift's first three jobs, in 9, 10 and 11 seconds.
pub const first_for_80 =
  ".##..#.#.##.#....####.#.#.#..###.#........#.#...###...#..#.#..#....#.#########.#.#######.."

pub const second_for_49 = "##..##....##..#...#...#.##.###.#.##...###..##..#..###.#...###."
  + "#..#...#.##...##.#.#..#..#.#.##.###.#."

pub const third_for_90 = ".........###########..#.####...#.#..##.###.#.###.......#....."
  + "###..##...##..###.##.##########..##.##..#.#.###.."

// Both of these take just 7.5 seconds.
pub const first_for_50 =
  "#.#.###.##.....#.#.#..##.#.###.##.##.....##....#....##.#.###..#.###.#.##.#."

pub const first_for_49 =
  "##..##...###..##.###.....#.###.##.#......#..#..#..#.#....#####.#..#.#######"

// This shift's third job is a repair of clear 4.0, cloudy 3.0, clear 3.5 and cloudy 4.0.
pub const repair_shift_number: ShiftNumber = 1397

pub const repair_for_100 = "..................#..###############..#...##.#.#...#..#.##...#...."
  + "#..####..#..#.###.#.#.#.#########.###....#.####.#....#.######"
