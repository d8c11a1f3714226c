// Streets and games for the other tests to try.
import random
import ./color { Color }
import ./game { Game }
import ./notation
import ./street { Lane, Street }

pub fn street_of(code: Str) -> Street { notation.parse(code) else panic("{code} isn't a street") }

// The searches disagree about this street, so a test can tell which has answered. Only blue can
// win. A first search finds just a route of 80 moves, which is as deep as its scout goes. A deep
// one finds the shortest, and is slow enough that a test can play meanwhile.
pub const roundabout = "Ey_y_b_y_-Wr___bbyr-Err__ry__"

// Its shortest route, of 11 moves, with the lanes numbered from 1 as they are on the page.
pub const roundabout_short_cut: List<Int> = [3, 2, 2, 2, 1, 1, 3, 1, 1, 2, 2]

// Lanes are counted from 0 here, as they are in the rules.
pub fn played(start: Street, moves: [Int], watched: Int = 0) -> Game {
  Game.replayed(start, moves, watched) else panic("{notation.write(start)} doesn't allow that game")
}

pub type Seed = u32

// Any street may come of some seed, up to the given size. Generated lists would seldom be of one
// length, and would be mostly alike.
pub fn sample_street(seed: Seed, max_lanes: Int = 5, max_length: Int = 8) -> Street {
  var dice = random.new(seed)
  length = 3 + dice.below(max_length - 2)
  var lanes = List<Lane>()
  for _ in 0..2 + dice.below(max_lanes - 1) {
    spots: List<Color?> = List.filled_by(length, _ => Color.all.get(dice.below(5)))
    lanes.push(Lane { heading: if dice.below(2) == 0 { :east } else { :west }, spots })
  }

  Street.of(lanes) else panic("the sample is too large")
}
