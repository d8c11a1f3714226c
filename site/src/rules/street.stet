// A street of umbrellas, and the one move that can be made in it.
import ./color { Color, blend }

pub const min_lanes = 2
pub const max_lanes = 5
pub const min_length = 3
pub const max_length = 8

// East is to the right in the picture.
pub type Heading = east | west

// A spot that's none is a gap.
pub data Lane { heading: Heading, spots: List<Color?> }

// The lanes run from top to bottom, and each has `length` spots, from left to right.
pub type Street { pub readonly length: Int, pub readonly lanes: List<Lane> }
  claim min_length <= @length <= max_length and min_lanes <= @lanes.size <= max_lanes
  claim every lane in @lanes { lane.spots.size == @length }

// Two umbrellas that brush in a move: the one that has walked to `column`, and the one that stands
// beside it in the lane `neighbor`. Both turn `color`.
pub data Pair { column: Int, neighbor: Int, color: Color }

// Returns none unless there's a fit number of lanes, and they all have one fit length.
pub fn Street.of(take lanes: List<Lane>) -> Street? {
  claim (result is not none)
    == (2 <= lanes.size <= 5
      and (every lane in lanes {
        3 <= lane.spots.size <= 8 and lane.spots.size == lanes[0].spots.size
      }))

  claim if result is some(street) { street.lanes == lanes }

  length = (try lanes.first()).spots.size
  if not (min_lanes <= lanes.size <= max_lanes and min_length <= length <= max_length) {
    return none
  }

  if lanes.any(lane => lane.spots.size != length) { return none }
  Street { length, lanes }
}

pub fn Street.has_lane(self, lane: Int) -> Bool { 0 <= lane < @lanes.size }

// The umbrella in a spot. There's none in a gap, or on the sidewalk beyond the outer lanes.
pub fn Street.at(self, lane: Int, column: Int) -> Color? {
  require 0 <= column < @length

  if @has_lane(lane) { @lanes[lane].spots[column] } else { none }
}

spec fn Street.has_umbrella(self, color: Color) -> Bool {
  any lane in @lanes {
    any spot in lane.spots { spot == color }
  }
}

pub fn Street.count(self, color: Color) -> Int {
  claim result >= 0
  claim (result > 0) == @has_umbrella(color)

  @lanes.sum(lane => lane.spots.count(spot => spot == color))
}

// Whether there are umbrellas, and all of them are this color.
pub fn Street.is_all(self, color: Color) -> Bool {
  claim result == every it: Color { @has_umbrella(it) == (it == color) }

  (first, second) = color.others()
  @count(color) > 0 and @count(first) == 0 and @count(second) == 0
}

// The color of the whole street, if it matches.
pub fn Street.matching_color(self) -> Color? {
  claim every color: Color { (result == color) == @is_all(color) }

  Color.all.first_where(color => @is_all(color))
}

// The column from which a lane's next step brings a walker to `column`.
pub fn Street.column_behind(self, lane: Int, column: Int) -> Int {
  require @has_lane(lane), 0 <= column < @length
  claim 0 <= result < @length
  claim column == (result + if @lanes[lane].heading is :east { 1 } else { -1 }).floor_mod(@length)

  match @lanes[lane].heading {
    :east => if column == 0 { @length - 1 } else { column - 1 }
    :west => if column == @length - 1 { 0 } else { column + 1 }
  }
}

// The umbrella that a lane's next step brings to `column`, in the color that it has now.
fn Street.arrival(self, lane: Int, column: Int) -> Color? {
  require @has_lane(lane), 0 <= column < @length

  @at(lane, @column_behind(lane, column))
}

// An umbrella that has another color on both sides pairs with the upper one alone.
fn Street.pair_at(self, lane: Int, column: Int) -> Pair? {
  require @has_lane(lane), 0 <= column < @length

  walker = @arrival(lane, column)
  if blend(walker, @at(lane - 1, column)) is some(color) {
    return Pair { column, neighbor: lane - 1, color }
  }

  Pair { column, neighbor: lane + 1, color: try blend(walker, @at(lane + 1, column)) }
}

spec fn are_all_different(one: Color?, other: Color?, third: Color) -> Bool {
  one is not none and other is not none and one != other and one != third and other != third
}

// Whether the walker who arrives at `column` finds another color there, in the lane `side`.
spec fn Street.comes_alongside(self, lane: Int, column: Int, side: Int) -> Bool {
  require @has_lane(lane), 0 <= column < @length

  (walker, neighbor) = (@arrival(lane, column), @at(side, column))
  walker is not none and neighbor is not none and walker != neighbor
}

// The pairs that would brush if this lane advanced, from left to right.
pub fn Street.pairs(self, lane: Int) -> List<Pair> {
  require @has_lane(lane)

  // Each pair is a walker and an umbrella right beside it, and gets the color that neither has.
  claim every pair in result {
    0 <= pair.column < @length
      and (pair.neighbor == lane - 1 or pair.neighbor == lane + 1)
      and are_all_different(
        @arrival(lane, pair.column),
        @at(pair.neighbor, pair.column),
        pair.color,
      )
  }

  // No two pairs share a column, so no umbrella is in two of them.
  claim every later in 0..result.size {
    every earlier in 0..later { result[earlier].column < result[later].column }
  }

  // No walker who comes alongside another color is left out.
  claim every column in 0..@length {
    if @comes_alongside(lane, column, lane - 1) or @comes_alongside(lane, column, lane + 1) {
      any pair in result { pair.column == column }
    }
  }

  // The upper neighbor comes first.
  claim every pair in result {
    if @comes_alongside(lane, pair.column, lane - 1) { pair.neighbor == lane - 1 }
  }

  var pairs = List<Pair>()
  for column in 0..@length {
    if @pair_at(lane, column) is some(pair) { pairs.push(pair) }
  }

  pairs
}

pub spec fn Street.has_shape_of(self, other: Street) -> Bool {
  @length == other.length
    and @lanes.size == other.lanes.size
    and (every row in 0..@lanes.size { @lanes[row].heading == other.lanes[row].heading })
}

spec fn is_paired(pairs: [Pair], lane: Int, row: Int, column: Int) -> Bool {
  any pair in pairs {
    pair.column == column and (row == lane or row == pair.neighbor)
  }
}

// What's in a spot once `lane` has taken its step, and before any pair has turned.
spec fn Street.before_turning(self, lane: Int, row: Int, column: Int) -> Color? {
  require @has_lane(lane), 0 <= column < @length

  if row == lane { @arrival(lane, column) } else { @at(row, column) }
}

// A pair adds two umbrellas to its own color, and takes one from each of the others.
pub spec fn gain(pairs: [Pair], color: Color) -> Int {
  3 * pairs.count(pair => pair.color == color) - pairs.size
}

// The street after one move: the lane takes a step around its loop, and each pair turns.
pub fn Street.advanced(self, lane: Int) -> Street {
  require @has_lane(lane)
  claim result.has_shape_of(self)

  // Both umbrellas of each pair turn.
  claim every pair in @pairs(lane) {
    result.at(lane, pair.column) == pair.color
      and result.at(pair.neighbor, pair.column) == pair.color
  }

  // Nothing else changes, apart from the lane's step.
  claim every row in 0..@lanes.size {
    every column in 0..@length {
      is_paired(@pairs(lane), lane, row, column)
        or result.at(row, column) == @before_turning(lane, row, column)
    }
  }

  claim every color: Color {
    result.count(color) == @count(color) + gain(@pairs(lane), color)
  }

  pairs = @pairs(lane)
  var next = copy self
  next.walk(lane)
  for done, pair in pairs {
    invariant every color: Color {
      next.count(color) == @count(color) + gain(pairs[..done], color)
    }

    // The pairs that are still to turn are as they met, since no umbrella is in two.
    invariant every later in done..pairs.size {
      column = pairs[later].column
      next.at(lane, column) == @arrival(lane, column)
        and next.at(pairs[later].neighbor, column) == @at(pairs[later].neighbor, column)
    }

    next.put(lane, pair.column, pair.color)
    next.put(pair.neighbor, pair.column, pair.color)
  }

  next
}

fn Street.walk(edit self, lane: Int) {
  require @has_lane(lane)
  claim every color: Color { @count(color) == old @count(color) }

  steps_left = if @lanes[lane].heading is :west { 1 } else { @length - 1 }
  @lanes[lane].spots.rotate_left(steps_left)
}

pub fn Street.put(edit self, lane: Int, column: Int, spot: Color?) {
  require @has_lane(lane), 0 <= column < @length
  claim every color: Color {
    @count(color) == old @count(color) - Int(old @at(lane, column) == color) + Int(spot == color)
  }

  @lanes[lane].spots[column] = spot
}
