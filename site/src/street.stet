// A street of umbrellas, and the one move that can be made in it.
import ./color { Color, blend }

pub const min_lanes = 2
pub const max_lanes = 5
pub const min_length = 3
pub const max_length = 8

// East is to the right in the picture.
pub type Heading = east | west

// A spot that's none is a gap.
pub data Lane { heading: Heading, spots: List<Color?> }

// The lanes run from top to bottom, and each has `length` spots, from left to right.
pub type Street { pub readonly length: Int, pub readonly lanes: List<Lane> }
  claim min_length <= @length <= max_length and min_lanes <= @lanes.size <= max_lanes
  claim every lane in @lanes { lane.spots.size == @length }

// Two umbrellas that brush in a move: the one that has walked to `column`, and the one that stands
// beside it in the lane `neighbor`. Both turn `color`.
pub data Pair { column: Int, neighbor: Int, color: Color }

// Returns none unless there's a fit number of lanes, and they all have one fit length.
pub fn Street.of(take lanes: List<Lane>) -> Street? {
  length = (try lanes.first()).spots.size
  if not (min_lanes <= lanes.size <= max_lanes and min_length <= length <= max_length) {
    return none
  }

  if lanes.any(lane => lane.spots.size != length) { return none }
  Street { length, lanes }
}

pub fn Street.has_lane(self, lane: Int) -> Bool { 0 <= lane < @lanes.size }

// The umbrella in a spot. There's none in a gap, or on the sidewalk beyond the outer lanes.
pub fn Street.at(self, lane: Int, column: Int) -> Color? {
  require 0 <= column < @length

  if @has_lane(lane) { @lanes[lane].spots[column] } else { none }
}

pub fn Street.count(self, color: Color) -> Int {
  @lanes.sum(lane => lane.spots.count(spot => spot == color))
}

// Whether there are umbrellas, and all of them are this color.
pub fn Street.is_all(self, color: Color) -> Bool {
  (first, second) = color.others()
  @count(color) > 0 and @count(first) == 0 and @count(second) == 0
}

// The color of the whole street, if it matches.
pub fn Street.matching_color(self) -> Color? {
  claim every color: Color { (result == color) == @is_all(color) }

  Color.all.first_where(color => @is_all(color))
}

// The column from which a lane's next step brings a walker to `column`.
pub fn Street.column_behind(self, lane: Int, column: Int) -> Int {
  require @has_lane(lane), 0 <= column < @length

  match @lanes[lane].heading {
    :east => if column == 0 { @length - 1 } else { column - 1 }
    :west => if column == @length - 1 { 0 } else { column + 1 }
  }
}

// The umbrella that a lane's next step brings to `column`, in the color that it has now.
fn Street.arrival(self, lane: Int, column: Int) -> Color? {
  require @has_lane(lane), 0 <= column < @length

  @at(lane, @column_behind(lane, column))
}

// An umbrella that has another color on both sides pairs with the upper one alone.
fn Street.pair_at(self, lane: Int, column: Int) -> Pair? {
  require @has_lane(lane), 0 <= column < @length

  walker = @arrival(lane, column)
  if blend(walker, @at(lane - 1, column)) is some(color) {
    return Pair { column, neighbor: lane - 1, color }
  }

  Pair { column, neighbor: lane + 1, color: try blend(walker, @at(lane + 1, column)) }
}

// The pairs that would brush if this lane advanced, from left to right.
pub fn Street.pairs(self, lane: Int) -> List<Pair> {
  require @has_lane(lane)

  var pairs = List<Pair>()
  for column in 0..@length {
    if @pair_at(lane, column) is some(pair) { pairs.push(pair) }
  }

  pairs
}

// The street after one move: the lane takes a step around its loop, and each pair turns.
pub fn Street.advanced(self, lane: Int) -> Street {
  require @has_lane(lane)

  var next = copy self
  next.walk(lane)
  for pair in @pairs(lane) {
    next.put(lane, pair.column, pair.color)
    next.put(pair.neighbor, pair.column, pair.color)
  }

  next
}

fn Street.walk(edit self, lane: Int) {
  require @has_lane(lane)

  steps_left = if @lanes[lane].heading is :west { 1 } else { @length - 1 }
  @lanes[lane].spots.rotate_left(steps_left)
}

pub fn Street.put(edit self, lane: Int, column: Int, spot: Color?) {
  require @has_lane(lane), 0 <= column < @length

  @lanes[lane].spots[column] = spot
}
