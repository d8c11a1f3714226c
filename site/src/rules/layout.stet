// The ways in which someone can change a street that they're laying out.
import random
import ./color { Color }
import ./remainders
import ./street { Heading, Lane, Street }

// Paints a spot, or clears it if it has that color already.
pub fn dabbed(start: Street, lane: Int, column: Int, brush: Color?) -> Street {
  require start.has_lane(lane), 0 <= column < start.length
  claim result.has_shape_of(start)
  claim every row in 0..start.lanes.size {
    every spot in 0..start.length {
      before = start.at(row, spot)
      result.at(row, spot)
        == if row != lane or spot != column {
          before
        } else if before == brush {
          none
        } else {
          brush
        }
    }
  }

  var next = copy start
  next.put(lane, column, if start.at(lane, column) == brush { none } else { brush })
  next
}

fn opposite(heading: Heading) -> Heading {
  if heading is :east { :west } else { :east }
}

fn rebuilt(take lanes: List<Lane>) -> Street {
  Street.of(lanes) else panic("an edit changed the street's size")
}

pub fn turned_about(start: Street, lane: Int) -> Street {
  require start.has_lane(lane)
  claim result.lanes.size == start.lanes.size
  claim every row, before in start.lanes {
    result.lanes[row].spots == before.spots
      and (result.lanes[row].heading != before.heading) == (row == lane)
  }

  var lanes = copy start.lanes
  lanes[lane].heading = opposite(lanes[lane].heading)
  rebuilt(lanes)
}

pub fn emptied(start: Street) -> Street {
  rebuilt(start.lanes.map(lane => Lane { ..lane, spots: List.filled(start.length, none) }))
}

// Adds or drops lanes at the bottom and spots at the right. It's none if no street is that size.
pub fn resized(start: Street, lane_count: Size, length: Size) -> Street? {
  claim (result is not none) == (2 <= lane_count <= 5 and 3 <= length <= 8)

  // All that still fits is kept, and the new spots are gaps.
  claim if result is some(street) {
    street.lanes.size == lane_count
      and street.length == length
      and (every row in 0..lane_count {
        (not start.has_lane(row) or street.lanes[row].heading == start.lanes[row].heading)
          and (every column in 0..length {
            street.at(row, column)
              == if column < start.length { start.at(row, column) } else { none }
          })
      })
  }

  var lanes = List<Lane>()
  for row in 0..lane_count {
    heading = if start.has_lane(row) {
      start.lanes[row].heading
    } else {
      opposite(lanes[row - 1].heading)
    }

    spots: List<Color?> = List.filled_by(length, column => if column < start.length {
      start.at(row, column)
    } else {
      none
    })

    lanes.push(Lane { heading, spots })
  }

  Street.of(lanes)
}

// A new crowd for the same lanes. It doesn't match yet, and the remainders allow some color.
pub fn shuffled(start: Street, seed: u32) -> Street {
  var dice = random.new(seed)
  loop {
    var next = copy start
    for lane in 0..start.lanes.size {
      // Half of the draws are past the last color, and leave a gap.
      for column in 0..start.length { next.put(lane, column, Color.all.get(dice.below(6))) }
    }

    if is_playable(next) and Color.all.any(color => not remainders.rule_out(next, color)) {
      return next
    }
  }
}

// Whether there are two colors to brush together.
pub fn is_playable(street: Street) -> Bool {
  Color.all.count(color => street.count(color) > 0) >= 2
}
