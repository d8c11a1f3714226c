// The hopeful search, for streets too large to survey. At each depth it keeps only the streets that
// look closest to matching, so it gets much further, but may miss the shortest route or all of
// them.
import ./color { Color }
import ./route { Trail, solves }
import ./street { Street }

pub type Scout {
  pub readonly start: Street,
  pub readonly color: Color,
  pub readonly depth: Int = 0,
  seen: Set<Street>,
  layer: List<Trail>,
}
  claim every trail in @layer { trail.is_from(@start) }

pub fn Scout.new(start: Street, color: Color) -> Scout {
  claim result.start == start and result.color == color

  Scout { start, color, seen: Set.of([start]), layer: [Trail { street: start }] }
}

pub fn Scout.is_stuck(self) -> Bool { @layer.is_empty() }

// Goes one move deeper, and keeps the best `width` streets. Returns a route if it comes on one.
pub fn Scout.step(edit self, width: Size) -> List<Int>? {
  claim @start == old @start and @color == old @color
  claim if result is some(route) { solves(@start, route, @color) }

  var next_layer = List<Trail>()
  for trail in @layer {
    for lane in 0..trail.street.lanes.size {
      next = trail.extended(lane)
      if next.street.is_all(@color) { return next.route }
      if @seen.has(next.street) { continue }
      @seen.add(next.street)
      next_layer.push(next)
    }
  }

  color = @color
  next_layer.sort_by(trail => distance(trail.street, color))
  next_layer.truncate(width)
  @layer = next_layer
  @depth += 1
  none
}

// A pair takes at most one umbrella from each wrong color, so the larger count matters most.
fn distance(street: Street, color: Color) -> Int {
  (first, second) = color.others()
  (one, other) = (street.count(first), street.count(second))
  2 * max(one, other) + min(one, other)
}
