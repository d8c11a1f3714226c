// The hopeful search, for streets too large to survey. At each depth it keeps only the streets that
// look closest to matching, so it gets much further, but may miss the shortest route or all of
// them.
import ./color { Color }
import ./route { Trail, solves }
import ./street { Street }

pub type Scout {
  pub readonly start: Street,
  pub readonly color: Color,
  pub readonly depth: Int = 0,
  seen: Set<Street>,
  layer: List<Trail>,
}
  claim every trail in @layer { trail.is_from(@start) and trail.route.size == @depth }

pub fn Scout.new(start: Street, color: Color) -> Scout {
  claim result.start == start and result.color == color
  claim result.depth == 0 and not result.is_stuck()

  Scout { start, color, seen: Set.of([start]), layer: [Trail { street: start }] }
}

pub fn Scout.is_stuck(self) -> Bool {
  claim result == (@layer.size == 0)

  @layer.is_empty()
}

spec fn has_trail_to(trails: [Trail], street: Street) -> Bool {
  any trail in trails { trail.street == street }
}

spec fn is_passed(seen: Set<Street>, color: Color, street: Street) -> Bool {
  seen.has(street) and not street.is_all(color)
}

spec fn Scout.can_step_to(self, street: Street) -> Bool {
  any trail in @layer {
    any lane in 0..trail.street.lanes.size { trail.street.advanced(lane) == street }
  }
}

// Goes one move deeper, and keeps the best `width` streets. Returns a route if it comes on one.
pub fn Scout.step(edit self, width: Size) -> List<Int>? {
  claim @start == old @start and @color == old @color
  claim if result is some(route) { solves(@start, route, @color) and route.size == @depth + 1 }
  claim @depth == old @depth + Int(result is none)

  // No winning move is overlooked, and no new street is dropped while there's room for it.
  claim if result is none {
    every trail in old @layer {
      every lane in 0..trail.street.lanes.size {
        next = trail.street.advanced(lane)
        not next.is_all(@color)
          and ((old @seen).has(next) or @layer.size == width or has_trail_to(@layer, next))
      }
    }
  }

  // It passes over only the streets that it has really come to.
  claim every street in @seen { (old @seen).has(street) or (old self).can_step_to(street) }

  var next_layer = List<Trail>()
  for done, trail in @layer {
    invariant every street in @seen { (old @seen).has(street) or has_trail_to(next_layer, street) }
    invariant every earlier in @layer[..done] {
      every tried in 0..earlier.street.lanes.size {
        is_passed(@seen, @color, earlier.street.advanced(tried))
      }
    }

    for lane in 0..trail.street.lanes.size {
      invariant every street in @seen {
        (old @seen).has(street) or has_trail_to(next_layer, street)
      }

      invariant every earlier in @layer[..done] {
        every tried in 0..earlier.street.lanes.size {
          is_passed(@seen, @color, earlier.street.advanced(tried))
        }
      }

      invariant every tried in 0..lane { is_passed(@seen, @color, trail.street.advanced(tried)) }

      next = trail.extended(lane)
      if next.street.is_all(@color) { return next.route }
      if @seen.has(next.street) { continue }
      @seen.add(next.street)
      next_layer.push(next)
    }
  }

  color = @color
  next_layer.sort_by(trail => distance(trail.street, color))
  next_layer.truncate(width)
  @layer = next_layer
  @depth += 1
  none
}

// The scout after one more step, unless that step finds a route.
pub fn Scout.after_step(self, width: Size) -> Scout? {
  var next = copy self
  if next.step(width) is none { next } else { none }
}

// The scout after so many steps, unless one of them finds a route.
pub spec fn after_steps(start: Street, color: Color, width: Size, steps: Int) -> Scout? {
  if steps <= 0 { return Scout(start, color) }
  (try after_steps(start, color, width, steps - 1)).after_step(width)
}

// Whether a scout comes on no route in `depth` steps, or has nowhere to go before that.
pub spec fn finds_nothing(start: Street, color: Color, width: Size, depth: Int) -> Bool {
  any steps: Int {
    after_steps(start, color, width, steps) is some(scout) and (steps >= depth or scout.is_stuck())
  }
}

// A pair takes at most one umbrella from each wrong color, so the larger count matters most.
fn distance(street: Street, color: Color) -> Int {
  (first, second) = color.others()
  (one, other) = (street.count(first), street.count(second))
  2 * max(one, other) + min(one, other)
}
