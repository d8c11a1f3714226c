// Gathers every arrangement that follows from a street, nearest first, unless one of them wins. It
// keeps no routes, and so can go back a move without trying anything twice.
import ./arrangements {
  a_move_follows, follows_from, leads_to_at_least, what_follows_later_follows,
}
import ./route { AnyRoute, end_of, is_lost }
import ./street { Street }

// This many steps of a flood take about a frame.
pub const flood_steps_at_once = 500

pub type Step = found_a_win | exhausted | unfinished

pub type Flood {
  pub readonly start: Street,
  seen: Set<Street>,
  // Every move has been tried from the first so many that were seen.
  pub readonly tried: Int,
}
  claim @seen.has(@start) and 0 <= @tried <= @seen.size
  claim every street in @seen {
    follows_from(@start, street) and street.matching_color() is none
  }
  claim every index in 0..@tried {
    street = @seen.key_at(index)
    every lane in 0..street.lanes.size { @seen.has(street.advanced(lane)) }
  }

pub fn Flood.new(start: Street) -> Flood {
  require start.matching_color() is none
  claim result.start == start and result.tried == 0

  Flood { start, seen: Set.of([start]), tried: 0 }
}

pub fn Flood.seen_count(self) -> Int {
  claim leads_to_at_least(@start, result) and result >= @tried

  prove @seen.keys().all_distinct(it => it)
  @seen.size
}

// Tries every move from one more street.
pub fn Flood.step(edit self) -> Step {
  claim @start == old @start
  claim @tried == old @tried + Int(result is :unfinished)
  claim if result is :exhausted { is_lost(@start) }

  if @tried == @seen.size {
    prove every route: List<Int> { @seen.has(end_of(@start, route)) } by { has_seen(self, route) }
    prove every route: AnyRoute { @seen.has(end_of(@start, route.lanes)) }

    return :exhausted
  }

  street = copy @seen.key_at(@tried)
  for lane in 0..street.lanes.size {
    // What has been seen keeps its place, and each move that has been tried leads to some of it.
    invariant @seen.size >= old @seen.size and (every kept in old @seen { @seen.has(kept) })
    invariant every index in 0..=@tried { @seen.key_at(index) == (old @seen).key_at(index) }
    invariant every earlier in 0..lane { @seen.has(street.advanced(earlier)) }

    proof a_move_follows(@start, street, lane)
    next = street.advanced(lane)
    if @seen.has(next) { continue }
    if next.matching_color() is not none { return :found_a_win }
    @seen.add(next)
  }

  @tried += 1
  :unfinished
}

// Starts from the street before instead, which this lane led on from.
pub fn Flood.go_back(edit self, earlier: Street, lane: Int) {
  require earlier.has_lane(lane), earlier.advanced(lane) == @start, earlier.matching_color() is none
  claim @start == earlier and @tried == old @tried

  proof what_follows_later_follows(earlier, [lane])
  @start = earlier
  @seen.add(earlier)
}

// Once every move has been tried, no route leads out of what has been seen.
proof fn has_seen(flood: Flood, route: [Int]) {
  require flood.tried == flood.seen.size
  claim flood.seen.has(end_of(flood.start, route))

  if route.size > 0 { has_seen(flood, route[..route.size - 1]) }
}
