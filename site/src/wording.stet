// The sentences in which the page describes a street.
import ./rules/advice { Advice }
import ./rules/color { Color }
import ./rules/inquiry { Finding }
import ./rules/remainders { remainder }
import ./rules/street { Heading, Lane, Street }

pub fn moves(count: Int) -> Text { count.with_noun("move", "moves") }

pub fn way(heading: Heading) -> Str {
  if heading is :east { "right" } else { "left" }
}

pub fn spot(umbrella: Color?) -> Text { umbrella?.name else "gap" }

pub fn lane(lane: Lane) -> Text {
  spots = lane.spots.map(it => spot(it)).join(", ")
  "Walks {way(lane.heading)}: {spots}"
}

pub fn hint(advice: Advice) -> Text {
  match advice {
    :follow(color, route) => {
      first = route.first() else return "The street is all {color.name} already."
      "Advance lane {first + 1}. That leads to all {color.name} in {moves(route.size)}."
    }
    :all_impossible => "The remainders prove that every color is impossible here."
    :ran_out => "The search tried every arrangement that follows from here, and found no route."
    :undecided => "Undecided. The search gave up before it found a route, but there may be one."
  }
}

pub fn verdict(finding: Finding) -> Text {
  claim (result == "Impossible") == (finding is :impossible)
  claim (result == "Undecided") == (finding is :undecided(_))

  match finding {
    :impossible => "Impossible"
    :shortest(route) | :reachable(route, _) => moves(route.size)
    :ran_out(_) => "No route found"
    :undecided(_) => "Undecided"
  }
}

// The grounds for a verdict.
pub fn reason(finding: Finding, street: Street, color: Color) -> Text {
  match finding {
    :impossible => {
      (one, other) = color.others()
      "{one.title}'s remainder is {remainder(street, one)} and {other.name}'s is {remainder(street, other)}, so they can never both run out."
    }
    :shortest(route) if route.is_empty() => "The street is all {color.name} already."
    :shortest(route) => "{lanes(route)} No route is shorter."
    :reachable(route, fewest) =>
      "{lanes(route)} The shortest route is undecided, but takes at least {moves(fewest)}."
    :ran_out(_) if Color.all.all(it => street.count(it) == 0) => "There are no umbrellas yet."
    :ran_out(seen) => "The remainders allow it, but the search tried every arrangement that follows from this one ({seen.with_commas()} in all)."
    :undecided(fewest) => "The remainders allow it, but the search gave up. If there's a route, it takes at least {moves(fewest)}."
  }
}

fn lanes(route: [Int]) -> Text {
  numbers = route.map(index => "{index + 1}").join(", ")
  "Advance {numbers}."
}
