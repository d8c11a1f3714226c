// The sentences in which the page describes a street.
import ./rules/advice { Advice }
import ./rules/color { Color }
import ./rules/street { Heading, Lane }

pub fn moves(count: Int) -> Text { count.with_noun("move", "moves") }

pub fn way(heading: Heading) -> Str {
  if heading is :east { "right" } else { "left" }
}

pub fn spot(umbrella: Color?) -> Text { umbrella?.name else "gap" }

pub fn lane(lane: Lane) -> Text {
  spots = lane.spots.map(it => spot(it)).join(", ")
  "Walks {way(lane.heading)}: {spots}"
}

pub fn hint(advice: Advice) -> Text {
  match advice {
    :follow(color, route) => {
      first = route.first() else return "The street is all {color.name} already."
      "Advance lane {first + 1}. That leads to all {color.name} in {moves(route.size)}."
    }
    :all_impossible => "The remainders prove that every color is impossible here."
    :ran_out => "The search tried every arrangement that follows from here, and found no route."
    :undecided => "Undecided. The search gave up before it found a route, but there may be one."
  }
}
