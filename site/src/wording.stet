// The sentences in which the page describes a street.
import ./rules/color { Color }
import ./rules/street { Heading, Lane }

pub fn moves(count: Int) -> Text { count.with_noun("move", "moves") }

pub fn way(heading: Heading) -> Str {
  if heading is :east { "right" } else { "left" }
}

pub fn spot(umbrella: Color?) -> Text { umbrella?.name else "gap" }

pub fn lane(lane: Lane) -> Text {
  spots = lane.spots.map(it => spot(it)).join(", ")
  "Walks {way(lane.heading)}: {spots}"
}
