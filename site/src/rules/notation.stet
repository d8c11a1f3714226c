// A street as a short text, for links and for the list of puzzles.
//
// Hyphens part the lanes. Each is E or W for its heading, and then r, y, b or _ for each spot, as
// in "Er_y-W_b_".
import ./color { Color }
import ./street { Heading, Lane, Street }

table letter(spot: Color?) -> Str {
  none          => "_"
  some(:red)    => "r"
  some(:yellow) => "y"
  some(:blue)   => "b"
}

pub fn write(street: Street) -> Text { street.lanes.map(lane => write_lane(lane)).join("-") }

fn write_lane(lane: Lane) -> Text {
  heading = if lane.heading is :east { "E" } else { "W" }
  heading + lane.spots.map(spot => letter(spot)).join("")
}

pub fn parse(code: Str) -> Street? {
  var lanes = List<Lane>()
  for part in code.split('-') { lanes.push(try parse_lane(part)) }
  Street.of(lanes)
}

fn parse_lane(code: [u8]) -> Lane? {
  heading: Heading = match try code.first() {
    'E' => :east
    'W' => :west
    else => return none
  }

  var spots = List<Color?>()
  for byte in code[1..] {
    spots.push(match byte {
      '_' => none
      'r' => :red
      'y' => :yellow
      'b' => :blue
      else => return none
    })
  }

  Lane { heading, spots }
}
