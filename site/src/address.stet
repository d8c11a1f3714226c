// The address says what the page shows, so Back, Reload and links all work.
import router
import ./rules/level { Level }

pub type Place = front_door | playing(Level) | workshop | broken_link

pub const workshop: Href = "?workshop=open"

pub live place = read_place()
pub live is_in_workshop = @place is :workshop

fn read_place() -> Place {
  if router.query("puzzle") is some(number) { return place_of(level.from_number(number)) }
  if router.query("street") is some(code) { return place_of(level.from_code(code)) }
  if router.query("workshop") is not none { :workshop } else { :front_door }
}

fn place_of(named: Level?) -> Place {
  if named is some(found) { :playing(found) } else { :broken_link }
}
