// The address says what the page shows, so Back, Reload and links all work.
import router
import ./rules/level { Level }

pub type Place = front_door | playing(Level) | broken_link

pub live place = read_place()

fn read_place() -> Place {
  if router.query("puzzle") is some(number) { return place_of(level.from_number(number)) }
  if router.query("street") is some(code) { return place_of(level.from_code(code)) }
  :front_door
}

fn place_of(named: Level?) -> Place {
  if named is some(found) { :playing(found) } else { :broken_link }
}
