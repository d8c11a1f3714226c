// Hints for the game that's being played.
import ./playing
import ./rules/advice { Advice }
import ./rules/street { Street }
import ./searching

// A hint is about one street, and shows only while the game stands there.
var asked_about: Street? = none
var known = Map<Street, Advice>()

pub live is_asked = @asked_about == playing.game.street

// It's none until the search is over.
pub live hint = if @is_asked { @known.get(playing.game.street) } else { none }

pub live hinted_lane = if @hint is some(:follow(_, route)) { route.first() } else { none }

pub fn ask() {
  if not playing.game.is_won() { @asked_about = playing.game.street }
}

task answer {
  restart on @asked_about, playing.game.street

  if not @is_asked { @asked_about = none }
  street = copy (@asked_about else return)
  if @known.has(street) { return }
  remember(street, await searching.find_advice(street))
}

// Every street along a route gets the rest of that route. Otherwise a later search could choose
// another, and someone who followed every hint might be led in circles.
fn remember(start: Street, answer: Advice) {
  @known[start] = answer
  :follow(color, route) = answer else return
  var street = copy start
  for done, lane in route {
    @known[street] = :follow(color, route[done..])
    street = street.advanced(lane)
  }
}
