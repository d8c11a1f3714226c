// Hints for the game that's being played.
import ./playing
import ./rules/color { Color }
import ./rules/hint_book { HintBook }
import ./rules/inquiry { Finding }
import ./rules/par { Par }
import ./rules/street { Street }
import ./searching

// A hint is about one street, and shows only while the game stands there.
var asked_about: Street? = none
var known = HintBook()

pub live is_asked = @asked_about == playing.game.street

// It's none until the search is over.
pub live hint = if @is_asked { @known.get(playing.game.street) } else { none }

pub live is_looking = @is_asked and @hint is none

pub live hinted_lane = if @hint is some(:follow(_, route, _)) { route.first() } else { none }

pub fn ask() {
  playing.stop_watching()
  if not playing.game.is_won() { @asked_about = playing.game.street }
}

// A search from partway along a route may not find the rest, so hints keep the workshop's routes.
pub fn learn(street: Street, color: Color, finding: Finding) {
  proved require finding.is_true_of(street, color)

  @known.learn(street, color, finding)
}

pub fn learn_par(street: Street, par: Par) {
  proved require par.is_true_of(street)

  @known.learn_par(street, par)
}

task answer {
  restart on @asked_about, playing.game.street

  if not @is_asked { @asked_about = none }
  street = copy (@asked_about else return)
  if @known.get(street) is not none { return }
  found = await searching.find_advice(street)
  @known.remember(street, found)
}
