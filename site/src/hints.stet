// Hints for the game that's being played.
import ./address
import ./playing
import ./rules/color { Color }
import ./rules/guidance { guide, knows_a_win }
import ./rules/hint_book { HintBook }
import ./rules/inquiry { Finding }
import ./rules/par { Par }
import ./rules/promised
import ./rules/street { Street }
import ./searching

// A hint is about one street, and shows only while the game stands there.
var asked_about: Street? = none
var known = HintBook()

live is_asked = @asked_about == playing.game.street

pub live hint = if @is_asked { guide(@known, playing.game) } else { none }

live to_search: Street? = match @hint {
  some(:looking(:street_in_play)) => playing.game.street
  some(:looking(:earlier(street))) => street
  else => none
}

// Whether the player is waiting for a search of any kind.
pub live is_searching = @hint is some(:looking(_))

// Whether no route was found from the street in play, so that the hint is about the earlier ones.
// It may have its answer, or still be searching.
pub live is_about_way_back =
  @hint is some(:undo(_, _) | :unwinnable | :undecided(_) | :looking(:earlier(_) | :sweep))

pub live advises_undo = @hint is some(:undo(_, _))

pub live hinted_lane = if @hint is some(:follow(_, route, _)) { route.first() } else { none }

// Whether a route is known from any position of the game, and not just the one in play.
pub live has_route_anywhere = knows_a_win(@known, playing.game)

pub fn ask() {
  playing.stop_watching()
  if playing.game.is_won() { return }
  follow_game()

  // The page scrolls now or never, so that no button moves from under a finger later.
  Window.scroll_into_view("hint-room")
}

// Makes the hint about where the game stands now.
pub fn follow_game() { @asked_about = playing.game.street }

// The way back depends on the moves, so it goes even if the umbrellas stand as they did.
pub fn forget_way_back() {
  if @is_about_way_back or @is_searching { @asked_about = none }
}

// A search from partway along a route may not find the rest, so hints keep the workshop's routes.
pub fn learn(street: Street, color: Color, finding: Finding) {
  proved require finding.is_true_of(street, color)

  @known.learn(street, color, finding)
}

pub fn learn_par(street: Street, par: Par) {
  proved require par.is_true_of(street) and par.surveyed_enough(street, promised.deep_size)

  @known.learn_par(street, par)
}

task forget_question {
  restart on @is_asked

  if not @is_asked { @asked_about = none }
}

task search {
  // Looking back can take many searches, which would slow the workshop's own.
  run while not (@is_about_way_back and address.is_in_workshop)
  restart on @to_search

  street = copy (@to_search else return)
  found = await searching.find_advice(street)
  @known.remember(street, found)
}

task sweep_back {
  run while @hint is some(:looking(:sweep)) and not address.is_in_workshop
  restart on playing.game

  game = copy playing.game
  brink = await searching.find_brink(game)
  @known.learn_brink(game, brink)
}
