// The game that's being played.
import router
import ./address
import ./chimes
import ./hints
import ./kept_game
import ./paint/scene { Stride }
import ./progress
import ./rules/game { Game }
import ./rules/level { Level }
import ./rules/street { Street }

const watched_move_time = 1.3s

// What the tab had kept when the page loaded.
var restored = kept_game.load()

// The puzzle for an address that names no street. It's chosen once, and outlasts a reload, so that
// the page doesn't move on by itself when the puzzle is solved.
var default_puzzle = @restored.default_puzzle else progress.first_unsolved()

pub var level = level_at_loading()
pub var game = game_at_loading(@level)

pub live best = progress.best(@level.street())

// A move counts at once, and the picture catches up. So no press is lost to an animation.
pub var stride: Stride? = none

fn addressed_level() -> Level {
  if address.place is :playing(named) { named } else { :puzzle(@default_puzzle) }
}

// The workshop's address names no street, so the game that was waiting behind it goes on waiting.
fn level_at_loading() -> Level {
  if address.is_in_workshop and @restored.play is some((kept, _)) {
    kept
  } else {
    addressed_level()
  }
}

fn game_at_loading(opened: Level) -> Game {
  if @restored.play is some((kept, attempt)) and kept == opened {
    attempt
  } else {
    Game(opened.street())
  }
}

task keep_game {
  restart on @level, @game, router.url

  loop {
    kept_game.save(@level, @game, @default_puzzle)

    // Back can wake this page as it was, after a later one in the tab has saved its own game.
    await Window.wait_for(["pageshow"])
  }
}

task follow_address {
  restart on address.place

  if address.is_in_workshop {
    play_out.stop()
    return
  }

  named = addressed_level()
  if named != @level { open(named) }
}

fn open(chosen: Level) {
  @level = chosen
  start_over()
}

pub fn try_out(street: Street) {
  open(:custom(street))
  router.push(@level.address())
}

// Opens a street, and plays a route in it until the player takes over.
pub fn watch(street: Street, route: [Int]) {
  try_out(street)
  play_out(route)
}

pub live is_watching = play_out.running

pub fn stop_watching() { play_out.stop() }

action play_out(route: List<Int>) {
  restart if running

  for lane in route {
    await sleep(watched_move_time)
    make_move(lane, is_watched: true)
  }
}

pub fn advance(lane: Int) {
  play_out.stop()
  make_move(lane)
}

fn make_move(lane: Int, is_watched: Bool = false) {
  before = copy @game.street
  if not @game.advance(lane, is_watched: is_watched) { return }
  hints.forget_way_back()
  chimes.play_move(before.pairs(lane))
  @stride = Stride { before, lane, started: Clock.monotonic() }

  color = @game.street.matching_color() else return
  chimes.play_win(color)
  progress.record(@game)
}

pub fn undo() {
  play_out.stop()

  // A hint about the way back goes along with an Undo. This has to be read first, since there's no
  // hint once the game has left the street that was asked about.
  keeps_hint = hints.is_about_way_back
  lane = @game.undo() else return
  if keeps_hint { hints.follow_game() }
  @stride = Stride { before: @game.street, lane, started: Clock.monotonic(), is_undo: true }
}

pub fn start_over() {
  play_out.stop()
  @game = Game(@level.street())
  @stride = none
  hints.forget_way_back()
}
