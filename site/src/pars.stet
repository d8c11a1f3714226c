// The par of the street in play.
import ./address
import ./hints
import ./playing
import ./progress
import ./rules/limits { deep_limit }
import ./rules/par { Par, ParSearch }
import ./rules/par_book { ParBook }
import ./rules/promised
import ./rules/street { Street }
import ./wording

var known = ParBook()

// It's none while the search is going on, and a puzzle needs none.
pub live finding = @known.get(playing.level.street())

live best = progress.best(playing.level.street())

pub live moves = playing.level.as_puzzle()?.par else @finding?.moves_given(@best)

// A win stays known after the game has left it behind, or its best has been removed.
var winnable = Set<Street>()

live is_winnable = @winnable.has(playing.level.street())
  or @best is not none
  or playing.game.is_won()
  or hints.has_route

pub live sentence = wording.par(@finding, @best, @is_winnable)

// The page never doubts a street while it shows a win, or a way to one.
tested claim if @best is not none
    or playing.game.is_won()
    or hints.hinted_lane is not none
    or hints.advises_undo {
  not @sentence.contains("may have no answer")
}

// Nor does it leave par undecided beside a best that it says can't be beaten.
tested claim if @best is some(best) { not @sentence.contains("at least {best} ") }

pub fn learn(street: Street, par: Par) {
  proved require par.is_true_of(street) and par.surveyed_enough(street, promised.deep_size)

  @known.remember(street, par)
  hints.learn_par(street, par)
}

task note_win {
  restart on playing.level, @is_winnable

  if @is_winnable { @winnable.add(playing.level.street()) }
}

task work_out {
  run while not address.is_in_workshop
  restart on playing.level

  :custom(street) = copy playing.level else return
  if @known.get(street) is not none { return }
  var search = ParSearch(street, deep_limit)
  loop {
    // The player is waiting for a hint and not for this, so a hint's search goes first.
    if not hints.is_searching and search.work() is some(par) { return learn(street, par) }
    await sleep(1ms)
  }
}
