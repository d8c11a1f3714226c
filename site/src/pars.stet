// The par of the street in play.
import ./address
import ./hints
import ./playing
import ./progress
import ./rules/limits { deep_limit }
import ./rules/par { Par, ParSearch }
import ./rules/par_book { ParBook }
import ./rules/promised
import ./rules/street { Street }

var known = ParBook()

// It's none while the search is going on, and a puzzle needs none.
pub live answer = @known.get(playing.level.street())

pub live moves = playing.level.as_puzzle()?.par else @answer?.moves_given(playing.best)

pub fn learn(street: Street, par: Par) {
  proved require par.is_true_of(street) and par.surveyed_enough(street, promised.deep_size)

  @known.remember(street, par)
  hints.learn_par(street, par)
}

task work_out {
  run while not address.is_in_workshop
  restart on playing.level

  :custom(street) = copy playing.level else return
  if @known.get(street) is not none { return }
  var search = ParSearch(street, deep_limit)
  loop {
    // The player is waiting for a hint and not for this, so a hint's search goes first.
    if not hints.is_searching and search.work() is some(par) { return learn(street, par) }
    await sleep(1ms)
  }
}

// Either the win or the par may come first, and the win may be another tab's.
task save_for_star {
  restart on playing.level, @answer, playing.best

  par = copy (@answer else return)
  progress.note_par(playing.level.street(), par)
}
