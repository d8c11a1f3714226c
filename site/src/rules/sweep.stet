// Finds where a game's dead end begins, by going back from the street in play. All that follows
// from a street follows from the one before it too, so one flood serves for the whole game.
import ./arrangements { leads_to_at_least, near_arrangements_follow }
import ./color { Color }
import ./flood { Flood, flood_steps_at_once }
import ./game { Game }
import ./par { ParSearch }
import ./route { has_no_win_under, is_lost, solves }
import ./street { Street }

// The game's last street that isn't shown to be lost, which it stood at after `done` moves.
pub type Brink =
  | winnable(done: Size, color: Color, route: List<Int>)
  // Too many arrangements follow from it.
  | undecided(done: Size)
  | all_lost

// How many moves led to the first street that's shown to be lost. That may be one more than were
// played.
pub fn Brink.first_dead(self) -> Int {
  match self {
    :winnable(done, _, _) | :undecided(done) => done + 1
    :all_lost => 0
  }
}

pub spec fn Brink.is_true_of(self, game: Game, limit: Int) -> Bool {
  is_lost_after(game, @first_dead()) and match self {
    :winnable(done, color, route) => solves(game.street_after(done), route, color)
      and has_no_win_under(game.street_after(done), route.size)
    :undecided(done) => leads_to_at_least(game.street_after(done), limit)
    :all_lost => true
  }
}

spec fn is_lost_after(game: Game, done: Int) -> Bool {
  0 <= done <= game.moves.size + 1 and (done > game.moves.size or is_lost(game.street_after(done)))
}

// A flood keeps no routes, so once it has come on a win, a second search finds the way there.
type Stage = flooding(Flood) | routing(ParSearch) | finished(Brink)

// It gives up once it has seen `limit` arrangements.
pub type Sweep {
  pub readonly game: Game,
  pub readonly limit: Int,
  streets: List<Street>,
  // It has come back to the street after this many moves.
  done: Int,
  stage: Stage,
}
  claim @streets.size == @game.moves.size + 1
  claim every index in 0..@streets.size { @streets[index] == @game.street_after(index) }
  claim @done >= 0 and is_lost_after(@game, @done + 1)
  claim match @stage {
    :flooding(flood) => flood.start == @game.street_after(@done)
    :routing(search) => search.street == @game.street_after(@done) and search.limit == @limit
    :finished(brink) => brink.is_true_of(@game, @limit)
  }

pub fn Sweep.new(game: Game, limit: Int) -> Sweep {
  require not game.is_won()
  claim result.game == game and result.limit == limit

  stage = Stage.flooding(Flood(game.street))
  Sweep { game, limit, streets: game.streets(), done: game.moves.size, stage }
}

// No more calls of `work` than this are left before there's an answer.
pub spec fn Sweep.work_left(self) -> Int {
  claim result >= 0

  match @stage {
    :flooding(flood) => 3 * max(0, @limit) + 3 + @done + max(0, @limit - flood.tried)
    :routing(search) => 1 + search.work_left()
    :finished(_) => 0
  }
}

// Does a little more of the work, and returns the answer once there is one.
pub fn Sweep.work(edit self) -> Brink? {
  claim @game == old @game and @limit == old @limit
  claim if result is some(brink) { brink.is_true_of(@game, @limit) }

  // So a sweep always comes to an answer.
  claim terminates
  claim result is not none or @work_left() < old @work_left()

  next = match edit @stage {
    :flooding(flood) => flood_on(edit flood, edit @done, @streets, @game.moves, @limit)
    :routing(search) => route_on(edit search, @done)
    :finished(brink) => return brink
  }

  if next is some(stage) { @stage = stage }
  none
}

// These two return the next stage, if their search is over.
fn flood_on(
  edit flood: Flood,
  edit done: Int,
  streets: [Street],
  moves: [Int],
  limit: Int,
) -> Stage? {
  for _ in 0..flood_steps_at_once {
    match flood.step() {
      :found_a_win => return :routing(ParSearch(flood.start, limit))
      :exhausted => {
        if done == 0 { return :finished(:all_lost) }
        done -= 1
        flood.go_back(streets[done], moves[done])
      }
      :unfinished => if flood.seen_count() >= limit { return :finished(:undecided(done)) }
    }
  }

  none
}

fn route_on(edit search: ParSearch, done: Int) -> Stage? {
  match try search.work() {
    :known(color, route) => :finished(:winnable(done, color, route))
    :undecided(fewest) => {
      proof near_arrangements_follow(search.street, search.limit, fewest)
      :finished(:undecided(done))
    }
    else => panic("the flood's win has gone")
  }
}
