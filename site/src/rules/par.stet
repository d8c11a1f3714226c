// A street's par is the fewest moves from its start to any one color. It's worked out a little at a
// time, so that the page can go on drawing.
import ./arrangements { has_arrangements_in_all, has_arrangements_within }
import ./color { Color }
import ./remainders
import ./route { follow, has_no_route, has_no_win_under, solves }
import ./street { Street }
import ./survey { Survey, nothing_is_nearer, survey_steps_at_once }

pub type Par =
  | known(color: Color, route: List<Int>)
  | matched
  // The remainders rule out every color.
  | ruled_out
  // The survey saw every street that this one leads to.
  | ran_out(seen: Int)
  // The survey gave up. If there's a route, it has at least `fewest` moves.
  | undecided(fewest: Int)

// Everything that the page tells the player of a par.
pub spec fn Par.is_true_of(self, street: Street) -> Bool {
  (self is :matched) == (any color: Color { street.is_all(color) })
    and (self is :ruled_out) == (every color: Color { remainders.rule_out(street, color) })
    and match self {
      :known(color, route) => solves(street, route, color) and has_no_win_under(street, route.size)
      :matched => true
      :ruled_out => every color: Color { has_no_route(street, color) }
      :ran_out(seen) => (every color: Color { has_no_route(street, color) })
        and has_arrangements_in_all(street, seen)
      :undecided(fewest) => has_no_win_under(street, fewest)
    }
}

// As for a Finding: whether it's settled, or the survey gave up only after `count` arrangements,
// all within the "at least" figure.
pub spec fn Par.surveyed_enough(self, street: Street, count: Int) -> Bool {
  if self is :undecided(fewest) { has_arrangements_within(street, count, fewest) }
}

// The par, if the search found it.
pub fn Par.moves(self) -> Int? {
  claim (result is not none) == (self is :known(_, _))

  // Some route wins in that many moves, and none in fewer.
  claim every street: Street {
    if @is_true_of(street) and result is some(moves) { has_par(street, moves) }
  }

  if self is :known(_, route) { route.size } else { none }
}

// The figure that the page shows as par, to a player who has this best.
pub fn Par.moves_given(self, best: Int?) -> Int? {
  claim if @moves() is not none { result == @moves() }
  claim if self is :undecided(fewest) { (result is not none) == (best == fewest) }

  // It's exact, as long as the best is the length of a win.
  claim every street: Street {
    if @is_true_of(street) and (if best is some(won) { has_win_in(street, won) }) {
      if result is some(moves) { has_par(street, moves) }
    }
  }

  if self is :undecided(fewest) and best == fewest { best } else { @moves() }
}

pub spec fn has_win_in(street: Street, moves: Int) -> Bool {
  any route: List<Int> {
    route.size == moves and (any color: Color { solves(street, route, color) })
  }
}

pub spec fn has_par(street: Street, moves: Int) -> Bool {
  has_no_win_under(street, moves) and has_win_in(street, moves)
}

// The par that a shortest route gives.
pub fn by_route(street: Street, route: [Int]) -> Par {
  proved require any color: Color { solves(street, route, color) }
  proved require has_no_win_under(street, route.size) and street.matching_color() is none
  claim result.is_true_of(street) and result.moves() == route.size

  color = follow(street, route).matching_color() else panic("the route doesn't win")
  proof remainders.a_route_keeps_the_ruling(street, route, color)
  :known(color, route)
}

type Stage = surveying(Survey) | finished(Par)

// It gives up once it has seen `limit` arrangements.
pub type ParSearch { pub readonly street: Street, pub readonly limit: Int, stage: Stage }
  claim match @stage {
    :surveying(survey) => survey.start == @street
      and survey.goal is :any_color
      and (any color: Color { not remainders.rule_out(@street, color) })
    :finished(par) => par.is_true_of(@street) and par.surveyed_enough(@street, @limit)
  }

pub fn ParSearch.new(street: Street, limit: Int) -> ParSearch {
  claim result.street == street and result.limit == limit

  stage: Stage = if street.matching_color() is not none {
    :finished(:matched)
  } else if Color.all.all(color => remainders.rule_out(street, color)) {
    prove every color: Color { has_no_route(street, color) } by {
      remainders.a_ruled_out_color_has_no_route(street, color)
    }

    :finished(:ruled_out)
  } else {
    :surveying(Survey(street, :any_color))
  }

  ParSearch { street, limit, stage }
}

// No more calls of `work` than this are left before there's an answer.
pub spec fn ParSearch.work_left(self) -> Int {
  claim result >= 0

  if @stage is :surveying(survey) { 1 + max(0, survey.steps_left(@limit)) } else { 0 }
}

// Does a little more of the work, and returns the answer once there is one.
pub fn ParSearch.work(edit self) -> Par? {
  claim @street == old @street and @limit == old @limit
  claim if result is some(par) {
    par.is_true_of(@street) and par.surveyed_enough(@street, @limit)
  }

  // So a search always comes to an answer.
  claim terminates
  claim result is not none or @work_left() < old @work_left()

  answer = match edit @stage {
    :surveying(survey) => survey_on(edit survey, @limit)
    :finished(par) => return par
  }

  if answer is some(par) { @stage = :finished(par) }
  none
}

fn survey_on(edit survey: Survey, limit: Int) -> Par? {
  proved require survey.goal is :any_color

  for _ in 0..survey_steps_at_once {
    match survey.step() {
      :found(route) => return by_route(survey.start, route)
      :exhausted => return :ran_out(survey.seen_count())
      :unfinished => {}
    }

    if survey.seen_count() >= limit {
      proof nothing_is_nearer(survey)
      return :undecided(survey.depth + 1)
    }
  }

  none
}
