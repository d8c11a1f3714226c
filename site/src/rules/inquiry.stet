// Finds out what can be said of one color in one street. The work is done a little at a time, so
// that the page can go on drawing.
import ./color { Color }
import ./remainders
import ./route { has_arrangements_in_all, has_no_route, has_no_route_under, solves }
import ./scout { Scout }
import ./street { Street }
import ./survey { Survey, nothing_is_nearer }

pub type Finding =
  // The remainders prove it, and nothing else earns this word.
  | impossible
  | shortest(route: List<Int>)
  // There may be a shorter route, but it has at least `fewest` moves.
  | reachable(route: List<Int>, fewest: Int)
  // The survey saw every street that this one leads to.
  | ran_out(seen: Int)
  // Both searches gave up. If there's a route, it has at least `fewest` moves.
  | undecided(fewest: Int)

// Everything that a finding tells the player.
pub spec fn Finding.is_true_of(self, street: Street, color: Color) -> Bool {
  (self is :impossible) == remainders.rule_out(street, color) and match self {
    :impossible => has_no_route(street, color)
    :ran_out(seen) => has_no_route(street, color) and has_arrangements_in_all(street, seen)
    :shortest(route) =>
      solves(street, route, color) and has_no_route_under(street, color, route.size)
    :reachable(route, fewest) => solves(street, route, color)
      and has_no_route_under(street, color, fewest)
      and fewest < route.size
    :undecided(fewest) => has_no_route_under(street, color, fewest)
  }
}

pub fn Finding.route(self) -> List<Int>? {
  claim (result is none) == (self is :impossible | :ran_out(_) | :undecided(_))

  match self {
    :shortest(route) | :reachable(route, _) => route
    else => none
  }
}

// The survey gives up once it has seen so many streets, and the scout once it's so many moves deep.
pub data Limits { survey_size: Int = 40_000, scout_depth: Int = 80, scout_width: Size = 250 }

// This many steps of a survey take about as long as one of a scout, which is about a frame.
const survey_steps_at_once = 250

type Stage = surveying(Survey) | scouting(Scout, fewest: Int) | finished(Finding)

pub type Inquiry {
  pub readonly street: Street,
  pub readonly color: Color,
  limits: Limits,
  stage: Stage,
}
  claim match @stage {
    :surveying(survey) => survey.start == @street
      and survey.color == @color
      and not remainders.rule_out(@street, @color)
    :scouting(scout, fewest) => scout.start == @street
      and scout.color == @color
      and not remainders.rule_out(@street, @color)
      and has_no_route_under(@street, @color, fewest)
    :finished(finding) => finding.is_true_of(@street, @color)
  }

pub fn Inquiry.new(street: Street, color: Color, limits: Limits = Limits {}) -> Inquiry {
  claim result.street == street and result.color == color

  stage: Stage = if remainders.rule_out(street, color) {
    proof remainders.a_ruled_out_color_has_no_route(street, color)
    :finished(:impossible)
  } else if street.is_all(color) {
    :finished(:shortest([]))
  } else {
    :surveying(Survey(street, color))
  }

  Inquiry { street, color, limits, stage }
}

// Does a little more of the work, and returns the finding once there is one.
pub fn Inquiry.work(edit self) -> Finding? {
  claim @street == old @street and @color == old @color
  claim if result is some(finding) { finding.is_true_of(@street, @color) }

  next = match edit @stage {
    :surveying(survey) => survey_on(edit survey, @limits)
    :scouting(scout, fewest) => scout_on(edit scout, fewest, @limits)
    :finished(finding) => return finding
  }

  if next is some(stage) { @stage = stage }
  none
}

// These two return the next stage, if the search is over.
fn survey_on(edit survey: Survey, limits: Limits) -> Stage? {
  for _ in 0..survey_steps_at_once {
    match survey.step() {
      :found(route) => return :finished(:shortest(route))
      :exhausted => return :finished(:ran_out(survey.seen_count()))
      :unfinished => {}
    }

    if survey.seen_count() >= limits.survey_size {
      proof nothing_is_nearer(survey)
      return :scouting(Scout(survey.start, survey.color), survey.depth + 1)
    }
  }

  none
}

fn scout_on(edit scout: Scout, fewest: Int, limits: Limits) -> Stage? {
  if scout.step(limits.scout_width) is some(route) {
    return :finished(
      if route.size <= fewest { :shortest(route) } else { :reachable(route, fewest) }
    )
  }

  if scout.is_stuck() or scout.depth >= limits.scout_depth { return :finished(:undecided(fewest)) }
  none
}
