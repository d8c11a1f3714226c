// Finds out what can be said of one color in one street. The work is done a little at a time, so
// that the page can go on drawing.
import ./arrangements { has_arrangements_in_all, has_arrangements_within }
import ./color { Color }
import ./limits { Limits }
import ./remainders
import ./route { has_no_route, has_no_route_under, solves }
import ./scout { Scout, after_steps, finds_nothing }
import ./street { Street }
import ./survey { Survey, nothing_is_nearer, survey_steps_at_once }

pub type Finding =
  // The remainders prove it, and nothing else earns this word.
  | impossible
  | shortest(route: List<Int>)
  // There may be a shorter route, but it has at least `fewest` moves.
  | reachable(route: List<Int>, fewest: Int)
  // The survey saw every street that this one leads to.
  | ran_out(seen: Int)
  // Both searches gave up. If there's a route, it has at least `fewest` moves.
  | undecided(fewest: Int)

// Everything that a finding tells the player.
pub spec fn Finding.is_true_of(self, street: Street, color: Color) -> Bool {
  (self is :impossible) == remainders.rule_out(street, color) and match self {
    :impossible => has_no_route(street, color)
    :ran_out(seen) => has_no_route(street, color) and has_arrangements_in_all(street, seen)
    :shortest(route) =>
      solves(street, route, color) and has_no_route_under(street, color, route.size)
    :reachable(route, fewest) => solves(street, route, color)
      and has_no_route_under(street, color, fewest)
      and fewest < route.size
    :undecided(fewest) => has_no_route_under(street, color, fewest)
  }
}

// Whether it's settled, or the survey gave up only after `count` arrangements, all within the "at
// least" figure. So that figure isn't needlessly low either.
pub spec fn Finding.surveyed_enough(self, street: Street, count: Int) -> Bool {
  if @fewest() is some(fewest) { has_arrangements_within(street, count, fewest) }
}

// The same, and where there's no route to show, the scout went as far as it could too.
pub spec fn Finding.surveyed_and_scouted_enough(
  self,
  street: Street,
  color: Color,
  limits: Limits,
) -> Bool {
  @surveyed_enough(street, limits.survey_size)
    and (if self is :undecided(_) {
      finds_nothing(street, color, limits.scout_width, limits.scout_depth)
    })
}

pub fn Finding.route(self) -> List<Int>? {
  claim (result is none) == (self is :impossible | :ran_out(_) | :undecided(_))

  match self {
    :shortest(route) | :reachable(route, _) => route
    else => none
  }
}

// The "at least" figure, which a finding has while its route or its shortest route is undecided.
pub fn Finding.fewest(self) -> Int? {
  claim (result is none) == (self is :impossible | :shortest(_) | :ran_out(_))
  claim if self is :reachable(_, fewest) | :undecided(fewest) { result == fewest }

  match self {
    :reachable(_, fewest) | :undecided(fewest) => fewest
    else => none
  }
}

// Whether the finding shows that no route to its color has fewer moves than this.
pub fn Finding.rules_out_under(self, moves: Int) -> Bool {
  claim every street: Street {
    every color: Color {
      if result and @is_true_of(street, color) { has_no_route_under(street, color, moves) }
    }
  }

  match self {
    :impossible | :ran_out(_) => true
    :shortest(route) => route.size >= moves
    :reachable(_, fewest) | :undecided(fewest) => fewest >= moves
  }
}

// Whether its route is no longer than the other's, its "at least" figure is no smaller, and it
// leaves nothing undecided that the other settles.
pub spec fn Finding.is_as_good_as(self, other: Finding) -> Bool {
  (if other.route() is some(theirs) { @route() is some(ours) and ours.size <= theirs.size })
    and (if other.fewest() is some(fewest) { @rules_out_under(fewest) } else { @fewest() is none })
}

// What two findings about one color tell between them.
pub fn Finding.joined(self, later: Finding) -> Finding {
  claim every street: Street {
    every color: Color {
      if @is_true_of(street, color) and later.is_true_of(street, color) {
        result.is_true_of(street, color)
          and result.is_as_good_as(self)
          and result.is_as_good_as(later)
      }
    }
  }

  // A settled finding has nothing to learn from the other.
  later_fewest = later.fewest() else return later
  earlier_fewest = @fewest() else return self

  fewest = max(earlier_fewest, later_fewest)
  routes = [@route(), later.route()].filter_map(it => it)
  route = routes.min_by(it => it.size) else return :undecided(fewest)
  if route.size <= fewest { :shortest(route) } else { :reachable(route, fewest) }
}

type Stage = surveying(Survey) | scouting(Scout, fewest: Int) | finished(Finding)

pub type Inquiry {
  pub readonly street: Street,
  pub readonly color: Color,
  pub readonly limits: Limits,
  stage: Stage,
}
  claim match @stage {
    :surveying(survey) => survey.start == @street
      and survey.goal == :one(@color)
      and not remainders.rule_out(@street, @color)
    :scouting(scout, fewest) => scout.start == @street
      and scout.color == @color
      and not remainders.rule_out(@street, @color)
      and has_no_route_under(@street, @color, fewest)
      and has_arrangements_within(@street, @limits.survey_size, fewest)
      and identical(after_steps(@street, @color, @limits.scout_width, scout.depth), some(scout))
    :finished(finding) => finding.is_true_of(@street, @color)
      and finding.surveyed_and_scouted_enough(@street, @color, @limits)
  }

pub fn Inquiry.new(street: Street, color: Color, limits: Limits) -> Inquiry {
  claim result.street == street and result.color == color and result.limits == limits

  stage: Stage = if remainders.rule_out(street, color) {
    proof remainders.a_ruled_out_color_has_no_route(street, color)
    :finished(:impossible)
  } else if street.is_all(color) {
    :finished(:shortest([]))
  } else {
    :surveying(Survey(street, :one(color)))
  }

  Inquiry { street, color, limits, stage }
}

// No more calls of `work` than this are left before there's a finding.
pub spec fn Inquiry.work_left(self) -> Int {
  claim result >= 0

  match @stage {
    :surveying(survey) =>
      2 + max(0, @limits.scout_depth) + max(0, survey.steps_left(@limits.survey_size))
    :scouting(scout, _) => 1 + max(0, @limits.scout_depth - scout.depth)
    :finished(_) => 0
  }
}

// Does a little more of the work, and returns the finding once there is one.
pub fn Inquiry.work(edit self) -> Finding? {
  claim @street == old @street and @color == old @color and @limits == old @limits
  claim if result is some(finding) { finding.is_true_of(@street, @color) }
  claim if result is some(finding) {
    finding.surveyed_and_scouted_enough(@street, @color, @limits)
  }

  // So an inquiry always comes to a finding.
  claim terminates
  claim result is not none or @work_left() < old @work_left()

  next = match edit @stage {
    :surveying(survey) => survey_on(edit survey, @color, @limits)
    :scouting(scout, fewest) => scout_on(edit scout, fewest, @limits)
    :finished(finding) => return finding
  }

  if next is some(stage) { @stage = stage }
  none
}

// These two return the next stage, if the search is over.
fn survey_on(edit survey: Survey, color: Color, limits: Limits) -> Stage? {
  for _ in 0..survey_steps_at_once {
    match survey.step() {
      :found(route) => return :finished(:shortest(route))
      :exhausted => return :finished(:ran_out(survey.seen_count()))
      :unfinished => {}
    }

    if survey.seen_count() >= limits.survey_size {
      proof nothing_is_nearer(survey)
      return :scouting(Scout(survey.start, color), survey.depth + 1)
    }
  }

  none
}

fn scout_on(edit scout: Scout, fewest: Int, limits: Limits) -> Stage? {
  proved require identical(
    after_steps(scout.start, scout.color, limits.scout_width, scout.depth),
    some(scout),
  )
  claim if result is some(:finished(:undecided(_))) {
    finds_nothing(scout.start, scout.color, limits.scout_width, limits.scout_depth)
  }

  if scout.step(limits.scout_width) is some(route) {
    return :finished(
      if route.size <= fewest { :shortest(route) } else { :reachable(route, fewest) }
    )
  }

  prove identical(
    after_steps(scout.start, scout.color, limits.scout_width, scout.depth),
    some(scout),
  )
  if scout.is_stuck() or scout.depth >= limits.scout_depth { return :finished(:undecided(fewest)) }
  none
}
