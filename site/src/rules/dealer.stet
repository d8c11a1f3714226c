// Draws streets at random until one suits a grade. The work is done a little at a time, so that the
// page can go on drawing.
import random
import ./color { Color }
import ./grade { Grade }
import ./par { Par, has_par }
import ./puzzles
import ./records { Records }
import ./remainders
import ./route { end_of, follow }
import ./street { Lane, Street }
import ./survey { Survey, survey_steps_at_once }

// A street that takes more arrangements than this to settle is passed over, as another is quicker.
const patience = 10_000

pub data Deal { street: Street, par: Par }

// The survey is of the street that's being tried, if there is one.
pub type Dealer { pub readonly grade: Grade, dice: random.Rng, survey: Survey? = none }
  claim if @survey is some(survey) { survey.goal is :any_color and is_well_filled(survey.start) }

pub fn Dealer.new(grade: Grade, seed: u32) -> Dealer {
  claim result.grade == grade

  Dealer { grade, dice: random.new(seed) }
}

// Does a little more of the work, and returns a deal if it comes on one.
pub fn Dealer.work(edit self, records: Records) -> Deal? {
  claim @grade == old @grade
  claim terminates

  // It can be won, at a par that's within the grade, and not by repeating one lane.
  claim if result is some(deal) {
    deal.par.is_true_of(deal.street)
      and deal.par.moves() is some(moves)
      and has_par(deal.street, moves)
      and @grade.least <= moves <= @grade.most
      and not is_won_by_one_lane(deal.street, moves)
  }

  claim if result is some(deal) {
    is_well_filled(deal.street)
      and not puzzles.has(deal.street)
      and records.best(deal.street) is none
  }

  for _ in 0..survey_steps_at_once {
    if @step() is some(deal)
        and not puzzles.has(deal.street)
        and records.best(deal.street) is none {
      return deal
    }
  }

  none
}

fn Dealer.step(edit self) -> Deal? {
  edit survey = @survey else {
    street = try draw(edit @dice, @grade)
    if is_worth_trying(street) { @survey = Survey(street, :any_color) }
    return none
  }

  step = survey.step()
  if step is :unfinished and survey.depth < @grade.most and survey.seen_count() < patience {
    return none
  }

  street = copy survey.start
  @survey = none
  :found(route) = step else return none
  if not (@grade.least <= route.size <= @grade.most) or is_won_by_one_lane(street, route.size) {
    return none
  }

  Deal { street, par: par.by_route(street, route) }
}

// Harder grades get larger crowds, since a thin one is mostly walking.
fn draw(edit dice: random.Rng, grade: Grade) -> Street? {
  (lane_count, length) = (dice.between(3, 5), dice.between(4, 8))
  crowd = dice.between(6, 10) + Int(grade)
  var spots: List<Color?> = List.filled(lane_count * length, none)
  for edit spot in spots[..crowd] { spot = dice.choice(Color.all) }

  dice.shuffle(edit spots)
  Street.of(List.filled_by(lane_count, row => Lane {
    heading: if dice.chance(0.5) { :east } else { :west },
    spots: spots[row * length..(row + 1) * length],
  }))
}

fn is_worth_trying(street: Street) -> Bool {
  is_well_filled(street)
    and street.matching_color() is none
    and Color.all.any(color => not remainders.rule_out(street, color))
}

fn is_well_filled(street: Street) -> Bool {
  claim result
    == (street.lanes.size >= 3
      and (every lane in street.lanes {
        any spot in lane.spots { spot is not none }
      })
      and street.count(:red) + street.count(:yellow) + street.count(:blue) >= 6)

  street.lanes.size >= 3
    and street.lanes.all(lane => lane.spots.any(spot => spot is not none))
    and Color.all.sum(color => street.count(color)) >= 6
}

fn is_won_by_one_lane(street: Street, moves: Size) -> Bool {
  claim result == any lane in 0..street.lanes.size { is_won_by_repeating(street, lane, moves) }

  for lane in 0..street.lanes.size {
    if is_won_by_repeating(street, lane, moves) { return true }
  }

  false
}

fn is_won_by_repeating(street: Street, lane: Int, moves: Size) -> Bool {
  require street.has_lane(lane)
  claim result == any color: Color { end_of(street, List.filled(moves, lane)).is_all(color) }

  follow(street, List.filled(moves, lane)).matching_color() is not none
}
