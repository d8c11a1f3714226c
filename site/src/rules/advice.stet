// What to tell a player who asks for a hint, given what was found for each color.
import ./color { Color }
import ./inquiry { Finding }
import ./remainders
import ./route { has_no_route, has_no_win_under, solves }
import ./street { Street }

pub data Report { color: Color, finding: Finding }

pub type Advice =
  // Unless `is_shortest`, it's undecided whether a shorter route wins, in this color or another.
  | follow(color: Color, route: List<Int>, is_shortest: Bool)
  | all_impossible
  | ran_out
  | undecided

// Everything that a hint tells the player.
pub spec fn Advice.is_true_of(self, street: Street) -> Bool {
  (self is :all_impossible) == (every color: Color { remainders.rule_out(street, color) })
    and match self {
      :follow(color, route, is_shortest) =>
        solves(street, route, color) and (not is_shortest or has_no_win_under(street, route.size))
      :all_impossible | :ran_out => every color: Color { has_no_route(street, color) }
      :undecided => true
    }
}

// Whether no search could give better advice.
pub fn Advice.is_final(self) -> Bool {
  match self {
    :follow(_, _, is_shortest) => is_shortest
    :all_impossible | :ran_out => true
    :undecided => false
  }
}

// Whether no color is left out, and all that's reported is true.
pub spec fn are_full_and_true(reports: [Report], street: Street) -> Bool {
  (every color: Color {
    any report in reports { report.color == color }
  }) and (every report in reports { report.finding.is_true_of(street, report.color) })
}

pub fn advise(reports: [Report]) -> Advice {
  spec has_route = any report in reports { report.finding.route() is not none }
  spec has_given_up = any report in reports { report.finding is :undecided(_) }
  spec has_run_out = any report in reports { report.finding is :ran_out(_) }
  claim (result is :follow(_, _, _)) == has_route
  claim (result is :undecided) == (has_given_up and not has_route)
  claim (result is :ran_out) == (has_run_out and not has_given_up and not has_route)
  claim (result is :all_impossible) == every report in reports { report.finding is :impossible }

  // The route is the shortest of those that were found.
  claim if result is :follow(color, route, _) {
    (any report in reports { report.color == color and report.finding.route() == route })
      and (every report in reports {
        if report.finding.route() is some(other) { route.size <= other.size }
      })
  }

  claim if result is :follow(_, route, is_shortest) {
    is_shortest == every report in reports { report.finding.rules_out_under(route.size) }
  }

  // The player is never sent the wrong way, or told to give up on a street that can be won.
  claim every street: Street {
    if are_full_and_true(reports, street) { result.is_true_of(street) }
  }

  var advice = Advice.all_impossible
  for report in reports {
    match report.finding {
      :shortest(route) | :reachable(route, _) => {
        if advice is :follow(_, best, _) and best.size <= route.size { continue }
        is_shortest = reports.all(it => it.finding.rules_out_under(route.size))
        advice = :follow(report.color, route, is_shortest)
      }
      :undecided(_) => if advice is not :follow(_, _, _) { advice = :undecided }
      :ran_out(_) => if advice is :all_impossible { advice = :ran_out }
      :impossible => {}
    }
  }

  advice
}
