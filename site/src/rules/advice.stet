// What to tell a player who asks for a hint, given what was found for each color.
import ./color { Color }
import ./inquiry { Finding }

pub data Report { color: Color, finding: Finding }

pub type Advice = follow(color: Color, route: List<Int>) | all_impossible | ran_out | undecided

pub fn advise(reports: [Report]) -> Advice {
  claim match result {
    :follow(color, route) => (any report in reports {
      report.color == color and report.finding.route() == route
    })
      and (every report in reports {
        if report.finding.route() is some(other) { route.size <= other.size }
      })
    :all_impossible => every report in reports { report.finding is :impossible }
    :ran_out => every report in reports { report.finding is :impossible | :ran_out(_) }
    :undecided => every report in reports { report.finding.route() is none }
  }

  var advice = Advice.all_impossible
  for report in reports {
    match report.finding {
      :shortest(route) | :reachable(route, _) => {
        if advice is :follow(_, best) and best.size <= route.size { continue }
        advice = :follow(report.color, route)
      }
      :undecided(_) => if advice is not :follow(_, _) { advice = :undecided }
      :ran_out(_) => if advice is :all_impossible { advice = :ran_out }
      :impossible => {}
    }
  }

  advice
}
