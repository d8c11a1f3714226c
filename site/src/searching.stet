// Runs a search without freezing the page. rules/limits.stet says which runs when.
import ./rules/advice { Advice, Report }
import ./rules/color { Color }
import ./rules/game { Game }
import ./rules/hint_book { wins_within }
import ./rules/inquiry { Finding, Inquiry }
import ./rules/limits { Limits, deep_limit, first_limits, further_limits }
import ./rules/promised { is_far_from_a_win }
import ./rules/street { Street }
import ./rules/sweep { Brink, Sweep }

// The first search, for one color.
pub fn examine(street: Street, color: Color) -> Finding {
  claim result.is_true_of(street, color)
  claim result.surveyed_and_scouted_enough(street, color, promised.first_search)

  await inquire(street, color, first_limits)
}

// The workshop's second search, for what the first leaves undecided.
pub fn look_further(street: Street, color: Color) -> Finding {
  claim result.is_true_of(street, color)
  claim result.surveyed_enough(street, promised.deep_size)

  await inquire(street, color, further_limits)
}

fn inquire(street: Street, color: Color, limits: Limits) -> Finding {
  claim result.is_true_of(street, color)
  claim result.surveyed_and_scouted_enough(street, color, limits)

  var inquiry = Inquiry(street, color, limits)
  loop {
    if inquiry.work() is some(finding) { return finding }
    await sleep(1ms)
  }
}

// Examines every color, to find the best thing to tell a player.
pub fn find_advice(street: Street) -> Advice {
  claim result.is_true_of(street)
  claim result.is_final() or is_far_from_a_win(street)
  claim if result is :undecided {
    any report: Report {
      report.finding is :undecided(_)
        and report.finding.is_true_of(street, report.color)
        and report.finding.surveyed_and_scouted_enough(street, report.color, promised.first_search)
    }
  }

  // Every color gets a full search, and the advice is as good as any route that one of them finds.
  claim every color: Color {
    any report: Report {
      report.color == color
        and report.finding.is_true_of(street, color)
        and report.finding.surveyed_and_scouted_enough(street, color, promised.first_search)
        and (if report.finding.route() is some(found) { wins_within(result, found.size) })
    }
  }

  var reports = List<Report>()
  for color in Color.all {
    reports.push(Report { color, finding: await examine(street, color) })
  }

  advice.advise(reports)
}

// Hint's second search, for a game in which the first has left a street undecided.
pub fn find_brink(game: Game) -> Brink {
  claim result.is_true_of(game, promised.deep_size)

  var search = Sweep(game, deep_limit)
  loop {
    if search.work() is some(brink) { return brink }
    await sleep(1ms)
  }
}
