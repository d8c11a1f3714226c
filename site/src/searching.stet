// Runs a search without freezing the page.
import ./rules/advice { Advice, Report }
import ./rules/arrangements { is_far_from_a_win }
import ./rules/color { Color }
import ./rules/game { Game }
import ./rules/hint_book { wins_within }
import ./rules/inquiry { Finding, Inquiry, Limits }
import ./rules/street { Street }
import ./rules/sweep { Brink, Sweep }

// README.md's figures. They're apart from the limits that the code uses, so that cutting those
// breaks a claim.
const promised_limits = Limits { survey_size: 40_000, scout_depth: 80, scout_width: 250 }

pub fn examine(street: Street, color: Color) -> Finding {
  claim result.is_true_of(street, color)
  claim result.took_full_effort(street, color, promised_limits)

  await inquire(street, color, Limits {})
}

// The workshop's second search, for what the first leaves undecided. The scout has had its turn.
pub fn look_further(street: Street, color: Color) -> Finding {
  claim result.is_true_of(street, color)
  claim result.looked_far_enough(street)

  await inquire(street, color, Limits { survey_size: 250_000, scout_depth: 0 })
}

fn inquire(street: Street, color: Color, limits: Limits) -> Finding {
  claim result.is_true_of(street, color)
  claim result.took_full_effort(street, color, limits)

  var inquiry = Inquiry(street, color, limits: limits)
  loop {
    if inquiry.work() is some(finding) { return finding }
    await sleep(1ms)
  }
}

// Examines every color, to find the best thing to tell a player.
pub fn find_advice(street: Street) -> Advice {
  claim result.is_true_of(street)
  claim result.is_final() or is_far_from_a_win(street)
  claim if result is :undecided {
    any report: Report {
      report.finding is :undecided(_)
        and report.finding.is_true_of(street, report.color)
        and report.finding.took_full_effort(street, report.color, promised_limits)
    }
  }

  // Every color gets a full search, and the advice is as good as any route that one of them finds.
  claim every color: Color {
    any report: Report {
      report.color == color
        and report.finding.is_true_of(street, color)
        and report.finding.took_full_effort(street, color, promised_limits)
        and (if report.finding.route() is some(found) { wins_within(result, found.size) })
    }
  }

  var reports = List<Report>()
  for color in Color.all {
    reports.push(Report { color, finding: await examine(street, color) })
  }

  advice.advise(reports)
}

// Hint's second search, for a game in which the first has left a street undecided.
pub fn find_brink(game: Game) -> Brink {
  claim result.is_true_of(game, 250_000)

  var search = Sweep(game, 250_000)
  loop {
    if search.work() is some(brink) { return brink }
    await sleep(1ms)
  }
}
