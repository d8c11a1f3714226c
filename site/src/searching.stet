// Runs an inquiry without freezing the page.
import ./rules/advice { Advice, Report }
import ./rules/color { Color }
import ./rules/inquiry { Finding, Inquiry, Limits }
import ./rules/street { Street }

pub fn examine(street: Street, color: Color) -> Finding {
  claim result.is_true_of(street, color)

  // These are the figures that README.md promises.
  claim result.took_full_effort(street, color, Limits {
    survey_size: 40_000,
    scout_depth: 80,
    scout_width: 250,
  })

  var inquiry = Inquiry(street, color)
  loop {
    if inquiry.work() is some(finding) { return finding }
    await sleep(1ms)
  }
}

// Examines every color, to find the best thing to tell a player.
pub fn find_advice(street: Street) -> Advice {
  claim result.is_true_of(street)

  var reports = List<Report>()
  for color in Color.all {
    reports.push(Report { color, finding: await examine(street, color) })
  }

  advice.advise(reports)
}
