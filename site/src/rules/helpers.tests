// Searches that are run to their end, which the page does a little at a time.
import ./color { Color }
import ./game { Game }
import ./inquiry { Finding, Inquiry }
import ./limits { Limits, first_limits }
import ./street { Street }
import ./sweep { Brink, Sweep }

pub fn examine(street: Street, color: Color, limits: Limits = first_limits) -> Finding {
  var inquiry = Inquiry(street, color, limits)
  loop {
    if inquiry.work() is some(finding) { return finding }
  }
}

pub fn brink_of(game: Game, limit: Int) -> Brink {
  var sweep = Sweep(game, limit)
  loop {
    if sweep.work() is some(brink) { return brink }
  }
}
