// Runs an inquiry without freezing the page.
import ./rules/color { Color }
import ./rules/inquiry { Finding, Inquiry }
import ./rules/street { Street }

pub fn examine(street: Street, color: Color) -> Finding {
  claim result.is_true_of(street, color)

  var inquiry = Inquiry(street, color)
  loop {
    if inquiry.work() is some(finding) { return finding }
    await sleep(1ms)
  }
}
