// What has been found out about the street that's being laid out.
import ./address
import ./drafting
import ./hints
import ./rules/color { Color }
import ./rules/finding_book { FindingBook }
import ./rules/inquiry { Finding }
import ./rules/remainders
import ./rules/street { Street }
import ./searching

var findings = FindingBook()

// It's none while the first search is going on.
pub fn finding(street: Street, color: Color) -> Finding? {
  claim if result is some(found) { found.is_true_of(street, color) }

  @findings.get(street, color)
}

pub fn is_final(street: Street, color: Color) -> Bool { @findings.is_final(street, color) }

task examine_draft {
  run while address.is_in_workshop
  restart on drafting.draft

  street = copy drafting.draft
  @findings.forget_all_but(street)

  // The colors that need no search come first, so that they don't wait for one.
  for color in Color.all.sorted_by(it => not remainders.rule_out(street, it)) {
    if @findings.get(street, color) is not none { continue }
    found = await searching.examine(street, color)
    @findings.remember(street, color, found)
    hints.learn(street, color, found)
  }

  // No color's first verdict waits for this.
  for color in Color.all {
    if @findings.is_final(street, color) { continue }
    found = await searching.look_further(street, color)
    @findings.remember(street, color, found, is_last: true)
    hints.learn(street, color, found)
  }
}
