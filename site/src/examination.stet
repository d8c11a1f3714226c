// What has been found out about the street that's being laid out.
import ./address
import ./drafting
import ./rules/color { Color }
import ./rules/inquiry { Finding }
import ./rules/remainders
import ./rules/street { Street }
import ./searching

// Each finding is kept with its street, so it can't be shown beside another.
var findings = Map<(Street, Color), Finding>()

// It's none while the search is going on.
pub fn finding(color: Color) -> Finding? { @findings.get((drafting.draft, color)) }

task examine_draft {
  run while address.is_in_workshop
  restart on drafting.draft

  street = copy drafting.draft
  @findings.retain((key, _) => key.0 == street)

  // The colors that need no search come first, so that they don't wait for one.
  for color in Color.all.sorted_by(it => not remainders.rule_out(street, it)) {
    if @findings.has((copy street, color)) { continue }
    found = await searching.examine(street, color)
    @findings[(copy street, color)] = found
  }
}
