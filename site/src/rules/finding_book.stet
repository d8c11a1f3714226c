// The findings that have been made, each kept with its street and its color.
import ./color { Color }
import ./inquiry { Finding }
import ./promised
import ./street { Street }

// `is_last` says that the further search has had its turn.
data Entry { finding: Finding, is_last: Bool }

pub type FindingBook { entries: Map<(Street, Color), Entry> = Map() }
  claim every key, entry in @entries { entry.finding.is_true_of(key.0, key.1) }
  claim every key, entry in @entries {
    not entry.is_last or entry.finding.surveyed_enough(key.0, promised.deep_size)
  }

pub fn FindingBook.new() -> FindingBook { FindingBook {} }

pub fn FindingBook.get(self, street: Street, color: Color) -> Finding? {
  claim if result is some(finding) { finding.is_true_of(street, color) }

  @entries.get((copy street, color))?.finding
}

// Whether the workshop has said its last word on a color.
pub fn FindingBook.is_final(self, street: Street, color: Color) -> Bool {
  claim if result {
    @get(street, color) is some(finding) and finding.surveyed_enough(street, promised.deep_size)
  }

  claim if @get(street, color) is some(finding) and finding.fewest() is none { result }

  entry = @entries.get((copy street, color)) else return false
  entry.is_last or entry.finding.fewest() is none
}

// Adds a finding to whatever is known of its color.
pub fn FindingBook.remember(
  edit self,
  street: Street,
  color: Color,
  finding: Finding,
  is_last: Bool = false,
) {
  proved require finding.is_true_of(street, color)
  proved require not is_last or finding.surveyed_enough(street, promised.deep_size)
  claim match old @get(street, color) {
    none => @get(street, color) == finding
    some(earlier) => @get(street, color) is some(known)
      and known.is_as_good_as(earlier)
      and known.is_as_good_as(finding)
  }

  claim if is_last { @is_final(street, color) }
  claim every other: Color {
    other == color or @get(street, other) == old @get(street, other)
  }

  best = if @get(street, color) is some(earlier) { earlier.joined(finding) } else { finding }
  @entries[(copy street, color)] = Entry { finding: best, is_last }
}

pub fn FindingBook.forget_all_but(edit self, street: Street) {
  @entries.retain((key, _) => key.0 == street)
}
