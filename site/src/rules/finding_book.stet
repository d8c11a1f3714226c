// The findings that have been made, each kept with its street and its color.
import ./color { Color }
import ./inquiry { Finding }
import ./street { Street }

pub type FindingBook { findings: Map<(Street, Color), Finding> = Map() }
  claim every key, finding in @findings { finding.is_true_of(key.0, key.1) }

pub fn FindingBook.new() -> FindingBook { FindingBook {} }

pub fn FindingBook.get(self, street: Street, color: Color) -> Finding? {
  claim if result is some(finding) { finding.is_true_of(street, color) }

  @findings.get((copy street, color))
}

// Whether the workshop has said its last word on a color.
pub fn FindingBook.is_final(self, street: Street, color: Color) -> Bool {
  claim if result {
    @get(street, color) is some(finding) and finding.looked_far_enough(street)
  }

  @get(street, color) is not none
}

pub fn FindingBook.remember(edit self, street: Street, color: Color, finding: Finding) {
  proved require finding.is_true_of(street, color)
  claim @get(street, color) == finding
  claim every other: Color {
    other == color or @get(street, other) == old @get(street, other)
  }

  @findings[(copy street, color)] = finding
}

pub fn FindingBook.forget_all_but(edit self, street: Street) {
  @findings.retain((key, _) => key.0 == street)
}
