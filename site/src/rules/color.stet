// The three colors that an umbrella can be.

pub table Color | title: Str {
  red           | "Red"
  yellow        | "Yellow"
  blue          | "Blue"
}

// The two colors that aren't this one.
pub fn Color.others(self) -> (Color, Color) {
  claim result.0 != self and result.1 != self and result.0 != result.1

  match self {
    :red => (:yellow, :blue)
    :yellow => (:red, :blue)
    :blue => (:red, :yellow)
  }
}

// The color that two neighbors both turn when they brush. It's none if they're alike, or if either
// spot is a gap.
pub fn blend(one: Color?, other: Color?) -> Color? {
  claim (result is none) == (one is none or other is none or one == other)
  claim result is none or (result != one and result != other)

  (first, second) = (try one).others()
  if other == first { second } else if other == second { first } else { none }
}

expect blend(:red, :yellow) == :blue
expect blend(:blue, :red) == :yellow
expect blend(:yellow, :blue) == :red
expect blend(:red, :red) is none and blend(:red, none) is none
