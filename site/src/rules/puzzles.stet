// The streets that come with the page, from the easiest to the hardest.
import ./notation
import ./street { Street }

// `par` is the fewest moves that make the street one color.
pub data Puzzle { name: Text, par: Int, street: Street, note: Text }

fn puzzle(name: Str, par: Int, code: Str, note: Str) -> Puzzle {
  Puzzle { name, par, street: notation.parse(code) else panic("{name} isn't a street"), note }
}

pub fn has(street: Street) -> Bool {
  claim result == any it in all { it.street == street }

  all.any(it => it.street == street)
}

pub const all: List<Puzzle> = [
  puzzle(
    "First Drops",
    1,
    "Er_y_r_-W_y_r_y-E_b__b_",
    "Press a lane to walk it one step. Umbrellas that come alongside a different color turn, with that neighbor, into the third. Make them all match.",
  ),
  puzzle(
    "Mind the Gap",
    2,
    "Eyyr_-E__b_",
    "Gaps decide who meets whom. A step that brushes nobody can set up the one that does.",
  ),
  puzzle(
    "Round the Block",
    3,
    "Wyyr__-W__b_b",
    "Every lane is a loop. Whoever leaves under one arcade comes back in under the other.",
  ),
  puzzle(
    "Count by Threes",
    3,
    "Eyb__-Wr__r-E__b_",
    "Not every color can win. Count the umbrellas in threes, and what's left over tells you which to aim for.",
  ),
  puzzle(
    "Caught Between",
    4,
    "Eb__b_-W_yrr_-Eb___r",
    "An umbrella pairs only once in a move. With different colors on both sides, it takes the one above.",
  ),
  puzzle(
    "Any Color You Like",
    4,
    "Wyy___-E_brr_-E_b___",
    "Here all three remainders agree, so no color is ruled out. One of them is quicker than the rest.",
  ),
  puzzle(
    "Sunshower",
    5,
    "E___b__-E_yrby_-Wy_r__y",
    "You may have to spoil some of the right color on the way. The last step can turn eight at once.",
  ),
  puzzle(
    "Market Day",
    5,
    "Erb___-Wyb_rr-E_yy__-W_r_b_",
    "Four lanes now. Only the lane that walks can brush, so the others will wait for you.",
  ),
  puzzle(
    "The Lone Yellow",
    6,
    "W_y___rr-Ebbrrr_b-W__r___b",
    "To finish, the two wrong colors have to be equal in number, and lined up to meet.",
  ),
  puzzle(
    "Matinee",
    6,
    "Wb_b_b_-Wbrb__b-Er_yy__-Er__y__",
    "The theater has let out. Every color can be reached, but only one in six moves.",
  ),
  puzzle(
    "Cloudburst",
    7,
    "E_ryry_y-Wb___r_y-E_brb___-W__br_y_",
    "In a crowd, nearly every step turns someone. Undo is free, so try things.",
  ),
  puzzle(
    "Rush Hour",
    7,
    "E__y_b__-Wr__bby_-E___y_br-W_b_yyyr-E__yy_b_",
    "Five lanes, seventeen umbrellas, and everyone wants to get home.",
  ),
]
