// What a game is played on: one of the puzzles, or a street that somebody has laid out.
import ./notation
import ./puzzles { Puzzle }
import ./street { Street }

pub type PuzzleIndex = Int where 0 <= it < puzzles.all.size

pub type Level = puzzle(PuzzleIndex) | custom(Street)

pub fn Level.as_puzzle(self) -> Puzzle? {
  if self is :puzzle(index) { puzzles.all[index] } else { none }
}

pub fn Level.street(self) -> Street {
  match self {
    :puzzle(index) => puzzles.all[index].street
    :custom(street) => street
  }
}

pub fn Level.next(self) -> Level? {
  :puzzle(index) = self else return none
  :puzzle(try PuzzleIndex.of(index + 1))
}

pub fn Level.address(self) -> Href {
  match self {
    :puzzle(index) => "?puzzle={index + 1}"
    :custom(street) => "?street={notation.write(street)}"
  }
}

// These two read what `address` writes.
pub fn from_number(text: Str) -> Level? {
  number = try text.to_int()
  if number < 1 { return none }
  :puzzle(try PuzzleIndex.of(number - 1))
}

pub fn from_code(code: Str) -> Level? { :custom(try notation.parse(code)) }
