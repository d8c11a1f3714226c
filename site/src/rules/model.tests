// The rules, worked out again on the letters of a street's code. Nothing here calls the real code.

pub fn plain_move(code: Str, lane: Int) -> Text {
  var rows = code.split('-').list().map(row => concat([row]))
  walkers = copy rows[lane][1..]
  length = walkers.size
  step = if rows[lane][0] == 'E' { 1 } else { length - 1 }
  for from, walker in walkers { rows[lane][1 + (from + step) % length] = walker }
  for column in 1..=length {
    for side in [lane - 1, lane + 1] {
      if side < 0 or side == rows.size { continue }
      unused = "ryb".bytes.filter(it => it != rows[lane][column] and it != rows[side][column])
      if unused.size != 1 { continue }
      rows[lane][column] = unused[0]
      rows[side][column] = unused[0]
      break
    }
  }

  rows.map(row => row.utf8_lossy()).join("-")
}

fn tally(code: Str, letter: u8) -> Int { code.bytes.count(it => it == letter) }

// In these, a color is its letter.
pub fn is_ruled_out(code: Str, color: u8) -> Bool {
  others = "ryb".bytes.filter(it => it != color)
  (tally(code, others[0]) - tally(code, others[1])) % 3 != 0
}

pub fn is_won(code: Str, color: u8) -> Bool {
  "ryb".bytes.all(it => (tally(code, it) > 0) == (it == color))
}

pub fn wins(start: Str, route: [Int], color: u8) -> Bool {
  var code: Text = start
  for lane in route { code = plain_move(code, lane) }
  is_won(code, color)
}

// Every arrangement that a street leads to, nearest first, with the moves that it takes.
pub fn arrangements(start: Str, within: Int? = none) -> Map<Text, Int> {
  var moves_to = Map<Text, Int>(), waiting = Deque<Text>()
  moves_to[start] = 0
  waiting.push_back(start)
  while waiting.pop_front() is some(code) {
    if moves_to[code] == within { break }
    for lane in 0..=tally(code, '-') {
      next = plain_move(code, lane)
      if moves_to.has(next) { continue }
      moves_to[next] = moves_to[code] + 1
      waiting.push_back(next)
    }
  }

  moves_to
}

pub fn fewest_moves(moves_to: Map<Text, Int>, color: u8) -> Int? {
  for code, moves in moves_to {
    if is_won(code, color) { return moves }
  }

  none
}

// The fewest moves to any one color, among these arrangements.
pub fn par(moves_to: Map<Text, Int>) -> Int? {
  "ryb".bytes.filter_map(color => fewest_moves(moves_to, color)).min()
}

// The fewest of a game's moves to take back so that it can be won. It's none if that never helps.
pub fn fewest_undos(start: Str, moves: [Int]) -> Int? {
  var codes: List<Text> = [start]
  for done, lane in moves { codes.push(plain_move(codes[done], lane)) }
  codes.reversed().find_where(code => par(arrangements(code)) is not none)
}

// Whether a street may be dealt at this par, leaving aside the puzzles and what has been won.
pub fn is_fair_deal(code: Str, moves: Int) -> Bool {
  lanes = code.split('-').list()
  for index, lane in lanes {
    if not "ryb".bytes.any(color => tally(lane, color) > 0) { return false }
    if "ryb".bytes.any(color => wins(code, List.filled(moves, index), color)) { return false }
  }

  lanes.size >= 3
    and "ryb".bytes.sum(color => tally(code, color)) >= 6
    and par(arrangements(code, within: moves)) == moves
}
