// A link to each puzzle.
import ./playing
import ./rules/level { Level }
import ./rules/puzzles

pub view PuzzleList() {
  <nav aria-label="Puzzles">
    <h3>"Puzzles"</h3>
    <ol>
      for index, puzzle in puzzles.all key index {
        level = Level.puzzle(index)
        <li>
          <a
            href={level.address()}
            aria-label="Puzzle {index + 1}: {puzzle.name}"
            aria-current={if playing.level == level { "page" }}
          >
            "{index + 1}"
          </a>
        </li>
      }
    </ol>
  </nav>
}
