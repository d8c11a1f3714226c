// A link to each puzzle, marked with how well it has been solved.
import icons { Icon }
import ./playing
import ./progress
import ./rules/level { Level }
import ./rules/puzzles { Puzzle }
import ./thumbnail { Thumbnail }

pub view PuzzleList() {
  <nav aria-label="Puzzles">
    <h3>"Puzzles"</h3>
    <ul class="tiles">
      for index, puzzle in puzzles.all key index {
        <li><PuzzleLink index={index} puzzle={puzzle}/></li>
      }
    </ul>
  </nav>
}

view PuzzleLink(index: Int, puzzle: Puzzle) {
  live level = Level.puzzle(index)
  live is_solved = progress.best(puzzle.street) is not none
  live is_at_par = progress.best(puzzle.street) == puzzle.par
  live standing = if @is_at_par { ", solved at par" } else if @is_solved { ", solved" } else { "" }

  <a
    class="tile"
    href={@level.address()}
    class.solved={@is_solved}
    class.at-par={@is_at_par}
    aria-label="Puzzle {index + 1}: {puzzle.name}{@standing}"
    aria-current={if playing.level == @level { "page" }}
  >
    <span class="mark number">
      "{index + 1}"
      if @is_solved {
        <Icon name={if @is_at_par { icons.star } else { icons.check }}/>
      }
    </span>
    <Thumbnail street={puzzle.street}/>
  </a>
}
