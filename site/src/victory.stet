// The card that appears over the avenue when the street matches.
import router
import ./playing
import ./rules/color { Color }
import ./swatch { Swatch }
import ./wording

pub view Victory(color: Color) {
  live moves = playing.game.moves.size

  <div class="victory">
    <Swatch color={color}/>
    <div role="status">
      <h2>"All {color.name} in {wording.moves(@moves)}"</h2>
      if playing.level.as_puzzle() is some(puzzle) {
        <p>
          if @moves == puzzle.par {
            "That's the fewest possible."
          } else {
            "It can be done in {puzzle.par}."
          }
        </p>
      }
    </div>
    <div class="row">
      <button on.click={playing.start_over()}>"Play again"</button>
      if playing.level.next() is some(next) {
        <button class="primary" autofocus on.click={router.push(next.address())}>
          "Next puzzle"
        </button>
      }
    </div>
  </div>
}
