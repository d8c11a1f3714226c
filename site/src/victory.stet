// The card that appears over the avenue when the street matches.
import router
import ./dealing
import ./pars
import ./playing
import ./rules/color { Color }
import ./rules/grade { Grade }
import ./swatch { Swatch }
import ./wording

pub view Victory(color: Color) {
  live moves = playing.game.moves.size
  live offered: Grade = if pars.moves is some(par) { grade.of_par(par) } else { :shower }

  // Until it has been seen, its buttons can't get the focus, and so take no key.
  var is_seen = false
  live tab_index = if @is_seen { 0 } else { -1 }

  task wait_to_be_seen {
    // The styles have faded it in by then. With less motion it's there at once, and only the second
    // half of a double press has to be sat out.
    await sleep(if Window.matches_media("(prefers-reduced-motion: reduce)") { 0.3s } else { 1.2s })
    @is_seen = true
  }

  <div class="victory">
    <Swatch color={color}/>
    <div role="status">
      <h2>"All {color.name} in {wording.moves(@moves)}"</h2>
      if pars.moves is some(par) {
        <p>
          if @moves == par { "That's the fewest possible." } else { "It can be done in {par}." }
        </p>
      }
      if playing.game.watched > 0 {
        <p>"This win doesn't count, since Watch made moves in it."</p>
      }
    </div>
    <div class="row">
      <button tabindex={@tab_index} on.click={playing.start_over()}>"Play again"</button>
      if playing.level.next() is some(next) {
        <button
          class="primary"
          tabindex={@tab_index}
          autofocus={@is_seen}
          on.click={router.push(next.address())}
        >
          "Next puzzle"
        </button>
      } else {
        <button
          class="primary"
          tabindex={@tab_index}
          autofocus={@is_seen}
          on.click={dealing.deal(@offered)}
        >
          if dealing.awaited is some(awaited) {
            "Dealing a {awaited.title}…"
          } else {
            "New {@offered.title}"
          }
        </button>
      }
    </div>
  </div>
}
