// The rules in full, and the keys.
import widgets/dialog
import widgets/shortcuts
import ./commands
import ./swatch { Recipes }

pub view Help(on.close) {
  <dialog.Dialog class="help" aria-label="How to play" on.close={on.close()}>
    <header>
      <h2>"How to play"</h2>
      <button on.click={on.close()}>"Close"</button>
    </header>
    <div class="parts">
      <div>
        <p>
          "Make every umbrella the same color, in as few moves as you can. Par is the fewest possible."
        </p>
        <h3>"A move"</h3>
        <p>
          "One lane walks a step along its arrow, and loops round at the end. Click or tap a lane to move it."
        </p>
        <p>
          "Point at a lane to see what it would do. Or hold a finger on it for half a second or more, and lifting it makes no move."
        </p>
        <p>
          "Each walker who stops alongside a different color turns, with that neighbor, into the third color. An umbrella pairs only once in a move, and tries the lane above first."
        </p>
        <Recipes/>
        <h3>"Why a color can be impossible"</h3>
        <p>
          "A pair changes the three counts by −1, −1 and +2, which shifts all their remainders by three alike. So two counts with different remainders always differ. They can never both be zero, and the third color can never win."
        </p>
        <p>
          "Equal remainders promise nothing, since the gaps may still get in the way. Then the page searches, and tells you if that leaves the question undecided."
        </p>
        <h3>"Hints and dead ends"</h3>
        <p>
          "Hint lights the lane to advance. In a dead end it lights Undo instead, and counts down the fewest moves to take back before it has a route again. It also tells you if the street can't be won even from its start, or if its search leaves that undecided. Where fewer than 250,000 arrangements can follow, it always settles whether the game can still be won."
        </p>
        <h3>"New streets"</h3>
        <p>
          "Ask for a Drizzle (par 3 or 4), a Shower (5 or 6) or a Downpour (7 to 9), and the page deals one at random. It can always be won, and is never one that's listed as won. You can play on until it comes, and opening another street or the workshop calls it off."
        </p>
        <h3>"Par"</h3>
        <p>
          "For a link or a street of your own, the page works out par while you play. It tries every route, shortest first, up to 250,000 arrangements. Then it gives the par and its grade, or says why there's none, or that it's undecided and takes at least so many moves. Win in just that many, and that's the par. Any par under 5 is a Drizzle, and any over 6 a Downpour."
        </p>
        <h3>"Bests and stars"</h3>
        <p>
          "This browser keeps your shortest win on every street, with a star if it equals par. Hints cost nothing. A win earns nothing if Watch made any of its moves, or if the street matched from the start."
        </p>
        <p>
          "Apart from the puzzles, they're listed under Streets won, latest win first. Press one to play it again. Removing one forgets its best."
        </p>
      </div>
      <div>
        <h3>"Keys"</h3>
        <shortcuts.Sheet commands={commands.all}/>
      </div>
    </div>
  </dialog.Dialog>
}
