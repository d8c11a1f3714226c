// A link to each street that has been won, apart from the puzzles.
import icons { Icon }
import ./playing
import ./progress
import ./rules/level { Level }
import ./rules/records { StreetWon }
import ./thumbnail { Thumbnail }
import ./wording

// It takes the focus from a street that's removed.
pub view StreetsWon() {
  <nav class="streets-won" aria-label="Streets won" tabindex="-1">
    <h3>"Streets won"</h3>
    if progress.streets_won.is_empty() {
      <p class="muted">"Win a street that isn't one of the puzzles, and it's listed here."</p>
    } else {
      <ul class="tiles">
        for index, won in progress.streets_won { <Entry number={index + 1} won={won}/> }
      </ul>
    }
  </nav>
}

view Entry(number: Int, won: StreetWon) {
  live level = Level.custom(won.street)
  live standing = if won.is_at_par { ", at par" } else { "" }

  <li>
    <a
      class="tile"
      href={@level.address()}
      class.at-par={won.is_at_par}
      aria-label="Street {number}, best {won.best}{@standing}"
      aria-description={wording.street(won.street)}
      aria-current={if playing.level == @level { "page" }}
    >
      <Thumbnail street={won.street}/>
      <span class="mark best">
        <span>"Best {won.best}"</span>
        if won.is_at_par { <Icon name={icons.star}/> }
      </span>
    </a>
    <button
      class="ghost icon"
      aria-label="Remove street {number}"
      title="Remove it, and forget its best"
      on.click={progress.forget(won.street)}
    >
      <Icon name={icons.x}/>
    </button>
  </li>
}
