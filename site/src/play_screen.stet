// The screen on which a street is played.
import icons { Icon }
import ./address
import ./avenue { Avenue }
import ./drafting
import ./hints
import ./known_wins
import ./lane_sign
import ./ledger { Ledger }
import ./new_street { NewStreet }
import ./paint/scene { Scene }
import ./pars
import ./playing
import ./puzzle_list { PuzzleList }
import ./rules/street { Lane }
import ./streets_won { StreetsWon }
import ./swatch { Recipes }
import ./touch
import ./victory { Victory }
import ./wording

pub view PlayScreen() {
  // The lane that's under the pointer, or has the focus.
  var aimed_lane: Int? = none
  live scene = Scene {
    street: playing.game.street,
    stride: playing.stride,
    aimed_lane: @aimed_lane else hints.hinted_lane,
  }

  // A lane that goes from under the pointer never hears it leave.
  task forget_aim {
    restart on playing.level

    @aimed_lane = none
  }

  // A browser may give a finger's click to a lane that it landed beside, so all touches are timed.
  <main class="screen" on.pointerdown={touch.note_down(event)} on.pointerup={touch.note_up(event)}>
    <Avenue scene={@scene}>
      for index, lane in playing.game.street.lanes key index {
        <LaneButton index={index} lane={lane} aimed_lane={edit @aimed_lane}/>
      }
    </Avenue>
    if playing.game.street.matching_color() is some(color) { <Victory color={color}/> }
    <Hint/>
    <Toolbar/>
    <aside>
      if address.place is :broken_link {
        <p class="alert warning" role="alert">
          "That link doesn't lead to a street, so here's a puzzle."
        </p>
      }
      <Briefing/>
      <Recipes/>
      <Ledger street={playing.game.street}/>
      <NewStreet/>
      <PuzzleList/>
      <StreetsWon/>
    </aside>
  </main>
}

view LaneButton(index: Int, lane: Lane, edit aimed_lane: Int?) {
  fn look_away() {
    if @aimed_lane == index { @aimed_lane = none }
  }

  <button
    class="plain lane"
    aria-label="Advance lane {index + 1}"
    aria-description={wording.lane(lane)}
    aria-disabled={playing.game.is_won()}
    class.hinted={hints.hinted_lane == index}
    class.aimed={@aimed_lane == index}
    on.click={if touch.ends_a_look(event) { look_away() } else { playing.advance(index) }}
    on.pointerenter={@aimed_lane = index}
    on.pointerleave={look_away()}
    on.focus={@aimed_lane = index}
    on.blur={look_away()}
  >
    <lane_sign.Number lane={index}/>
    <lane_sign.Arrow heading={lane.heading}/>
  </button>
}

view Hint() {
  <div class="hint-place" role="status">
    <div id="hint-room"></div>
    if hints.hint is some(advice) {
      <p class="hint">{wording.hint(advice)}</p>
    } else if playing.is_watching {
      <p class="hint">"Playing the route. Press a lane to take over."</p>
    }
  </div>
}

view Toolbar() {
  live is_at_start = playing.game.moves.is_empty()

  <div class="toolbar">
    <dl class="score">
      <div><dt>"Moves"</dt><dd>"{playing.game.moves.size}"</dd></div>
      if pars.moves is some(par) { <div><dt>"Par"</dt><dd>"{par}"</dd></div> }
      if playing.best is some(best) {
        <div><dt>"Best"</dt><dd>"{best}"</dd></div>
      }
    </dl>
    <div class="row">
      <button disabled={@is_at_start} class.hinted={hints.advises_undo} on.click={playing.undo()}>
        <Icon name={icons.undo_2}/>"Undo"
      </button>
      <button disabled={@is_at_start} on.click={playing.start_over()}>
        <Icon name={icons.rotate_ccw}/>"Restart"
      </button>
      <button disabled={playing.game.is_won()} on.click={hints.ask()}>
        <Icon name={icons.lightbulb}/>"Hint"
      </button>
    </div>
  </div>
}

live par_sentence = wording.par(pars.answer, playing.best, known_wins.is_winnable)

// The page never doubts a street while it shows a win, or a way to one.
tested claim if playing.best is not none
    or playing.game.is_won()
    or hints.hinted_lane is not none
    or hints.advises_undo {
  not @par_sentence.contains("may have no answer")
}

// Nor does it leave par undecided beside a best that it says can't be beaten.
tested claim if playing.best is some(best) { not @par_sentence.contains("at least {best} ") }

view Briefing() {
  <section class="briefing">
    if playing.level.as_puzzle() is some(puzzle) {
      <h2>{puzzle.name}</h2>
      <p>{puzzle.note}</p>
    } else {
      <h2>"A Side Street"</h2>
      <p>"Press a lane to walk it one step, and try to make every umbrella match."</p>
      <p class="par" role="status">{@par_sentence}</p>
      <button class="link" on.click={drafting.adopt(playing.game.start)}>
        "Examine or change it"
      </button>
    }
  </section>
}
