// The screen on which a street is played.
import icons { Icon }
import ./avenue { Avenue }
import ./lane_sign
import ./paint/scene { Scene }
import ./playing
import ./rules/puzzles
import ./rules/street { Lane }
import ./wording

pub view PlayScreen() {
  <main class="screen">
    <Avenue scene={Scene { street: playing.game.street, stride: playing.stride }}>
      for index, lane in playing.game.street.lanes key index {
        <LaneButton index={index} lane={lane}/>
      }
    </Avenue>
    <Toolbar/>
    <aside><Briefing/></aside>
  </main>
}

view LaneButton(index: Int, lane: Lane) {
  <button
    class="plain lane"
    aria-label="Advance lane {index + 1}"
    aria-description={wording.lane(lane)}
    disabled={playing.game.is_won()}
    on.click={playing.advance(index)}
  >
    <lane_sign.Number lane={index}/>
    <lane_sign.Arrow heading={lane.heading}/>
  </button>
}

view Toolbar() {
  live is_at_start = playing.game.moves.is_empty()

  <div class="toolbar">
    <dl class="score">
      <div><dt>"Moves"</dt><dd>"{playing.game.moves.size}"</dd></div>
      <div><dt>"Par"</dt><dd>"{puzzles.all[0].par}"</dd></div>
    </dl>
    <div class="row">
      <button disabled={@is_at_start} on.click={playing.undo()}>
        <Icon name={icons.undo_2}/>"Undo"
      </button>
      <button disabled={@is_at_start} on.click={playing.start_over()}>
        <Icon name={icons.rotate_ccw}/>"Restart"
      </button>
    </div>
  </div>
}

view Briefing() {
  <section class="briefing">
    <h2>{puzzles.all[0].name}</h2>
    <p>{puzzles.all[0].note}</p>
  </section>
}
