// The screen on which a street is laid out and examined.
import browser
import icons { Icon }
import widgets/toasts
import ./avenue { Avenue }
import ./drafting
import ./lane_sign
import ./ledger { Findings }
import ./paint/scene { Scene }
import ./playing
import ./rules/color { Color }
import ./rules/layout
import ./rules/level { Level }
import ./rules/street { Lane, max_lanes, max_length, min_lanes, min_length }
import ./swatch { Swatch }
import ./thumbnail { Thumbnail }
import ./wording

pub view WorkshopScreen() {
  <main class="screen">
    <Avenue scene={Scene { street: drafting.draft }}>
      for index, lane in drafting.draft.lanes key index { <LaneEditor index={index} lane={lane}/> }
    </Avenue>
    <Toolbar/>
    <aside>
      <section class="briefing">
        <h2>"Your Street"</h2>
        <p>
          "Pick a color, and press spots to place umbrellas. Press an arrow to turn its lane about."
        </p>
      </section>
      <Sizes/>
      <Findings street={drafting.draft}/>
      if not drafting.set_aside.is_empty() { <SetAside/> }
      <Actions/>
    </aside>
  </main>
}

view LaneEditor(index: Int, lane: Lane) {
  <div class="lane">
    <lane_sign.Number lane={index}/>
    for column, spot in lane.spots key column {
      <button
        class="plain spot"
        aria-label="Lane {index + 1}, spot {column + 1}"
        aria-description={wording.spot(spot)}
        on.click={drafting.dab(index, column)}
      ></button>
    }
    <button
      class="plain turn"
      aria-label="Turn lane {index + 1} about"
      aria-description="Walks {wording.way(lane.heading)}"
      on.click={drafting.turn_about(index)}
    >
      <lane_sign.Arrow heading={lane.heading}/>
    </button>
  </div>
}

view Toolbar() {
  <div class="toolbar">
    <div class="brushes" role="group" aria-label="What to place">
      for color in Color.all {
        <button aria-pressed={drafting.brush == color} on.click={drafting.pick_brush(color)}>
          <Swatch color={color}/>
          {color.title}
        </button>
      }
      <button aria-pressed={drafting.brush is none} on.click={drafting.pick_brush(none)}>
        <Icon name={icons.eraser}/>
        "Gap"
      </button>
    </div>
    <div class="row">
      <button disabled={not drafting.can_undo} on.click={drafting.take_back()}>
        <Icon name={icons.undo_2}/>"Undo"
      </button>
      <button on.click={drafting.shuffle()}><Icon name={icons.shuffle}/>"Shuffle"</button>
      <button on.click={drafting.clear()}><Icon name={icons.trash}/>"Clear"</button>
    </div>
  </div>
}

view Sizes() {
  live lane_count = drafting.draft.lanes.size
  live length = drafting.draft.length

  <div class="sizes">
    <Stepper
      noun="lanes"
      count={@lane_count}
      least={min_lanes}
      most={max_lanes}
      on.change={drafting.resize(value, @length)}
    />
    <Stepper
      noun="spots"
      count={@length}
      least={min_length}
      most={max_length}
      on.change={drafting.resize(@lane_count, value)}
    />
  </div>
}

view Stepper(noun: Str, count: Int, least: Int, most: Int, on.change: Int) {
  <div class="stepper">
    <button
      class="ghost icon"
      aria-label="Fewer {noun}"
      disabled={count <= least}
      on.click={on.change(count - 1)}
    >
      <Icon name={icons.minus}/>
    </button>
    <output>"{count} {noun}"</output>
    <button
      class="ghost icon"
      aria-label="More {noun}"
      disabled={count >= most}
      on.click={on.change(count + 1)}
    >
      <Icon name={icons.plus}/>
    </button>
  </div>
}

view SetAside() {
  <section>
    <h3>"Streets set aside"</h3>
    <div class="set-aside">
      for index, street in reverse drafting.set_aside key index {
        <button
          aria-label="Bring back street {index + 1}"
          aria-description={wording.street(street)}
          on.click={drafting.switch_to(street)}
        >
          <Thumbnail street={street}/>
        </button>
      }
    </div>
  </section>
}

fn copy_link() {
  link = "{window.origin}{window.location.pathname}{Level.custom(drafting.draft).address()}"
  if await Clipboard.write(link) {
    toasts.show("Copied a link to your street.", kind: :success)
  } else {
    toasts.show(
      "This browser wouldn't copy it. Play the street, and share that page's address.",
      kind: :error,
    )
  }
}

view Actions() {
  live is_playable = layout.is_playable(drafting.draft)

  <div class="actions">
    if not @is_playable {
      <p class="muted">"A street needs two colors before it can be played."</p>
    }
    <button class="primary" disabled={not @is_playable} on.click={playing.try_out(drafting.draft)}>
      <Icon name={icons.play}/>"Play this street"
    </button>
    <button disabled={not @is_playable} on.click={await copy_link()}>
      <Icon name={icons.link}/>"Copy link"
    </button>
  </div>
}
