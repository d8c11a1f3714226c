// The count of each color, laid out in threes so that its remainder can be seen.
import icons { Icon }
import ./examination
import ./playing
import ./rules/color { Color }
import ./rules/inquiry { Finding }
import ./rules/remainders
import ./rules/street { Street }
import ./swatch { Swatch }
import ./wording

// The ledger of a street in play, which says only what the remainders do.
pub view Ledger(street: Street) {
  <section class="ledger">
    <h3>"Which color can win?"</h3>
    <ul>
      for color in Color.all {
        <li class="entry" class.possible={not remainders.rule_out(street, color)}>
          <Tally street={street} color={color}/>
          <span class="verdict">{wording.standing(street, color)}</span>
        </li>
      }
    </ul>
    <p>
      "A color can win only if the other two counts have the same remainder by three. No move changes whether they do."
    </p>
  </section>
}

// The ledger of a street that's being laid out, which adds what the search has found.
pub view Findings(street: Street) {
  <section class="ledger">
    <h3>"Which color can win?"</h3>
    <ul>
      for color in Color.all {
        <Entry street={street} color={color} finding={examination.finding(street, color)}/>
      }
    </ul>
  </section>
}

view Entry(street: Street, color: Color, finding: Finding?) {
  live route = finding?.route()

  <li class="entry" class.possible={@route is not none} aria-busy={finding is none}>
    <Tally street={street} color={color}/>
    if finding is some(found) {
      <div class="outcome">
        <span class="verdict">{wording.verdict(found)}</span>
        if not examination.is_final(street, color) { <span class="looking">"Still looking…"</span> }
      </div>
      <p class="reason">{wording.reason(found, street, color)}</p>
      if @route is some(route) and not route.is_empty() {
        <button
          class="small watch"
          aria-label="Watch the route to {color.name}"
          on.click={playing.watch(street, route)}
        >
          <Icon name={icons.eye}/>"Watch"
        </button>
      }
    } else {
      <span class="verdict">"Searching…"</span>
      <p class="reason">"Trying the shortest routes first."</p>
    }
  </li>
}

view Tally(street: Street, color: Color) {
  live count = street.count(color)
  live remainder = remainders.remainder(street, color)

  <Swatch color={color}/>
  <div class="tally is-{color.name}">
    <span class="count"><b>"{@count} {color.name}"</b>", remainder {@remainder}"</span>
    <span class="beads" aria-hidden="true">
      for group in 0..@count / 3 { <span class="three"><i></i><i></i><i></i></span> }
      for bead in 0..@remainder { <i class="over"></i> }
    </span>
  </div>
}
