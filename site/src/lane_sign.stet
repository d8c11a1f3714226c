// The signs on the arcades, which give a lane's number and the way that it walks.
import icons { Icon }
import ./rules/street { Heading }

pub view Number(lane: Int) {
  <span class="sign" aria-hidden="true">"{lane + 1}"</span>
}

pub view Arrow(heading: Heading) {
  <span class="sign" aria-hidden="true">
    <Icon name={if heading is :east { icons.arrow_right } else { icons.arrow_left }}/>
  </span>
}
