// Small umbrellas, to stand beside words.
import math { tau }
import ./rules/color { Color }

const outline = "M10 0Q7.9 3.3 7.1 7.1Q3.3 7.9 0 10Q-3.3 7.9-7.1 7.1Q-7.9 3.3-10 0"
  + "Q-7.9-3.3-7.1-7.1Q-3.3-7.9 0-10Q3.3-7.9 7.1-7.1Q7.9-3.3 10 0"

pub view Swatch(color: Color) {
  <svg class="swatch is-{color.name}" viewBox="-10 -10 20 20" aria-hidden="true">
    <path d={outline} fill="var(--cloth)"/>
    match color {
      :red => for dot in 0..8 {
        angle = tau * (F64(dot) + 0.5) / 8.0
        <circle cx={6.2 * angle.cos()} cy={6.2 * angle.sin()} r="0.95" fill="#fffaf0"/>
      }
      :yellow => for quarter in 0..4 {
        <path d="M0 0L10 0Q7.9 3.3 7.1 7.1" transform="rotate({90 * quarter})" fill="#fee590"/>
      }
      :blue => <circle r="6" fill="none" stroke="#fffaf0" stroke-width="1.2"/>
    }
    <circle r="1.1" fill="#2a2233"/>
  </svg>
}

// What each two colors turn into.
pub view Recipes() {
  <ul class="recipes" aria-label="What two colors turn into">
    for third in Color.all.reversed() {
      (one, other) = third.others()
      <li>
        <span class="sr-only">"{one.title} and {other.name} both turn {third.name}."</span>
        <Swatch color={one}/>
        <Swatch color={other}/>
        <span class="arrow" aria-hidden="true">"→"</span>
        <Swatch color={third}/>
        <Swatch color={third}/>
      </li>
    }
  </ul>
}
