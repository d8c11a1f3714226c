// A small picture of a street, with a dot for each spot.
import ./rules/street { Street }

// The street is centered in a box that the largest puzzle fills, unless it needs a wider one.
pub view Thumbnail(street: Street) {
  live width = max(7, street.length)
  live left = F64(street.length - @width) / 2.0
  live top = F64(street.lanes.size - 5) / 2.0

  <svg viewBox="{@left} {@top} {@width} 5" aria-hidden="true">
    for row, lane in street.lanes key row {
      for column, spot in lane.spots key column {
        (x, y) = (F64(column) + 0.5, F64(row) + 0.5)
        if spot is some(color) {
          <circle class="is-{color.name}" cx={x} cy={y} r="0.4" fill="var(--cloth)"/>
        } else {
          <circle cx={x} cy={y} r="0.12" fill="#46546e"/>
        }
      }
    }
  </svg>
}
