// Where each umbrella is partway through a move. Nothing here touches a canvas.
import ../rules/color { Color }
import ../rules/street { Heading, Pair, Street }

// A move is a walk and then a turn. This is the share of its time that the walk takes.
pub const walk_share = 0.4

// An umbrella whose tip is at x, y. As `turning` goes from 0 to 1, it changes to `next_color`.
pub data Figure {
  x: F64,
  y: F64,
  heading: Heading,
  color: Color,
  next_color: Color? = none,
  turning: F64 = 0.0,
  // How far it is through a step, from 0 to 1.
  stepping: F64 = 0.0,
}

// 1 for a lane that walks to the right, and -1 for one that walks to the left.
pub fn direction(heading: Heading) -> F64 {
  if heading is :east { 1.0 } else { -1.0 }
}

// Starts and ends gently.
pub fn ease(progress: F64) -> F64 {
  share = progress.clamp(0.0, 1.0)
  share * share * (3.0 - 2.0 * share)
}

pub fn standing(street: Street) -> List<Figure> {
  var figures = List<Figure>()
  for row in 0..street.lanes.size {
    for column in 0..street.length {
      if figure_at(street, row, column) is some(figure) { figures.push(figure) }
    }
  }

  figures
}

fn figure_at(street: Street, row: Int, column: Int) -> Figure? {
  color = try street.at(row, column)
  Figure { x: F64(column) + 0.5, y: F64(row) + 0.5, heading: street.lanes[row].heading, color }
}

// The umbrellas while `lane` advances, as `progress` goes from 0 to 1.
pub fn moving(street: Street, lane: Int, progress: F64) -> List<Figure> {
  pairs = street.pairs(lane)
  turning = ((progress - walk_share) / (1.0 - walk_share)).clamp(0.0, 1.0)
  var figures = walkers(street, lane, pairs, ease(progress / walk_share))
  for row in 0..street.lanes.size {
    if row == lane { continue }
    for column in 0..street.length {
      figure = figure_at(street, row, column) else continue
      pair = pairs.first_where(it => it.column == column and it.neighbor == row)
      figures.push(Figure { ..figure, next_color: pair?.color })
    }
  }

  figures.map(figure => Figure { ..figure, turning })
}

fn walkers(street: Street, lane: Int, pairs: [Pair], stepping: F64) -> List<Figure> {
  way = direction(street.lanes[lane].heading)
  var figures = List<Figure>()
  for column in 0..street.length {
    from = street.column_behind(lane, column)
    figure = figure_at(street, lane, from) else continue
    next_color = pairs.first_where(it => it.column == column)?.color
    figures.push(Figure {
      ..figure,
      x: F64(column) + 0.5 - way * (1.0 - stepping),
      next_color,
      stepping,
    })

    // Whoever goes round the loop is seen twice, leaving at one end and entering at the other.
    if (column - from).abs() > 1 and stepping < 1.0 {
      figures.push(Figure { ..figure, x: figure.x + way * stepping, stepping })
    }
  }

  figures
}
