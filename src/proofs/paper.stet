// Why `Area.is_filled_by` can compare totals, and needn't visit each position. Adding up the
// pieces' sizes is the same as counting, for each square millimeter, the pieces that it's in.
part of paper

spec fn are_inside(pieces: [Area], area: Area) -> Bool {
  every piece in pieces {
    area.across.encloses(piece.across) and area.along.encloses(piece.along)
  }
}

spec fn are_apart(pieces: [Area]) -> Bool {
  every later in 0..pieces.size {
    every earlier in 0..later { not pieces[earlier].overlaps(pieces[later]) }
  }
}

spec fn Span.has(self, at: Int) -> Bool { @from <= at < @to }

// How many pieces a square millimeter is in.
spec fn layers(pieces: [Area], across: Int, along: Int) -> Int {
  pieces.count(piece => piece.across.has(across) and piece.along.has(along))
}

spec fn layers_in_row(pieces: [Area], row: Span, along: Int) -> Int {
  range_list(row.from, row.to).sum(across => layers(pieces, across, along))
}

spec fn layers_in(pieces: [Area], area: Area) -> Int {
  range_list(area.along.from, area.along.to).sum(along => layers_in_row(pieces, area.across, along))
}

proof fn filling_is_apart_and_inside(pieces: [Area], area: Area) {
  claim if fills(pieces, area) { are_inside(pieces, area) and are_apart(pieces) }

  if fills(pieces, area) {
    prove every piece in pieces {
      area.across.encloses(piece.across) and area.along.encloses(piece.along)
    } by {
      first = Position { across: piece.across.from, along: piece.along.from }
      last = Position { across: piece.across.to - 1, along: piece.along.to - 1 }
      prove pieces.count(each => each.contains(first)) > 0
      prove pieces.count(each => each.contains(last)) > 0
    }

    prove every later in 0..pieces.size {
      every earlier in 0..later { not pieces[earlier].overlaps(pieces[later]) }
    } by {
      corner = Position {
        across: max(pieces[earlier].across.from, pieces[later].across.from),
        along: max(pieces[earlier].along.from, pieces[later].along.from),
      }

      prove pieces.count(each => each.contains(corner)) <= 1
      counts_both(pieces, earlier, later, corner)
    }
  }
}

proof fn counts_both(pieces: [Area], earlier: Int, later: Int, position: Position) {
  require 0 <= earlier < later < pieces.size
  claim if pieces[earlier].contains(position) and pieces[later].contains(position) {
    pieces.count(piece => piece.contains(position)) >= 2
  }
}

proof fn apart_is_one_layer(pieces: [Area], across: Int, along: Int) {
  require are_apart(pieces)
  claim layers(pieces, across, along) <= 1
}

proof fn sum_over_span(span: Span, from: Int, to: Int, amount: Int) {
  claim range_list(from, to).sum(at => if span.has(at) { amount } else { 0 })
    == amount * max(min(span.to, to) - max(span.from, from), 0)
}

proof fn layers_add_up(pieces: [Area], area: Area) {
  require are_inside(pieces, area)
  claim layers_in(pieces, area) == pieces.sum(piece => piece.square_mm())

  rows = range_list(area.along.from, area.along.to)
  prove every along in rows {
    layers_in_row(pieces, area.across, along)
      == pieces.sum(piece => if piece.along.has(along) { piece.across.size() } else { 0 })
  } by {
    row_adds_up(pieces, area, along)
  }

  prove every piece in pieces {
    piece.square_mm()
      == rows.sum(along => if piece.along.has(along) { piece.across.size() } else { 0 })
  } by {
    sum_over_span(piece.along, area.along.from, area.along.to, piece.across.size())
  }

  sum_by_rows_or_columns(
    rows,
    pieces,
    (along, piece) => if piece.along.has(along) { piece.across.size() } else { 0 },
    along => layers_in_row(pieces, area.across, along),
    piece => piece.square_mm(),
  )
}

proof fn row_adds_up(pieces: [Area], area: Area, along: Int) {
  require are_inside(pieces, area)
  claim layers_in_row(pieces, area.across, along)
    == pieces.sum(piece => if piece.along.has(along) { piece.across.size() } else { 0 })

  squares = range_list(area.across.from, area.across.to)
  prove every piece in pieces {
    (if piece.along.has(along) { piece.across.size() } else { 0 })
      == squares.sum(across => if piece.across.has(across) {
        Int(piece.along.has(along))
      } else {
        0
      })
  } by {
    sum_over_span(piece.across, area.across.from, area.across.to, Int(piece.along.has(along)))
  }

  sum_by_rows_or_columns(
    squares,
    pieces,
    (across, piece) => if piece.across.has(across) { Int(piece.along.has(along)) } else { 0 },
    across => layers(pieces, across, along),
    piece => if piece.along.has(along) { piece.across.size() } else { 0 },
  )
}

proof fn is_full_only_if_each_is(from: Int, to: Int, amount: fn(Int) -> Int, most: Int) {
  require from <= to, every at in from..to { amount(at) <= most }
  claim range_list(from, to).sum(amount) <= most * (to - from)
  claim (range_list(from, to).sum(amount) == most * (to - from))
    == every at in from..to { amount(at) == most }
}

proof fn only_a_gap_lowers_the_total(pieces: [Area], area: Area) {
  require are_inside(pieces, area), are_apart(pieces)
  claim (pieces.sum(piece => piece.square_mm()) == area.square_mm()) == fills(pieces, area)

  layers_add_up(pieces, area)
  (from, to) = (area.across.from, area.across.to)
  prove every along in area.along.from..area.along.to {
    layers_in_row(pieces, area.across, along) <= to - from
      and (layers_in_row(pieces, area.across, along) == to - from)
        == every across in from..to { layers(pieces, across, along) == 1 }
  } by {
    prove every across in from..to { layers(pieces, across, along) <= 1 } by {
      apart_is_one_layer(pieces, across, along)
    }

    is_full_only_if_each_is(from, to, across => layers(pieces, across, along), 1)
  }

  is_full_only_if_each_is(
    area.along.from,
    area.along.to,
    along => layers_in_row(pieces, area.across, along),
    to - from,
  )
  filling_is_one_layer(pieces, area)
}

proof fn filling_is_one_layer(pieces: [Area], area: Area) {
  require are_inside(pieces, area)
  claim fills(pieces, area) == every along in area.along.from..area.along.to {
    every across in area.across.from..area.across.to { layers(pieces, across, along) == 1 }
  }

  prove every position: Position {
    pieces.count(piece => piece.contains(position))
      == layers(pieces, position.across, position.along)
  }
}
