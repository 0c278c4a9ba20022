import ./paper { Position }

fn area(across: (Int, Int), along: (Int, Int)) -> Area {
  Area { across: Span { from: across.0, to: across.1 }, along: Span { from: along.0, to: along.1 } }
}

fn section(length_mm: Int, widths: [Int]) -> Section {
  Section { length_mm, strips: widths.map(width_mm => Strip { kind: :roll, width_mm }) }
}

fn forward(sections: List<Section>) -> Layout {
  Layout { sections, sections_from: :start, strips_from: :front }
}

const source = area((20, 120), (500, 1500))

test "pieces are placed on the parent reel, and each section has its own knives" {
  pieces = divide(source, forward([section(400, [30, 70]), section(600, [100])]))
  expect pieces.map(piece => piece.area)
    == [area((20, 50), (500, 900)), area((50, 120), (500, 900)), area((20, 120), (900, 1500))]
}

test "a layout that's one millimeter out is refused" {
  off = each(-1, 1)
  expect divide(source, forward([section(400, [100]), section(600, [30, 70 + off])])) fails :widths(
    1,
    _,
    100,
  )
  expect divide(source, forward([section(400, [100]), section(600 + off, [100])])) fails :lengths(
    _,
    1000,
  )
}

test "an empty layout or section is refused" {
  expect divide(source, forward([])) fails :lengths(0, 1000)
  expect divide(source, forward([section(1000, [])])) fails :widths(0, 0, 100)
}

test "a position on a cut is in the piece that starts there" {
  pieces = divide(source, forward([section(400, [30, 70]), section(600, [30, 70])]))
  corner = Position { across: 50, along: 900 }
  expect pieces.map(piece => piece.area.contains(corner)) == [false, false, false, true]
}

test "strips of the same width keep their places, kinds and customers" {
  strips: List<Strip> = [
    Strip { kind: :roll, width_mm: 25, customer: "Zed" },
    Strip { kind: :trim, width_mm: 25 },
    Strip { kind: :roll, width_mm: 25, customer: "Acme" },
    Strip { kind: :roll, width_mm: 25 },
  ]

  pieces = divide(source, forward([Section { length_mm: 1000, strips }]))
  expect pieces.map(piece => piece.strip) == strips
  expect pieces.map(piece => Int(piece.area.across.from)) == [20, 45, 70, 95]
}

test "a position on a cut is in the piece that starts there, however the cut is listed" {
  (sections_from, strips_from) = (each(SectionsFrom.all), each(StripsFrom.all))
  sections = [section(500, [50, 50]), section(500, [50, 50])]
  pieces = divide(source, Layout { sections, sections_from, strips_from })
  middle = Position { across: 70, along: 1000 }
  expect pieces.map(piece => piece.area).filter(bounds => bounds.contains(middle))
    == [area((70, 120), (1000, 1500))]
}
