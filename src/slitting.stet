// How a planner's layout divides a reel or a roll into pieces.
import error
import json { Json }
import ./paper { Area, Extent, Position, Span }

pub type Kind = roll | trim
pub type Customer = Text where 1 <= it.char_count() <= 100

pub data Strip { kind: Kind, width_mm: Extent, customer: Customer? = none }
  where kind is :roll or customer is none, "trim can't have a customer"

// A stretch of the length that's slit with one setting of the knives. Its strips are listed from
// the front edge.
pub data Section { length_mm: Extent, strips: List<Strip> }
pub Section is Json

// A strip, and where it lies on the parent reel.
pub data Piece { strip: Strip, area: Area }

// Why a layout doesn't fit. `section` counts from 0.
pub type Mismatch = widths(section: Int, total: Int, wanted: Int) | lengths(total: Int, wanted: Int)

pub fn Mismatch.error(self) -> error.Error {
  match self {
    :widths(section, total, wanted) => error.new(
      422,
      "The strips of sections[{section}] add up to {total} mm, but the width is {wanted} mm.",
      code: "widths_mismatch",
    )
    :lengths(total, wanted) => error.new(
      422,
      "The sections add up to {total} mm, but the length is {wanted} mm.",
      code: "lengths_mismatch",
    )
  }
}

pub spec fn adds_up(source: Area, sections: [Section]) -> Bool {
  sections.sum(section => Int(section.length_mm)) == source.along.to - source.along.from
    and every section in sections {
      section.strips.sum(strip => Int(strip.width_mm)) == source.across.to - source.across.from
    }
}

// Every position in `area` is in exactly one of the pieces, and no other position is in any.
spec fn tiles(pieces: [Piece], area: Area) -> Bool {
  every position: Position {
    pieces.count(piece => piece.area.contains(position))
      == if area.contains(position) { 1 } else { 0 }
  }
}

// The pieces are the layout's strips, in its order, each where the layout lists it.
pub spec fn follows_layout(pieces: [Piece], source: Area, sections: [Section]) -> Bool {
  pieces.size == strip_count(sections) and every index, section in sections {
    first = strip_count(sections[..index])
    from = source.along.from + sections[..index].sum(earlier => Int(earlier.length_mm))
    every at, strip in section.strips {
      pieces.get(first + at) is some(piece)
        and piece.strip == strip
        and lies_across(piece, source, section.strips[..at])
        and piece.area.along.from == from
        and piece.area.along.to == from + section.length_mm
    }
  }
}

spec fn strip_count(sections: [Section]) -> Int { sections.sum(section => section.strips.size) }

// The piece starts where the `earlier` strips of its section end, and is as wide as its own.
spec fn lies_across(piece: Piece, source: Area, earlier: [Strip]) -> Bool {
  piece.area.across.from == source.across.from + earlier.sum(strip => Int(strip.width_mm))
    and piece.area.across.to == piece.area.across.from + piece.strip.width_mm
}

// Divides `source` into sections along its length, and each of those into strips across its width.
pub fn divide(source: Area, sections: [Section]) -> List<Piece> {
  claim succeeds == adds_up(source, sections)
  claim if succeeds { tiles(result, source) }
  claim if succeeds { follows_layout(result, source, sections) }
  claim if succeeds {
    every piece in result { piece.area.across.size() == piece.strip.width_mm }
  }

  length = sections.sum(section => Int(section.length_mm))
  if length != source.along.size() { fail Mismatch.lengths(length, source.along.size()) }

  var pieces = List<Piece>(), from = source.along.from
  for index, section in sections {
    invariant from == source.along.from + sections[..index].sum(done => Int(done.length_mm))
    invariant every position: Position {
      pieces.count(piece => piece.area.contains(position))
        == if source.contains(position) and position.along < from { 1 } else { 0 }
    }

    width = section.strips.sum(strip => Int(strip.width_mm))
    if width != source.across.size() { fail Mismatch.widths(index, width, source.across.size()) }

    along = Span { from, to: from + section.length_mm }
    pieces.append(slit(Area { across: source.across, along }, section.strips))
    from = along.to
  }

  pieces
}

// Lays strips side by side, across an area that they fill.
fn slit(area: Area, strips: [Strip]) -> List<Piece> {
  proved require strips.sum(strip => Int(strip.width_mm)) == area.across.size()
  claim tiles(result, area)
  claim every piece in result { piece.area.across.size() == piece.strip.width_mm }
  claim result.size == strips.size
  claim every at, piece in result {
    piece.strip == strips[at]
      and lies_across(piece, area, strips[..at])
      and piece.area.along == area.along
  }

  var pieces = List<Piece>(), from = area.across.from
  for index, strip in strips {
    invariant from == area.across.from + strips[..index].sum(done => Int(done.width_mm))
    invariant every position: Position {
      pieces.count(piece => piece.area.contains(position))
        == if area.contains(position) and position.across < from { 1 } else { 0 }
    }

    across = Span { from, to: from + strip.width_mm }
    pieces.push(Piece { strip, area: Area { across, along: area.along } })
    from = across.to
  }

  pieces
}
