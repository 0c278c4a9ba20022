// How a planner's layout divides a reel or a roll into pieces.
import error
import json { Json }
import ./paper { Area, Extent, Position, Span }

pub type Kind = roll | trim
pub type Customer = Text where 1 <= it.char_count() <= 100

pub data Strip { kind: Kind, width_mm: Extent, customer: Customer? = none }
  where kind is :roll or customer is none, "trim can't have a customer"

// A stretch of the length that's slit with one setting of the knives.
pub data Section { length_mm: Extent, strips: List<Strip> }
pub Section is Json

// Which end of the parent reel the first section lies nearest, and which of its edges each
// section's first strip does. They mean the same in every generation.
pub type SectionsFrom = start | end
pub type StripsFrom = front | back

// A cut as the planner entered it. The directions have no defaults, since a wrong guess would hold
// the wrong roll.
pub data Layout { sections: List<Section>, sections_from: SectionsFrom, strips_from: StripsFrom }

// A strip, and where it lies on the parent reel.
pub data Piece { strip: Strip, area: Area }

// Why a layout doesn't fit. `section` counts from 0, in the layout's order.
pub type Mismatch = widths(section: Int, total: Int, wanted: Int) | lengths(total: Int, wanted: Int)

pub fn Mismatch.error(self) -> error.Error {
  match self {
    :widths(section, total, wanted) => error.new(
      422,
      "The strips of sections[{section}] add up to {total} mm, but the width is {wanted} mm.",
      code: "widths_mismatch",
    )
    :lengths(total, wanted) => error.new(
      422,
      "The sections add up to {total} mm, but the length is {wanted} mm.",
      code: "lengths_mismatch",
    )
  }
}

pub spec fn adds_up(source: Area, sections: [Section]) -> Bool {
  sections.sum(section => Int(section.length_mm)) == source.along.to - source.along.from
    and every section in sections {
      section.strips.sum(strip => Int(strip.width_mm)) == source.across.to - source.across.from
    }
}

// Every position in `area` is in exactly one of the pieces, and no other position is in any.
spec fn tiles(pieces: [Piece], area: Area) -> Bool {
  every position: Position {
    pieces.count(piece => piece.area.contains(position))
      == if area.contains(position) { 1 } else { 0 }
  }
}

// The pieces are the layout's strips, in its order, each where the layout lists it.
pub spec fn follows_layout(pieces: [Piece], source: Area, layout: Layout) -> Bool {
  sections = layout.sections
  pieces.size == strip_count(sections) and every index, section in sections {
    first = strip_count(sections[..index])
    length_before = sections[..index].sum(earlier => Int(earlier.length_mm))
    every at, strip in section.strips {
      pieces.get(first + at) is some(piece)
        and piece.strip == strip
        and lies_across(piece, source, layout.strips_from, section.strips[..at])
        and distance_along(piece.area, source, layout.sections_from) == length_before
        and piece.area.along.to - piece.area.along.from == section.length_mm
    }
  }
}

spec fn strip_count(sections: [Section]) -> Int { sections.sum(section => section.strips.size) }

// How far `area` is from one end of `source`.
spec fn distance_along(area: Area, source: Area, end: SectionsFrom) -> Int {
  match end {
    :start => area.along.from - source.along.from
    :end => source.along.to - area.along.to
  }
}

// How far `area` is from one edge of `source`.
spec fn distance_across(area: Area, source: Area, edge: StripsFrom) -> Int {
  match edge {
    :front => area.across.from - source.across.from
    :back => source.across.to - area.across.to
  }
}

// Just the `earlier` strips of its section fit between the piece and that edge, and it's as wide as
// its own.
spec fn lies_across(piece: Piece, source: Area, edge: StripsFrom, earlier: [Strip]) -> Bool {
  distance_across(piece.area, source, edge) == earlier.sum(strip => Int(strip.width_mm))
    and piece.area.across.to == piece.area.across.from + piece.strip.width_mm
}

// Divides `source` into sections along its length, and each of those into strips across its width.
pub fn divide(source: Area, layout: Layout) -> List<Piece> {
  claim succeeds == adds_up(source, layout.sections)
  claim if succeeds { tiles(result, source) }
  claim if succeeds { follows_layout(result, source, layout) }
  claim if succeeds {
    every piece in result { piece.area.across.size() == piece.strip.width_mm }
  }

  sections = layout.sections
  length = sections.sum(section => Int(section.length_mm))
  if length != source.along.size() { fail Mismatch.lengths(length, source.along.size()) }

  is_reversed = layout.sections_from is :end
  var pieces = List<Piece>(), used = 0
  for index, section in sections {
    invariant used == sections[..index].sum(done => Int(done.length_mm))
    invariant every position: Position {
      pieces.count(piece => piece.area.contains(position))
        == if source.contains(position)
            and is_among_first(position.along, used, source.along, is_reversed) {
              1
            } else {
              0
            }
    }

    width = section.strips.sum(strip => Int(strip.width_mm))
    if width != source.across.size() { fail Mismatch.widths(index, width, source.across.size()) }

    along = next_span(source.along, is_reversed, used, section.length_mm)
    pieces.append(slit(Area { across: source.across, along }, layout.strips_from, section.strips))
    used += section.length_mm
  }

  pieces
}

// Lays strips side by side, across an area that they fill.
fn slit(area: Area, edge: StripsFrom, strips: [Strip]) -> List<Piece> {
  proved require strips.sum(strip => Int(strip.width_mm)) == area.across.size()
  claim tiles(result, area)
  claim every piece in result { piece.area.across.size() == piece.strip.width_mm }
  claim result.size == strips.size
  claim every at, piece in result {
    piece.strip == strips[at]
      and lies_across(piece, area, edge, strips[..at])
      and piece.area.along == area.along
  }

  is_reversed = edge is :back
  var pieces = List<Piece>(), used = 0
  for index, strip in strips {
    invariant used == strips[..index].sum(done => Int(done.width_mm))
    invariant every position: Position {
      pieces.count(piece => piece.area.contains(position))
        == if area.contains(position)
            and is_among_first(position.across, used, area.across, is_reversed) {
              1
            } else {
              0
            }
    }

    across = next_span(area.across, is_reversed, used, strip.width_mm)
    pieces.push(Piece { strip, area: Area { across, along: area.along } })
    used += strip.width_mm
  }

  pieces
}

// The `size` mm of `whole` that come after the first `used`. If it's reversed, they're counted back
// from its `to`.
fn next_span(whole: Span, is_reversed: Bool, used: Int, size: Extent) -> Span {
  if is_reversed {
    Span { from: whole.to - used - size, to: whole.to - used }
  } else {
    Span { from: whole.from + used, to: whole.from + used + size }
  }
}

spec fn is_among_first(at: Int, used: Int, whole: Span, is_reversed: Bool) -> Bool {
  if is_reversed { at >= whole.to - used } else { at < whole.from + used }
}
