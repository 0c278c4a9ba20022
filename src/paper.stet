// Places on a parent reel. Every roll and defect is located on the reel that it came from, however
// many cuts ago that was. All measurements are whole millimeters, so sums are exact.
part proofs/paper

import json { Json }

const max_mm = 1_000_000_000  // 1,000 km, which is far more than a reel holds

// A width or a length.
pub type Extent = Int where 1 <= it <= max_mm

// A distance from the reel's front edge, or from its start.
pub type Offset = Int where 0 <= it <= max_mm

pub data Position { across: Offset, along: Offset }

// It includes `from` but not `to`, so a position right on a cut is in the piece that starts there.
pub data Span { from: Offset, to: Offset } where from < to
pub Span is Json

pub fn Span.size(self) -> Extent { @to - @from }

// A rectangle of paper.
pub data Area { across: Span, along: Span }

pub fn whole_reel(width: Extent, length: Extent) -> Area {
  Area { across: Span { from: 0, to: width }, along: Span { from: 0, to: length } }
}

pub fn Area.contains(self, position: Position) -> Bool {
  @across.from <= position.across < @across.to and @along.from <= position.along < @along.to
}

// Every position in `area` is in exactly one of the pieces, and no other position is in any.
pub spec fn fills(pieces: [Area], area: Area) -> Bool {
  every position: Position {
    pieces.count(piece => piece.contains(position)) == if area.contains(position) { 1 } else { 0 }
  }
}

pub fn Area.is_filled_by(self, pieces: [Area]) -> Bool {
  claim result == fills(pieces, self)

  proof filling_is_apart_and_inside(pieces, self)
  for index, piece in pieces {
    if not (@across.encloses(piece.across) and @along.encloses(piece.along)) { return false }
    if pieces[..index].any(earlier => earlier.overlaps(piece)) { return false }
  }

  proof only_a_gap_lowers_the_total(pieces, self)
  pieces.sum(piece => piece.square_mm()) == @square_mm()
}

fn Span.encloses(self, other: Span) -> Bool { @from <= other.from and other.to <= @to }
fn Span.overlaps(self, other: Span) -> Bool { max(@from, other.from) < min(@to, other.to) }

// Whether they share a position. Areas that only border each other don't.
pub fn Area.overlaps(self, other: Area) -> Bool {
  @across.overlaps(other.across) and @along.overlaps(other.along)
}

// The paper that's in both.
pub fn Area.overlap(self, other: Area) -> Area {
  require @overlaps(other)
  claim every position: Position {
    result.contains(position) == (@contains(position) and other.contains(position))
  }

  Area { across: @across.overlap(other.across), along: @along.overlap(other.along) }
}

fn Span.overlap(self, other: Span) -> Span {
  Span { from: max(@from, other.from), to: min(@to, other.to) }
}

fn Area.square_mm(self) -> Int { @across.size() * @along.size() }
