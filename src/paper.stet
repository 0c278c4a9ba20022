// Places on a parent reel. Every roll and defect is located on the reel that it came from, however
// many cuts ago that was. All measurements are whole millimeters, so sums are exact.
import json { Json }

const max_mm = 1_000_000_000  // 1,000 km, which is far more than a reel holds

// A width or a length.
pub type Extent = Int where 1 <= it <= max_mm

// A distance from the reel's front edge, or from its start.
pub type Offset = Int where 0 <= it <= max_mm

pub data Position { across: Offset, along: Offset }

// It includes `from` but not `to`, so a position right on a cut is in the piece that starts there.
pub data Span { from: Offset, to: Offset } where from < to
pub Span is Json

pub fn Span.size(self) -> Extent { @to - @from }

// A rectangle of paper.
pub data Area { across: Span, along: Span }

pub fn whole_reel(width: Extent, length: Extent) -> Area {
  Area { across: Span { from: 0, to: width }, along: Span { from: 0, to: length } }
}

pub fn Area.contains(self, position: Position) -> Bool {
  @across.from <= position.across < @across.to and @along.from <= position.along < @along.to
}

// Whether `pieces` cover all of this area and nothing else, without overlapping.
pub fn Area.is_filled_by(self, pieces: [Area]) -> Bool {
  for index, piece in pieces {
    if not (@across.encloses(piece.across) and @along.encloses(piece.along)) { return false }
    if pieces[..index].any(earlier => earlier.overlaps(piece)) { return false }
  }

  pieces.sum(piece => piece.square_mm()) == @square_mm()
}

fn Span.encloses(self, other: Span) -> Bool { @from <= other.from and other.to <= @to }
fn Span.overlaps(self, other: Span) -> Bool { @from < other.to and other.from < @to }

fn Area.overlaps(self, other: Area) -> Bool {
  @across.overlaps(other.across) and @along.overlaps(other.along)
}

fn Area.square_mm(self) -> Int { @across.size() * @along.size() }
