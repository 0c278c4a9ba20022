// Cuts, and the steps that divide a reel or a roll into rolls and trim.
part of state

// The rolls that a cut made have rows of their own, so it keeps just the trim.
pub data Cut { trim: List<Area>, recorded: Stamp }

// What a cut divides: a reel, or else one of that reel's rolls.
pub data Source { reel: Text, roll: Text? = none }

// No two sources share a key, even if a roll's id were empty.
fn Source.key(self) -> (Text, Bool, Text) { (@reel, @roll is not none, @roll else "") }

fn already_cut() -> error.Error {
  error.conflict("It has already been cut.", code: "already_cut")
}

// In the order of the layout.
pub fn State.rolls_cut_from(self, source: Source) -> List<(Text, Roll)> {
  claim result == @rolls.entries().filter(((_, roll)) => roll.source == source)

  rows = @rolls.all_with_key(it => it.source, source.key()).to_list()
  proof same_members_sorted(
    rows,
    @rolls.entries().filter(((_, roll)) => roll.source == source),
    (a, b) => a.0 < b.0,
  )
  rows
}

pub fn State.cut_reel(edit self, edit tx: Tx, id: Str, layout: Layout) {
  // A reel is cut if it's whole and the layout adds up, and never otherwise.
  claim succeeds
    == ((old @reels).row(id) is some(was)
      and was.cut is none
      and slitting.adds_up(was.area(), layout.sections))

  claim if succeeds {
    @saved_cut(Source { reel: id }) is some((area, cut))
      and area == (old self).reel(id).area()
      and @has_gained(old self, Source { reel: id }, cut.trim, slitting.divide(area, layout))
  }

  // Nothing else changes, so a cut can't release a hold or use up another roll.
  claim @reels.differs_only_at(old @reels, id) and identical(@defects, old @defects)
  claim identical(@releases, old @releases)
  claim every other: Text { @keeps_roll(old self, other) }
  claim if succeeds and (old self).is_balanced() { @is_balanced() }

  var reel = @reel(id)
  if reel.cut is not none { fail already_cut() }

  reel.cut = @add_pieces(edit tx, Source { reel: id }, reel.area(), layout)
  @reels.put(id, reel)
  proof cutting_adds_up(old self, self, Source { reel: id })
}

pub fn State.cut_roll(edit self, edit tx: Tx, id: Str, layout: Layout) {
  // A roll is cut if it's in stock and the layout adds up, and never otherwise. It may be held.
  claim succeeds
    == ((old @rolls).row(id) is some(was)
      and was.fate is :in_stock
      and slitting.adds_up(was.area, layout.sections))

  claim if succeeds {
    was = (old self).roll(id)
    source = Source { reel: was.source.reel, roll: id }
    @saved_cut(source) is some((_, cut))
      and @has_gained(old self, source, cut.trim, slitting.divide(was.area, layout))
  }

  // Nothing else changes.
  claim identical(@reels, old @reels) and identical(@defects, old @defects)
  claim identical(@releases, old @releases)
  claim every other: Text { other == id or @keeps_roll(old self, other) }
  claim if succeeds and (old self).is_balanced() { @is_balanced() }

  var roll = @roll(id)
  roll.check_in_stock()
  source = Source { reel: roll.source.reel, roll: id }
  roll.fate = :cut(@add_pieces(edit tx, source, roll.area, layout))
  @rolls.put(id, roll)
  prove every other: Source {
    other == source or @saved_cut(other) == (old self).saved_cut(other)
  }

  proof cutting_adds_up(old self, self, source)
  proof accounts_stay(old self, self)
}

// If there was such a roll `before`, it's still as it was.
spec fn State.keeps_roll(self, before: State, id: Text) -> Bool {
  before.rolls.row(id) is none or identical(@rolls.row(id), before.rolls.row(id))
}

// `trim` and the rolls that are new since `before` are just `pieces`, each with its area,
// its kind and its customer.
spec fn State.has_gained(
  self,
  before: State,
  source: Source,
  trim: [Area],
  pieces: [Piece],
) -> Bool {
  trim == pieces.filter(piece => piece.strip.kind is :trim).map(piece => piece.area)
    and (every piece in pieces {
      if piece.strip.kind is :roll {
        any id: Text {
          before.rolls.row(id) is none
            and @rolls.row(id) is some(roll)
            and roll.is_made_of(piece, source)
        }
      }
    })
    and every id: Text {
      if before.rolls.row(id) is none and @rolls.row(id) is some(roll) {
        any piece in pieces { piece.strip.kind is :roll and roll.is_made_of(piece, source) }
      }
    }
}

spec fn Roll.is_made_of(self, piece: Piece, source: Source) -> Bool {
  @source == source
    and @area == piece.area
    and @customer == piece.strip.customer
    and @fate is :in_stock
}

// Adds the rolls of a layout, and returns the cut for the caller to save with its source.
fn State.add_pieces(edit self, edit tx: Tx, source: Source, area: Area, layout: Layout) -> Cut {
  claim succeeds == slitting.adds_up(area, layout.sections)
  claim if succeeds {
    @has_gained(old self, source, result.trim, slitting.divide(area, layout))
  }

  claim every id: Text { @keeps_roll(old self, id) }
  claim if succeeds { @has_divided(old self, source, area, result.trim) }
  claim if succeeds { @has_used(old self, source.reel, area, result.trim) }

  pieces = slitting.divide(area, layout) catch mismatch { fail mismatch.error() }
  var trim = List<Area>()
  for index, piece in pieces {
    invariant @has_gained(old self, source, trim, pieces[..index])
    invariant every id: Text { @keeps_roll(old self, id) }
    invariant @has_placed(old self, source, pieces[..index], trim)

    match piece.strip.kind {
      :roll =>
        @add_roll(tx.new_id(), Roll { source, area: piece.area, customer: piece.strip.customer })
      :trim => trim.push(piece.area)
    }
  }

  Cut { trim, recorded: stamp(tx) }
}

fn State.add_roll(edit self, id: Text, roll: Roll) {
  claim (old @rolls).row(id) is none and identical(@rolls.row(id), some(roll))
  claim @rolls.differs_only_at(old @rolls, id)
  claim @has_added(old self, roll)

  @rolls.insert(id, roll)
}
