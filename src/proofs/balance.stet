// Why a cut keeps the register balanced, and why a roll then lies inside those that it came from.
part of state

// Since `before`, `source` has gained rolls that fill all of `area` but the trim, and no other
// source has gained or lost any.
spec fn State.has_divided(self, before: State, source: Source, area: Area, trim: [Area]) -> Bool {
  every other: Source {
    every position: Position {
      @rolls_at(other, position) - before.rolls_at(other, position)
        == if other == source {
          Int(area.contains(position)) - trim.count(each => each.contains(position))
        } else {
          0
        }
    }
  }
}

// Since `before`, rolls have used up all of `area` on this reel but the trim, and nothing else.
spec fn State.has_used(self, before: State, reel_id: Text, area: Area, trim: [Area]) -> Bool {
  every other: Text {
    every position: Position {
      @uses_by_rolls(other, position) - before.uses_by_rolls(other, position)
        == if other == reel_id {
          Int(area.contains(position)) - trim.count(each => each.contains(position))
        } else {
          0
        }
    }
  }
}

// The same two facts partway through a cut, when only `pieces` have been placed.
spec fn State.has_placed(
  self,
  before: State,
  source: Source,
  pieces: [Piece],
  trim: [Area],
) -> Bool {
  every position: Position {
    in_rolls = pieces.count(piece => piece.area.contains(position))
      - trim.count(each => each.contains(position))
    (every other: Source {
      @rolls_at(other, position) - before.rolls_at(other, position)
        == if other == source { in_rolls } else { 0 }
    })
      and every other: Text {
        @uses_by_rolls(other, position) - before.uses_by_rolls(other, position)
          == if other == source.reel { in_rolls } else { 0 }
      }
  }
}

// The counts have gone up by just this roll.
spec fn State.has_added(self, before: State, roll: Roll) -> Bool {
  every position: Position {
    (every source: Source {
      @rolls_at(source, position)
        == before.rolls_at(source, position)
          + Int(roll.source == source and roll.area.contains(position))
    })
      and every reel_id: Text {
        @uses_by_rolls(reel_id, position)
          == before.uses_by_rolls(reel_id, position) + roll.uses(reel_id, position)
      }
  }
}

// `source` has been cut since `before`, and nothing else has.
spec fn State.has_cut_only(self, before: State, source: Source) -> Bool {
  before.saved_cut(source) is none
    and @saved_cut(source) is some((area, cut))
    and @has_divided(before, source, area, cut.trim)
    and every other: Source {
      other == source or @saved_cut(other) == before.saved_cut(other)
    }
}

proof fn cutting_adds_up(before: State, after: State, source: Source) {
  require after.has_cut_only(before, source)
  claim if before.is_balanced() {
    every other: Source { after.adds_up(other) }
  }
}

proof fn accounts_stay(before: State, after: State) {
  require identical(before.reels, after.reels)
  require every reel_id: Text {
    every position: Position {
      after.uses_by_rolls(reel_id, position) == before.uses_by_rolls(reel_id, position)
    }
  }

  claim if before.is_balanced() {
    every reel_id: Text { after.accounts_for(reel_id) }
  }
}

proof fn parent_was_cut_around(state: State, id: Text, roll: Roll, position: Position) {
  require state.is_balanced(),
    identical(state.rolls.row(id), some(roll)),
    roll.area.contains(position)
  claim if roll.source.roll is some(parent) { state.was_cut_around(parent, position) }
}

proof fn forebear_was_cut_around(
  state: State,
  id: Text,
  roll: Roll,
  position: Position,
  earlier: Text,
  generations: Int,
) {
  require state.is_balanced(),
    identical(state.rolls.row(id), some(roll)),
    roll.area.contains(position)
  decreases max(generations, 0)
  claim if holds.forebear(state, roll.source.roll, generations) == earlier {
    state.was_cut_around(earlier, position)
  }

  parent_was_cut_around(state, id, roll, position)
  if generations > 0
      and roll.source.roll is some(parent_id)
      and state.rolls.row(parent_id) is some(parent) {
    forebear_was_cut_around(state, parent_id, parent, position, earlier, generations - 1)
  }
}

proof fn only_cut_rolls_have_descendants(state: State, earlier: Text) {
  claim if state.is_balanced() {
    every id: Text {
      if state.rolls.row(id) is some(roll) and holds.descends(state, roll.source.roll, earlier) {
        state.rolls.row(earlier)?.fate is some(:cut(_))
      }
    }
  }

  prove every id: Text {
    if state.is_balanced()
        and state.rolls.row(id) is some(roll)
        and holds.descends(state, roll.source.roll, earlier) {
      state.rolls.row(earlier)?.fate is some(:cut(_))
    }
  } by {
    if state.rolls.row(id) is some(roll) {
      descendants_lie_inside(state, id, earlier, Position {
        across: roll.area.across.from,
        along: roll.area.along.from,
      })
    }
  }
}
