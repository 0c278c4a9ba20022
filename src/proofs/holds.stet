// Why the holds that are found are the ones that the rule gives.
part of holds

spec fn is_oldest_first(open: [OpenDefect]) -> Bool { open.strictly_sorted((a, b) => a.id < b.id) }

spec fn are_open_defects(state: State, reel: Text, found: [OpenDefect]) -> Bool {
  is_oldest_first(found)
    and (every entry in found {
      state.defects.row(entry.id) is some(defect)
        and defect.reel == reel
        and defect.cleared is none
        and entry.area.across.from == defect.position.across
        and entry.area.across.to == defect.position.across + defect.width_mm
        and entry.area.along.from == defect.position.along
        and entry.area.along.to == defect.position.along + defect.length_mm
    })
    and every id: Text {
      if state.defects.row(id) is some(defect) and defect.reel == reel and defect.cleared is none {
        any entry in found { entry.id == id }
      }
    }
}

// `places` has just the defects of `open` that the pieces of `parent` are released from.
spec fn are_inherited(places: BitSet, state: State, open: [OpenDefect], parent: Text?) -> Bool {
  every place, defect in open {
    places.has(place) == inherits_release(state, parent, defect.id)
  }
}

spec fn ReelDefects.is_true_to(self, state: State) -> Bool {
  every id, places in @passed_on { are_inherited(places, state, @open, id) }
}

// `line` begins with `first`, each of its rolls was cut from the next, and its last from `after`.
spec fn is_line(state: State, first: Text?, line: [Text], after: Text?) -> Bool {
  first == (if line.size > 0 { some(line[0]) } else { after }) and every at, id in line {
    state.rolls.row(id)?.source.roll == if at + 1 < line.size { some(line[at + 1]) } else { after }
  }
}

spec fn holders_among(state: State, id: Text, roll: Roll, open: [OpenDefect]) -> [Text] {
  open.map(defect => defect.id).filter(defect_id => is_held_by(state, id, roll, defect_id))
}

proof fn all_holders_are_open(state: State, id: Text, roll: Roll, open: [OpenDefect]) {
  require are_open_defects(state, roll.source.reel, open)
  claim holders_among(state, id, roll, open) == holders(state, id, roll)
  claim (holders(state, id, roll).size > 0)
    == any defect_id: Text { is_held_by(state, id, roll, defect_id) }

  same_members_sorted(
    holders_among(state, id, roll, open),
    holders(state, id, roll),
    (a, b) => a < b,
  )
}

// Descent goes one generation at a time.
proof fn descent_unfolds(state: State, parent: Text?, other: Text) {
  claim descends(state, parent, other)
    == (parent is some(id)
      and (id == other or descends(state, state.rolls.row(id)?.source.roll, other)))

  if parent is some(id) {
    above = state.rolls.row(id)?.source.roll
    prove every generations: Generations {
      if forebear(state, above, generations.count) == other { descends(state, parent, other) }
    } by {
      descends_after(state, parent, other, max(generations.count, 0) + 1)
    }
  }
}

proof fn descends_after(state: State, parent: Text?, id: Text, count: Int) {
  claim if forebear(state, parent, count) == id { descends(state, parent, id) }
}

proof fn inheritance_unfolds(state: State, parent: Text?) {
  claim every defect_id: Text {
    inherits_release(state, parent, defect_id)
      == (parent is some(id)
        and (state.releases.row((id, defect_id)) is not none
          or inherits_release(state, state.rolls.row(id)?.source.roll, defect_id)))
  }

  prove every other: Text {
    descends(state, parent, other)
      == (parent is some(id)
        and (id == other or descends(state, state.rolls.row(id)?.source.roll, other)))
  } by {
    descent_unfolds(state, parent, other)
  }
}

// A change that gives no roll another parent leaves each roll's descent as it was.
pub spec fn has_same_parents(before: State, after: State) -> Bool {
  every id: Text {
    before.rolls.row(id)?.source.roll == after.rolls.row(id)?.source.roll
  }
}

proof fn forebear_stays(before: State, after: State, parent: Text?, generations: Int) {
  require has_same_parents(before, after)
  claim forebear(before, parent, generations) == forebear(after, parent, generations)

  if generations > 0 and parent is some(id) {
    forebear_stays(before, after, before.rolls.row(id)?.source.roll, generations - 1)
  }
}

pub proof fn descent_stays(before: State, after: State) {
  require has_same_parents(before, after)
  claim every parent: Text?, id: Text {
    descends(before, parent, id) == descends(after, parent, id)
  }

  prove every parent: Text?, generations: Generations {
    forebear(before, parent, generations.count) == forebear(after, parent, generations.count)
  } by {
    forebear_stays(before, after, parent, generations.count)
  }
}

pub proof fn holds_stay(before: State, after: State) {
  require has_same_parents(before, after)
  require identical(before.defects, after.defects) and identical(before.releases, after.releases)
  claim every id: Text, roll: Roll, defect_id: Text {
    is_held_by(before, id, roll, defect_id) == is_held_by(after, id, roll, defect_id)
  }

  descent_stays(before, after)
}

pub proof fn sharing_is_having_a_position(defect: Defect, area: Area) {
  claim shares_position(defect, area) == any shared: Position {
    area.contains(shared)
      and 0 <= shared.across - defect.position.across < defect.width_mm
      and 0 <= shared.along - defect.position.along < defect.length_mm
  }

  // If they share any position, they share this one.
  corner = Position {
    across: max(defect.position.across, area.across.from),
    along: max(defect.position.along, area.along.from),
  }

  prove if shares_position(defect, area) { area.contains(corner) }
}
