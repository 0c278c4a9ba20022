// The rule that the saved rolls and trim add up exactly to what was cut.
part of state

// How many of the saved rolls that were cut from `source` contain a position.
spec fn State.rolls_at(self, source: Source, position: Position) -> Int {
  @rolls.entries().count(((_, roll)) => roll.source == source and roll.area.contains(position))
}

// The area of a reel or a roll and how it was cut. It's the claims' own version of `find_cut`.
spec fn State.saved_cut(self, source: Source) -> (Area, Cut)? {
  if source.roll is some(id) {
    if @rolls.row(id) is some(roll) and roll.source.reel == source.reel and roll.fate is :cut(cut) {
      return (roll.area, cut)
    }
  } else if @reels.row(source.reel) is some(reel) and reel.cut is some(cut) {
    return (reel.area(), cut)
  }

  none
}

// If `source` has been cut, each position in it is in exactly one of its rolls or its trim, and no
// other position is in any. If it hasn't, no roll comes from it.
spec fn State.adds_up(self, source: Source) -> Bool {
  opaque
  every position: Position {
    if @saved_cut(source) is some((area, cut)) {
      @rolls_at(source, position) + cut.trim.count(trim => trim.contains(position))
        == if area.contains(position) { 1 } else { 0 }
    } else {
      @rolls_at(source, position) == 0
    }
  }
}

// How many times a roll uses up a position: as itself, or once it has been cut, as its trim.
spec fn Roll.uses(self, reel_id: Text, position: Position) -> Int {
  if @source.reel != reel_id { return 0 }
  match @fate {
    :in_stock | :shipped(_) => Int(@area.contains(position))
    :cut(cut) => cut.trim.count(trim => trim.contains(position))
  }
}

spec fn State.uses_by_rolls(self, reel_id: Text, position: Position) -> Int {
  @rolls.entries().sum(((_, roll)) => roll.uses(reel_id, position))
}

// The harm that mustn't happen is that paper is lost, or promised to two customers. However many
// generations there are, each position on a reel that has been cut is in stock, shipped or trim,
// just once. No other position is any of those.
spec fn State.accounts_for(self, reel_id: Text) -> Bool {
  opaque
  every position: Position {
    if @reels.row(reel_id) is some(reel) and reel.cut is some(cut) {
      @uses_by_rolls(reel_id, position) + cut.trim.count(trim => trim.contains(position))
        == Int(position.across < reel.width_mm and position.along < reel.length_mm)
    } else {
      @uses_by_rolls(reel_id, position) == 0
    }
  }
}

// `State.rules` has every change prove that it keeps this true.
spec fn State.is_balanced(self) -> Bool {
  opaque
  (every source: Source { @adds_up(source) }) and every reel_id: Text { @accounts_for(reel_id) }
}

pub proof fn a_new_register_is_balanced() { claim State {}.is_balanced() }

spec fn State.was_cut_around(self, id: Text, position: Position) -> Bool {
  @rolls.row(id) is some(roll) and roll.fate is :cut(_) and roll.area.contains(position)
}

// A release passes to the rolls that descend from its own, so this is why it never frees paper
// that the inspector didn't pass, however often that's cut again.
pub proof fn descendants_lie_inside(state: State, id: Text, earlier: Text, position: Position) {
  claim if state.is_balanced()
      and state.rolls.row(id) is some(roll)
      and roll.area.contains(position)
      and holds.descends(state, roll.source.roll, earlier) {
    state.was_cut_around(earlier, position)
  }

  if state.is_balanced() and state.rolls.row(id) is some(roll) and roll.area.contains(position) {
    prove every generations: holds.Generations {
      holds.forebear(state, roll.source.roll, generations.count) != earlier
        or state.was_cut_around(earlier, position)
    } by {
      forebear_was_cut_around(state, id, roll, position, earlier, generations.count)
    }
  }
}

// The area of a reel or a roll and how it was cut, or none if it hasn't been.
fn State.find_cut(self, source: Source) -> (Area, Cut)? {
  claim result == @saved_cut(source)

  if source.roll is some(id) {
    roll = try @rolls.get(id)
    :cut(cut) = roll.fate else return none
    if roll.source.reel == source.reel { (roll.area, cut) } else { none }
  } else {
    reel = try @reels.get(source.reel)
    (reel.area(), try reel.cut)
  }
}

// What the store tests before it saves a change.
fn State.is_cut_exactly(self, source: Source) -> Bool {
  claim result == @adds_up(source)

  areas = @rolls_cut_from(source).map(((_, roll)) => roll.area)
  prove every position: Position {
    areas.count(area => area.contains(position)) == @rolls_at(source, position)
  }

  if areas.first() is some(first) {
    spec corner = Position { across: first.across.from, along: first.along.from }
    prove areas.count(area => area.contains(corner)) > 0
  }

  (area, cut) = @find_cut(source) else return areas.is_empty()
  area.is_filled_by(areas + cut.trim)
}

// The reels and rolls that a change has cut, or has added a roll to.
fn sources_changed(before: State, after: State) -> Set<Source> {
  spec is_one_change =
    after.reels.has_same_origin(before.reels) and after.rolls.has_same_origin(before.rolls)

  claim if is_one_change {
    every source: Source {
      if after.saved_cut(source) is some(cut) and before.saved_cut(source) != cut {
        result.has(source)
      }
    }
  }

  claim if is_one_change {
    every id: Text {
      if before.rolls.row(id) is none and after.rolls.row(id) is some(roll) {
        result.has(roll.source)
      }
    }
  }

  (reel_ids, roll_ids) =
    (changed_ids(before.reels, after.reels), changed_ids(before.rolls, after.rolls))
  var sources = Set<Source>()
  for id in reel_ids {
    invariant every done in reel_ids {
      _rest.has(done) or after.reels.row(done)?.cut is none or sources.has(Source { reel: done })
    }

    if after.reels.get(id)?.cut is not none { sources.add(Source { reel: id }) }
  }

  spec cut_reels = sources
  for id in roll_ids {
    invariant every source: Source {
      if cut_reels.has(source) { sources.has(source) }
    }

    invariant every done in roll_ids {
      if not _rest.has(done) and after.rolls.row(done) is some(roll) {
        (before.rolls.row(done) is not none or sources.has(roll.source))
          and (roll.fate is not :cut(_)
            or sources.has(Source { reel: roll.source.reel, roll: done }))
      }
    }

    roll = after.rolls.get(id) else continue
    if not before.rolls.has(id) { sources.add(roll.source) }
    if roll.fate is :cut(_) { sources.add(Source { reel: roll.source.reel, roll: id }) }
  }

  sources
}

// The ids of the rows that a change has added, edited or removed.
fn changed_ids<Row: Copy + Owned + Equal, By: store.Indexes<Text, Row>>(
  before: store.Table<Text, Row, store.InMemory, By>,
  after: store.Table<Text, Row, store.InMemory, By>,
) -> Set<Text> {
  claim if after.has_same_origin(before) {
    every id: Text { after.row(id) == before.row(id) or result.has(id) }
  }

  var ids = Set<Text>()
  _ = after.all_changes(before, (id, _, _) => {
    ids.add(id)
    true
  })

  // A proof knows what `all_changes` tests, but not what its closure collects.
  if not after.all_changes(before, (id, _, _) => ids.has(id)) { panic("a changed row was missed") }
  ids
}
