// Defects, and the steps that flag and clear them.
part of state

// It begins at `position`, and runs toward the reel's back edge and end. Those that were saved
// before defects had a size are 1 by 1.
pub data Defect {
  reel: Text,
  position: Position,
  width_mm: Extent = 1,
  length_mm: Extent = 1,
  description: Text,
  flagged: Stamp,
  cleared: Stamp? = none,
}

pub fn Defect.area(self) -> Area {
  Area {
    across: Span { from: @position.across, to: @position.across + @width_mm },
    along: Span { from: @position.along, to: @position.along + @length_mm },
  }
}

fn Defect.check_open(self) {
  if @cleared is not none {
    fail error.conflict("It has already been cleared.", code: "already_cleared")
  }
}

// Both are by reel, and `open` leaves out the defects that have been cleared.
pub data DefectIndexes { reel: store.Index<Text>, open: store.Index<Text> }

pub DefectIndexes is store.Indexes<Text, Defect> {
  fn add_keys(edit self, _id: Text, defect: Defect) {
    @reel.add(defect.reel)
    if defect.cleared is none { @open.add(defect.reel) }
  }
}

// This keeps it quick to work out a reel's holds.
const max_open_defects = 10_000

// Returns the new defect's id.
pub fn State.flag_defect(
  edit self,
  edit tx: Tx,
  reel_id: Str,
  position: Position,
  width_mm: Extent,
  length_mm: Extent,
  description: Str,
) -> Text {
  // Any patch that's all on a reel can be flagged, until the reel has 10,000 open defects.
  claim succeeds
    == ((old @reels).row(reel_id) is some(known)
      and position.across + width_mm <= known.width_mm
      and position.along + length_mm <= known.length_mm
      and (old @defects).rows_with(it => it.open, reel_id).size() < 10_000)

  claim if succeeds {
    (old @defects).row(result) is none
      and @defects.differs_only_at(old @defects, result)
      and @defects.row(result) is some(saved)
      and saved.reel == reel_id
      and saved.position == position
      and saved.width_mm == width_mm
      and saved.length_mm == length_mm
      and saved.description == description
      and saved.flagged.by == old tx.user_id
      and saved.cleared is none
  }

  // It holds every roll of the reel that shares a position with it, even one that's yet to be cut.
  claim if succeeds and (old self).has_no_stray_release() {
    every roll_id: Text, roll: Roll {
      holds.is_held_by(self, roll_id, roll, result)
        == (roll.source.reel == reel_id and any shared: Position {
          roll.area.contains(shared)
            and 0 <= shared.across - position.across < width_mm
            and 0 <= shared.along - position.along < length_mm
        })
    }
  }

  reel = @reel(reel_id)
  if position.across + width_mm > reel.width_mm or position.along + length_mm > reel.length_mm {
    fail error.new(
      422,
      "Positions on this reel go up to {reel.width_mm - 1} mm across and {reel.length_mm - 1} mm along.",
      code: "off_reel",
    )
  }

  if @defects.count_by(it => it.open, reel_id) >= max_open_defects {
    fail error.conflict(
      "This reel already has {max_open_defects} open defects.",
      code: "too_many_defects",
    )
  }

  id = tx.new_id()
  @defects.insert(id, Defect {
    reel: reel_id,
    position,
    width_mm,
    length_mm,
    description,
    flagged: stamp(tx),
  })

  prove every area: Area {
    holds.shares_position(@defect(id), area) == any shared: Position {
      area.contains(shared)
        and 0 <= shared.across - position.across < width_mm
        and 0 <= shared.along - position.along < length_mm
    }
  } by {
    holds.sharing_is_having_a_position(@defect(id), area)
  }

  id
}

pub fn State.clear_defect(edit self, tx: Tx, id: Str) {
  // An open defect can always be cleared, and then holds nothing.
  claim succeeds == ((old @defects).row(id) is some(was) and was.cleared is none)
  claim if succeeds {
    @defects.row(id)?.cleared is some(cleared) and cleared.by == tx.user_id
  }

  claim if succeeds {
    every roll_id: Text, roll: Roll { not holds.is_held_by(self, roll_id, roll, id) }
  }

  // Clearing one defect releases none of the others' holds.
  claim @defects.differs_only_at(old @defects, id)

  var defect = @defect(id)
  defect.check_open()
  defect.cleared = stamp(tx)
  @defects.put(id, defect)
}

spec fn Defect.lies_within(self, width_mm: Int, length_mm: Int) -> Bool {
  @position.across + @width_mm <= width_mm and @position.along + @length_mm <= length_mm
}

spec fn State.has_open_defects_within(self, reel_id: Text, width_mm: Int, length_mm: Int) -> Bool {
  every id: Text {
    if @defects.row(id) is some(defect) and defect.reel == reel_id and defect.cleared is none {
      defect.lies_within(width_mm, length_mm)
    }
  }
}

// The harm would be a defect off the edge of its reel, where it holds nothing though nobody has
// cleared it. `State.rules` has every change prove that it keeps this true.
spec fn State.has_no_stray_defect(self) -> Bool {
  every id: Text {
    if @defects.row(id) is some(defect) {
      @reels.row(defect.reel) is some(reel)
        and (defect.cleared is not none or defect.lies_within(reel.width_mm, reel.length_mm))
    }
  }
}

pub proof fn a_new_register_has_no_stray_defect() { claim State {}.has_no_stray_defect() }

// The least width and length that have room for all of a reel's open defects.
fn State.reach_of_open_defects(self, reel_id: Text) -> (Int, Int) {
  claim every width: Extent, length: Extent {
    (result.0 <= width and result.1 <= length) == @has_open_defects_within(reel_id, width, length)
  }

  var across = 0, along = 0
  for row in @defects.all_with_key(it => it.open, reel_id) {
    invariant every width: Extent, length: Extent {
      @has_open_defects_within(reel_id, width, length)
        == (across <= width and along <= length and every id: Text {
          _rest.rows_left().get(id) is not some(later) or later.lies_within(width, length)
        })
    }

    defect = row.value()
    across = max(across, defect.position.across + defect.width_mm)
    along = max(along, defect.position.along + defect.length_mm)
  }

  (across, along)
}
