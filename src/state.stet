// The stored register, and the only functions that change it.
part state/reels, state/cuts, state/rolls, rules, balance, proofs/balance

import error
import json { Json }
import server/saved_state { Tx }
import server/store
import ./access { Job }
import ./holds
import ./paper { Area, Extent, Position, Span }
import ./slitting { Layout, Piece }

// Who did something, and when.
pub data Stamp is Json { by: Text, at: Moment }

fn stamp(tx: Tx) -> Stamp { Stamp { by: tx.user_id, at: tx.now } }

// It begins at `position`, and runs toward the reel's back edge and end. Those that were saved
// before defects had a size are 1 by 1.
pub data Defect {
  reel: Text,
  position: Position,
  width_mm: Extent = 1,
  length_mm: Extent = 1,
  description: Text,
  flagged: Stamp,
  cleared: Stamp? = none,
}

pub fn Defect.area(self) -> Area {
  Area {
    across: Span { from: @position.across, to: @position.across + @width_mm },
    along: Span { from: @position.along, to: @position.along + @length_mm },
  }
}

fn Defect.check_open(self) {
  if @cleared is not none {
    fail error.conflict("It has already been cleared.", code: "already_cleared")
  }
}

// Both are by reel, and `open` leaves out the defects that have been cleared.
pub data DefectIndexes { reel: store.Index<Text>, open: store.Index<Text> }

pub DefectIndexes is store.Indexes<Text, Defect> {
  fn add_keys(edit self, _id: Text, defect: Defect) {
    @reel.add(defect.reel)
    if defect.cleared is none { @open.add(defect.reel) }
  }
}

// An inspector's word that a roll is sound despite a defect. Its key is the roll's id and then the
// defect's. `order` sorts by age, even if the clock is set back.
pub data Release { order: Text, reason: Text, released: Stamp }

pub data ReleaseIndexes { defect: store.Index<(Text, Text)> }

pub ReleaseIndexes is store.Indexes<(Text, Text), Release> {
  fn add_keys(edit self, key: (Text, Text), release: Release) {
    @defect.add((key.1, release.order))
  }
}

// This keeps it quick to work out a reel's holds.
const max_open_defects = 10_000

pub type State {
  pub readonly reels: store.Table<Text, Reel> = store.Table(),
  pub readonly rolls: store.Table<Text, Roll, store.InMemory, RollIndexes> = store.Table(),
  pub readonly defects: store.Table<Text, Defect, store.InMemory, DefectIndexes> = store.Table(),
  pub readonly releases: store.Table<(Text, Text), Release, store.InMemory, ReleaseIndexes> =
    store.Table(),
  pub readonly corrections: store.Table<(Text, Int), Correction> = store.Table(),
}

pub State is store.Tables

pub const database = saved_state.Database<State>.new()

pub fn State.reel(self, id: Str) -> Reel { error.found(@reels.get(id)) }
pub fn State.roll(self, id: Str) -> Roll { error.found(@rolls.get(id)) }
pub fn State.defect(self, id: Str) -> Defect { error.found(@defects.get(id)) }

spec fn Defect.lies_within(self, width_mm: Int, length_mm: Int) -> Bool {
  @position.across + @width_mm <= width_mm and @position.along + @length_mm <= length_mm
}

spec fn State.has_open_defects_within(self, reel_id: Text, width_mm: Int, length_mm: Int) -> Bool {
  every id: Text {
    if @defects.row(id) is some(defect) and defect.reel == reel_id and defect.cleared is none {
      defect.lies_within(width_mm, length_mm)
    }
  }
}

// The harm would be a defect off the edge of its reel, where it holds nothing though nobody has
// cleared it. `State.rules` has every change prove that it keeps this true.
spec fn State.has_no_stray_defect(self) -> Bool {
  every id: Text {
    if @defects.row(id) is some(defect) {
      @reels.row(defect.reel) is some(reel)
        and (defect.cleared is not none or defect.lies_within(reel.width_mm, reel.length_mm))
    }
  }
}

pub proof fn a_new_register_has_no_stray_defect() { claim State {}.has_no_stray_defect() }

// The least width and length that have room for all of a reel's open defects.
fn State.reach_of_open_defects(self, reel_id: Text) -> (Int, Int) {
  claim every width: Extent, length: Extent {
    (result.0 <= width and result.1 <= length) == @has_open_defects_within(reel_id, width, length)
  }

  var across = 0, along = 0
  for row in @defects.all_with_key(it => it.open, reel_id) {
    invariant every width: Extent, length: Extent {
      @has_open_defects_within(reel_id, width, length)
        == (across <= width and along <= length and every id: Text {
          _rest.rows_left().get(id) is not some(later) or later.lies_within(width, length)
        })
    }

    defect = row.value()
    across = max(across, defect.position.across + defect.width_mm)
    along = max(along, defect.position.along + defect.length_mm)
  }

  (across, along)
}

// `State.rules` has every change prove that it keeps this true, so a new defect has no releases.
spec fn State.has_no_stray_release(self) -> Bool {
  every roll_id: Text, defect_id: Text {
    @releases.row((roll_id, defect_id)) is none or @defects.row(defect_id) is not none
  }
}

pub proof fn a_new_register_has_no_stray_release() { claim State {}.has_no_stray_release() }

// Returns the new defect's id.
pub fn State.flag_defect(
  edit self,
  edit tx: Tx,
  reel_id: Str,
  position: Position,
  width_mm: Extent,
  length_mm: Extent,
  description: Str,
) -> Text {
  // Any patch that's all on a reel can be flagged, until the reel has 10,000 open defects.
  claim succeeds
    == ((old @reels).row(reel_id) is some(known)
      and position.across + width_mm <= known.width_mm
      and position.along + length_mm <= known.length_mm
      and (old @defects).rows_with(it => it.open, reel_id).size() < 10_000)

  claim if succeeds {
    (old @defects).row(result) is none
      and @defects.differs_only_at(old @defects, result)
      and @defects.row(result) is some(saved)
      and saved.reel == reel_id
      and saved.position == position
      and saved.width_mm == width_mm
      and saved.length_mm == length_mm
      and saved.description == description
      and saved.flagged.by == old tx.user_id
      and saved.cleared is none
  }

  // It holds every roll of the reel that shares a position with it, even one that's yet to be cut.
  claim if succeeds and (old self).has_no_stray_release() {
    every roll_id: Text, roll: Roll {
      holds.is_held_by(self, roll_id, roll, result)
        == (roll.source.reel == reel_id and any shared: Position {
          roll.area.contains(shared)
            and 0 <= shared.across - position.across < width_mm
            and 0 <= shared.along - position.along < length_mm
        })
    }
  }

  reel = @reel(reel_id)
  if position.across + width_mm > reel.width_mm or position.along + length_mm > reel.length_mm {
    fail error.new(
      422,
      "Positions on this reel go up to {reel.width_mm - 1} mm across and {reel.length_mm - 1} mm along.",
      code: "off_reel",
    )
  }

  if @defects.count_by(it => it.open, reel_id) >= max_open_defects {
    fail error.conflict(
      "This reel already has {max_open_defects} open defects.",
      code: "too_many_defects",
    )
  }

  id = tx.new_id()
  @defects.insert(id, Defect {
    reel: reel_id,
    position,
    width_mm,
    length_mm,
    description,
    flagged: stamp(tx),
  })

  prove every area: Area {
    holds.shares_position(@defect(id), area) == any shared: Position {
      area.contains(shared)
        and 0 <= shared.across - position.across < width_mm
        and 0 <= shared.along - position.along < length_mm
    }
  } by {
    holds.sharing_is_having_a_position(@defect(id), area)
  }

  id
}

pub fn State.clear_defect(edit self, tx: Tx, id: Str) {
  // An open defect can always be cleared, and then holds nothing.
  claim succeeds == ((old @defects).row(id) is some(was) and was.cleared is none)
  claim if succeeds {
    @defects.row(id)?.cleared is some(cleared) and cleared.by == tx.user_id
  }

  claim if succeeds {
    every roll_id: Text, roll: Roll { not holds.is_held_by(self, roll_id, roll, id) }
  }

  // Clearing one defect releases none of the others' holds.
  claim @defects.differs_only_at(old @defects, id)

  var defect = @defect(id)
  defect.check_open()
  defect.cleared = stamp(tx)
  @defects.put(id, defect)
}

pub fn State.release_roll(edit self, edit tx: Tx, defect_id: Str, roll_id: Str, reason: Str) {
  // A roll is released if the defect holds it and it hasn't been cut, and never otherwise.
  claim succeeds
    == ((old @rolls).row(roll_id) is some(was)
      and was.fate is not :cut(_)
      and holds.is_held_by(old self, roll_id, was, defect_id))

  claim if succeeds {
    @releases.row((roll_id, defect_id)) is some(saved)
      and saved.reason == reason
      and saved.released.by == old tx.user_id
  }

  // It lifts that defect's hold on that roll and on whatever comes from it, and no other hold.
  claim if succeeds {
    every id: Text, roll: Roll, other: Text {
      holds.is_held_by(self, id, roll, other)
        == (holds.is_held_by(old self, id, roll, other)
          and not (other == defect_id
            and (id == roll_id or holds.descends(old self, roll.source.roll, roll_id))))
    }
  }

  // The harm would be to free a roll that nobody passed, such as its parent or a neighbor.
  claim if succeeds and (old self).is_balanced() {
    every id: Text, other: Text {
      if @rolls.row(id) is some(roll) and holds.is_held_by(old self, id, roll, other) {
        holds.is_held_by(self, id, roll, other) or (id == roll_id and other == defect_id)
      }
    }
  }

  // Nothing else changes, so the defect stays open.
  claim @releases.differs_only_at(old @releases, (roll_id, defect_id))
  claim identical(self, State { ..old self, releases: @releases })

  (defect, roll) = (@defect(defect_id), @roll(roll_id))
  defect.check_open()
  if roll.fate is :cut(_) { fail already_cut() }
  if not holds.has_hold(self, roll_id, roll, defect_id) {
    fail error.conflict("The defect doesn't hold this roll.", code: "not_held")
  }

  @releases.insert((roll_id, defect_id), Release {
    order: tx.new_id(),
    reason,
    released: stamp(tx),
  })

  proof holds.descent_stays(old self, self)
  proof only_cut_rolls_have_descendants(old self, roll_id)
}
