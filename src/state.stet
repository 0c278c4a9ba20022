// The stored register, and the only functions that change it.
part rules, balance, proofs/balance

import error
import json { Json }
import server/saved_state { Tx }
import server/store
import ./access { Job }
import ./holds
import ./paper { Area, Extent, Position, Span }
import ./slitting { Layout, Piece }

// The mill's own number for a reel. There's no lower case, so one reel can't be entered twice under
// two spellings.
pub type ReelId = Text
  where 1 <= it.size <= 40 and it.bytes.all(byte => byte is 'A'..='Z' | '0'..='9' | '-'),
    "must be 1 to 40 capital letters, digits or hyphens"

// Who did something, and when.
pub data Stamp is Json { by: Text, at: Moment }

fn stamp(tx: Tx) -> Stamp { Stamp { by: tx.user_id, at: tx.now } }

// The rolls that a cut made have rows of their own, so it keeps just the trim.
pub data Cut { trim: List<Area>, recorded: Stamp }

pub data Reel { width_mm: Extent, length_mm: Extent, registered: Stamp, cut: Cut? = none }

pub fn Reel.area(self) -> Area { paper.whole_reel(@width_mm, @length_mm) }

fn Reel.has_size_of(self, other: Reel) -> Bool {
  @width_mm == other.width_mm and @length_mm == other.length_mm
}

// A size that a reel used to have. Its key is the reel's id and then the number of earlier
// corrections. It has a row of its own because a full store refuses new rows, but lets an edit use
// the room that's kept for shipments and flags.
pub data Correction is Json { was_width_mm: Extent, was_length_mm: Extent, corrected: Stamp }

const max_corrections = 10

// What a cut divides: a reel, or else one of that reel's rolls.
pub data Source { reel: Text, roll: Text? = none }

// No two sources share a key, even if a roll's id were empty.
fn Source.key(self) -> (Text, Bool, Text) { (@reel, @roll is not none, @roll else "") }

// What has become of a roll. It leaves stock only once.
pub type Fate = in_stock | cut(Cut) | shipped(Stamp)

pub type Status = in_stock | cut | shipped

pub fn Fate.status(self) -> Status {
  match self {
    :in_stock => :in_stock
    :cut(_) => :cut
    :shipped(_) => :shipped
  }
}

pub data Roll { source: Source, area: Area, customer: Text?, fate: Fate = :in_stock }

fn Roll.check_in_stock(self) {
  match @fate {
    :in_stock => {}
    :cut(_) => fail already_cut()
    :shipped(_) => fail error.conflict("It has already shipped.", code: "already_shipped")
  }
}

fn already_cut() -> error.Error {
  error.conflict("It has already been cut.", code: "already_cut")
}

pub data RollIndexes {
  source: store.Index<(Text, Bool, Text)>,
  reel: store.Index<Text>,
  status: store.Index<Text>,
}

pub RollIndexes is store.Indexes<Text, Roll> {
  fn add_keys(edit self, _id: Text, roll: Roll) {
    @source.add(roll.source.key())
    @reel.add(roll.source.reel)
    @status.add(roll.fate.status().name)
  }
}

// It begins at `position`, and runs toward the reel's back edge and end. Those that were saved
// before defects had a size are 1 by 1.
pub data Defect {
  reel: Text,
  position: Position,
  width_mm: Extent = 1,
  length_mm: Extent = 1,
  description: Text,
  flagged: Stamp,
  cleared: Stamp? = none,
}

pub fn Defect.area(self) -> Area {
  Area {
    across: Span { from: @position.across, to: @position.across + @width_mm },
    along: Span { from: @position.along, to: @position.along + @length_mm },
  }
}

fn Defect.check_open(self) {
  if @cleared is not none {
    fail error.conflict("It has already been cleared.", code: "already_cleared")
  }
}

// Both are by reel, and `open` leaves out the defects that have been cleared.
pub data DefectIndexes { reel: store.Index<Text>, open: store.Index<Text> }

pub DefectIndexes is store.Indexes<Text, Defect> {
  fn add_keys(edit self, _id: Text, defect: Defect) {
    @reel.add(defect.reel)
    if defect.cleared is none { @open.add(defect.reel) }
  }
}

// An inspector's word that a roll is sound despite a defect. Its key is the roll's id and then the
// defect's. `order` sorts by age, even if the clock is set back.
pub data Release { order: Text, reason: Text, released: Stamp }

pub data ReleaseIndexes { defect: store.Index<(Text, Text)> }

pub ReleaseIndexes is store.Indexes<(Text, Text), Release> {
  fn add_keys(edit self, key: (Text, Text), release: Release) {
    @defect.add((key.1, release.order))
  }
}

// This keeps it quick to work out a reel's holds.
const max_open_defects = 10_000

pub type State {
  pub readonly reels: store.Table<Text, Reel> = store.Table(),
  pub readonly rolls: store.Table<Text, Roll, store.InMemory, RollIndexes> = store.Table(),
  pub readonly defects: store.Table<Text, Defect, store.InMemory, DefectIndexes> = store.Table(),
  pub readonly releases: store.Table<(Text, Text), Release, store.InMemory, ReleaseIndexes> =
    store.Table(),
  pub readonly corrections: store.Table<(Text, Int), Correction> = store.Table(),
}

pub State is store.Tables

pub const database = saved_state.Database<State>.new()

pub fn State.reel(self, id: Str) -> Reel { error.found(@reels.get(id)) }
pub fn State.roll(self, id: Str) -> Roll { error.found(@rolls.get(id)) }
pub fn State.defect(self, id: Str) -> Defect { error.found(@defects.get(id)) }

// In the order of the layout.
pub fn State.rolls_cut_from(self, source: Source) -> List<(Text, Roll)> {
  claim result == @rolls.entries().filter(((_, roll)) => roll.source == source)

  rows = @rolls.all_with_key(it => it.source, source.key()).to_list()
  proof same_members_sorted(
    rows,
    @rolls.entries().filter(((_, roll)) => roll.source == source),
    (a, b) => a.0 < b.0,
  )
  rows
}

pub fn State.register_reel(edit self, tx: Tx, id: ReelId, width_mm: Extent, length_mm: Extent) {
  claim succeeds == ((old @reels).row(id) is none)
  claim if succeeds {
    @reels.row(id) is some(reel)
      and reel.width_mm == width_mm
      and reel.length_mm == length_mm
      and reel.cut is none
  }

  claim if succeeds and (old self).is_balanced() { @is_balanced() }

  if @reels.has(id) {
    fail error.conflict("A reel already has this id.", code: "reel_exists")
  }

  @reels.insert(id, Reel { width_mm, length_mm, registered: stamp(tx) })
}

pub fn State.correct_reel(edit self, tx: Tx, id: Str, width_mm: Extent, length_mm: Extent) {
  // An uncut reel can take any other size that has room for its open defects, up to 10 times.
  claim succeeds
    == ((old @reels).row(id) is some(was)
      and was.cut is none
      and (was.width_mm != width_mm or was.length_mm != length_mm)
      and (old @corrections).count_under(id) < 10
      and (old self).has_open_defects_within(id, width_mm, length_mm))

  claim if succeeds {
    (was, key) = ((old self).reel(id), (Text(id), (old @corrections).count_under(id)))
    @reels.row(id) == Reel { ..was, width_mm, length_mm }
      and (old @corrections).row(key) is none
      and @corrections.differs_only_at(old @corrections, key)
      and @corrections.row(key) is some(saved)
      and saved.was_width_mm == was.width_mm
      and saved.was_length_mm == was.length_mm
      and saved.corrected.by == tx.user_id
      and saved.corrected.at == tx.now
  }

  // Nothing else changes.
  claim @reels.differs_only_at(old @reels, id)
  claim identical(self, State { ..old self, reels: @reels, corrections: @corrections })
  claim if succeeds and (old self).is_balanced() { @is_balanced() }

  reel = @reel(id)
  if reel.cut is not none { fail already_cut() }
  if reel.width_mm == width_mm and reel.length_mm == length_mm {
    fail error.conflict("It already has that size.", code: "unchanged")
  }

  earlier = @corrections.count_under(id)
  if earlier >= max_corrections {
    fail error.conflict(
      "This reel already has {max_corrections} corrections.",
      code: "too_many_corrections",
    )
  }

  (across, along) = @reach_of_open_defects(id)
  if across > width_mm or along > length_mm {
    fail error.conflict(
      "The open defects on this reel need it to be at least {across} mm wide and {along} mm long.",
      code: "defect_off_reel",
    )
  }

  @corrections.insert((id, earlier), Correction {
    was_width_mm: reel.width_mm,
    was_length_mm: reel.length_mm,
    corrected: stamp(tx),
  })

  @reels.put(id, Reel { ..reel, width_mm, length_mm })
}

spec fn Defect.lies_within(self, width_mm: Int, length_mm: Int) -> Bool {
  @position.across + @width_mm <= width_mm and @position.along + @length_mm <= length_mm
}

spec fn State.has_open_defects_within(self, reel_id: Text, width_mm: Int, length_mm: Int) -> Bool {
  every id: Text {
    if @defects.row(id) is some(defect) and defect.reel == reel_id and defect.cleared is none {
      defect.lies_within(width_mm, length_mm)
    }
  }
}

// The harm would be a defect off the edge of its reel, where it holds nothing though nobody has
// cleared it. `State.rules` has every change prove that it keeps this true.
spec fn State.has_no_stray_defect(self) -> Bool {
  every id: Text {
    if @defects.row(id) is some(defect) {
      @reels.row(defect.reel) is some(reel)
        and (defect.cleared is not none or defect.lies_within(reel.width_mm, reel.length_mm))
    }
  }
}

pub proof fn a_new_register_has_no_stray_defect() { claim State {}.has_no_stray_defect() }

// The least width and length that have room for all of a reel's open defects.
fn State.reach_of_open_defects(self, reel_id: Text) -> (Int, Int) {
  claim every width: Extent, length: Extent {
    (result.0 <= width and result.1 <= length) == @has_open_defects_within(reel_id, width, length)
  }

  var across = 0, along = 0
  for row in @defects.all_with_key(it => it.open, reel_id) {
    invariant every width: Extent, length: Extent {
      @has_open_defects_within(reel_id, width, length)
        == (across <= width and along <= length and every id: Text {
          _rest.rows_left().get(id) is not some(later) or later.lies_within(width, length)
        })
    }

    defect = row.value()
    across = max(across, defect.position.across + defect.width_mm)
    along = max(along, defect.position.along + defect.length_mm)
  }

  (across, along)
}

pub fn State.cut_reel(edit self, edit tx: Tx, id: Str, layout: Layout) {
  // A reel is cut if it's whole and the layout adds up, and never otherwise.
  claim succeeds
    == ((old @reels).row(id) is some(was)
      and was.cut is none
      and slitting.adds_up(was.area(), layout.sections))

  claim if succeeds {
    @saved_cut(Source { reel: id }) is some((area, cut))
      and area == (old self).reel(id).area()
      and @has_gained(old self, Source { reel: id }, cut.trim, slitting.divide(area, layout))
  }

  // Nothing else changes, so a cut can't release a hold or use up another roll.
  claim @reels.differs_only_at(old @reels, id) and identical(@defects, old @defects)
  claim identical(@releases, old @releases)
  claim every other: Text { @keeps_roll(old self, other) }
  claim if succeeds and (old self).is_balanced() { @is_balanced() }

  var reel = @reel(id)
  if reel.cut is not none { fail already_cut() }

  reel.cut = @add_pieces(edit tx, Source { reel: id }, reel.area(), layout)
  @reels.put(id, reel)
  proof cutting_adds_up(old self, self, Source { reel: id })
}

pub fn State.cut_roll(edit self, edit tx: Tx, id: Str, layout: Layout) {
  // A roll is cut if it's in stock and the layout adds up, and never otherwise. It may be held.
  claim succeeds
    == ((old @rolls).row(id) is some(was)
      and was.fate is :in_stock
      and slitting.adds_up(was.area, layout.sections))

  claim if succeeds {
    was = (old self).roll(id)
    source = Source { reel: was.source.reel, roll: id }
    @saved_cut(source) is some((_, cut))
      and @has_gained(old self, source, cut.trim, slitting.divide(was.area, layout))
  }

  // Nothing else changes.
  claim identical(@reels, old @reels) and identical(@defects, old @defects)
  claim identical(@releases, old @releases)
  claim every other: Text { other == id or @keeps_roll(old self, other) }
  claim if succeeds and (old self).is_balanced() { @is_balanced() }

  var roll = @roll(id)
  roll.check_in_stock()
  source = Source { reel: roll.source.reel, roll: id }
  roll.fate = :cut(@add_pieces(edit tx, source, roll.area, layout))
  @rolls.put(id, roll)
  prove every other: Source {
    other == source or @saved_cut(other) == (old self).saved_cut(other)
  }

  proof cutting_adds_up(old self, self, source)
  proof accounts_stay(old self, self)
}

// If there was such a roll `before`, it's still as it was.
spec fn State.keeps_roll(self, before: State, id: Text) -> Bool {
  before.rolls.row(id) is none or identical(@rolls.row(id), before.rolls.row(id))
}

// `trim` and the rolls that are new since `before` are just `pieces`, each with its area,
// its kind and its customer.
spec fn State.has_gained(
  self,
  before: State,
  source: Source,
  trim: [Area],
  pieces: [Piece],
) -> Bool {
  trim == pieces.filter(piece => piece.strip.kind is :trim).map(piece => piece.area)
    and (every piece in pieces {
      if piece.strip.kind is :roll {
        any id: Text {
          before.rolls.row(id) is none
            and @rolls.row(id) is some(roll)
            and roll.is_made_of(piece, source)
        }
      }
    })
    and every id: Text {
      if before.rolls.row(id) is none and @rolls.row(id) is some(roll) {
        any piece in pieces { piece.strip.kind is :roll and roll.is_made_of(piece, source) }
      }
    }
}

spec fn Roll.is_made_of(self, piece: Piece, source: Source) -> Bool {
  @source == source
    and @area == piece.area
    and @customer == piece.strip.customer
    and @fate is :in_stock
}

// Adds the rolls of a layout, and returns the cut for the caller to save with its source.
fn State.add_pieces(edit self, edit tx: Tx, source: Source, area: Area, layout: Layout) -> Cut {
  claim succeeds == slitting.adds_up(area, layout.sections)
  claim if succeeds {
    @has_gained(old self, source, result.trim, slitting.divide(area, layout))
  }

  claim every id: Text { @keeps_roll(old self, id) }
  claim if succeeds { @has_divided(old self, source, area, result.trim) }
  claim if succeeds { @has_used(old self, source.reel, area, result.trim) }

  pieces = slitting.divide(area, layout) catch mismatch { fail mismatch.error() }
  var trim = List<Area>()
  for index, piece in pieces {
    invariant @has_gained(old self, source, trim, pieces[..index])
    invariant every id: Text { @keeps_roll(old self, id) }
    invariant @has_placed(old self, source, pieces[..index], trim)

    match piece.strip.kind {
      :roll =>
        @add_roll(tx.new_id(), Roll { source, area: piece.area, customer: piece.strip.customer })
      :trim => trim.push(piece.area)
    }
  }

  Cut { trim, recorded: stamp(tx) }
}

fn State.add_roll(edit self, id: Text, roll: Roll) {
  claim (old @rolls).row(id) is none and identical(@rolls.row(id), some(roll))
  claim @rolls.differs_only_at(old @rolls, id)
  claim @has_added(old self, roll)

  @rolls.insert(id, roll)
}

// `State.rules` has every change prove that it keeps this true, so a new defect has no releases.
spec fn State.has_no_stray_release(self) -> Bool {
  every roll_id: Text, defect_id: Text {
    @releases.row((roll_id, defect_id)) is none or @defects.row(defect_id) is not none
  }
}

pub proof fn a_new_register_has_no_stray_release() { claim State {}.has_no_stray_release() }

// Returns the new defect's id.
pub fn State.flag_defect(
  edit self,
  edit tx: Tx,
  reel_id: Str,
  position: Position,
  width_mm: Extent,
  length_mm: Extent,
  description: Str,
) -> Text {
  // Any patch that's all on a reel can be flagged, until the reel has 10,000 open defects.
  claim succeeds
    == ((old @reels).row(reel_id) is some(known)
      and position.across + width_mm <= known.width_mm
      and position.along + length_mm <= known.length_mm
      and (old @defects).rows_with(it => it.open, reel_id).size() < 10_000)

  claim if succeeds {
    (old @defects).row(result) is none
      and @defects.differs_only_at(old @defects, result)
      and @defects.row(result) is some(saved)
      and saved.reel == reel_id
      and saved.position == position
      and saved.width_mm == width_mm
      and saved.length_mm == length_mm
      and saved.description == description
      and saved.flagged.by == old tx.user_id
      and saved.cleared is none
  }

  // It holds every roll of the reel that shares a position with it, even one that's yet to be cut.
  claim if succeeds and (old self).has_no_stray_release() {
    every roll_id: Text, roll: Roll {
      holds.is_held_by(self, roll_id, roll, result)
        == (roll.source.reel == reel_id and any shared: Position {
          roll.area.contains(shared)
            and 0 <= shared.across - position.across < width_mm
            and 0 <= shared.along - position.along < length_mm
        })
    }
  }

  reel = @reel(reel_id)
  if position.across + width_mm > reel.width_mm or position.along + length_mm > reel.length_mm {
    fail error.new(
      422,
      "Positions on this reel go up to {reel.width_mm - 1} mm across and {reel.length_mm - 1} mm along.",
      code: "off_reel",
    )
  }

  if @defects.count_by(it => it.open, reel_id) >= max_open_defects {
    fail error.conflict(
      "This reel already has {max_open_defects} open defects.",
      code: "too_many_defects",
    )
  }

  id = tx.new_id()
  @defects.insert(id, Defect {
    reel: reel_id,
    position,
    width_mm,
    length_mm,
    description,
    flagged: stamp(tx),
  })

  prove every area: Area {
    holds.shares_position(@defect(id), area) == any shared: Position {
      area.contains(shared)
        and 0 <= shared.across - position.across < width_mm
        and 0 <= shared.along - position.along < length_mm
    }
  } by {
    holds.sharing_is_having_a_position(@defect(id), area)
  }

  id
}

pub fn State.clear_defect(edit self, tx: Tx, id: Str) {
  // An open defect can always be cleared, and then holds nothing.
  claim succeeds == ((old @defects).row(id) is some(was) and was.cleared is none)
  claim if succeeds {
    @defects.row(id)?.cleared is some(cleared) and cleared.by == tx.user_id
  }

  claim if succeeds {
    every roll_id: Text, roll: Roll { not holds.is_held_by(self, roll_id, roll, id) }
  }

  // Clearing one defect releases none of the others' holds.
  claim @defects.differs_only_at(old @defects, id)

  var defect = @defect(id)
  defect.check_open()
  defect.cleared = stamp(tx)
  @defects.put(id, defect)
}

pub fn State.release_roll(edit self, edit tx: Tx, defect_id: Str, roll_id: Str, reason: Str) {
  // A roll is released if the defect holds it and it hasn't been cut, and never otherwise.
  claim succeeds
    == ((old @rolls).row(roll_id) is some(was)
      and was.fate is not :cut(_)
      and holds.is_held_by(old self, roll_id, was, defect_id))

  claim if succeeds {
    @releases.row((roll_id, defect_id)) is some(saved)
      and saved.reason == reason
      and saved.released.by == old tx.user_id
  }

  // It lifts that defect's hold on that roll and on whatever comes from it, and no other hold.
  claim if succeeds {
    every id: Text, roll: Roll, other: Text {
      holds.is_held_by(self, id, roll, other)
        == (holds.is_held_by(old self, id, roll, other)
          and not (other == defect_id
            and (id == roll_id or holds.descends(old self, roll.source.roll, roll_id))))
    }
  }

  // The harm would be to free a roll that nobody passed, such as its parent or a neighbor.
  claim if succeeds and (old self).is_balanced() {
    every id: Text, other: Text {
      if @rolls.row(id) is some(roll) and holds.is_held_by(old self, id, roll, other) {
        holds.is_held_by(self, id, roll, other) or (id == roll_id and other == defect_id)
      }
    }
  }

  // Nothing else changes, so the defect stays open.
  claim @releases.differs_only_at(old @releases, (roll_id, defect_id))
  claim identical(self, State { ..old self, releases: @releases })

  (defect, roll) = (@defect(defect_id), @roll(roll_id))
  defect.check_open()
  if roll.fate is :cut(_) { fail already_cut() }
  if not holds.has_hold(self, roll_id, roll, defect_id) {
    fail error.conflict("The defect doesn't hold this roll.", code: "not_held")
  }

  @releases.insert((roll_id, defect_id), Release {
    order: tx.new_id(),
    reason,
    released: stamp(tx),
  })

  proof holds.descent_stays(old self, self)
  proof only_cut_rolls_have_descendants(old self, roll_id)
}

pub fn State.ship_roll(edit self, tx: Tx, id: Str) {
  // A roll ships if it's in stock and nothing holds it, and never otherwise.
  claim succeeds
    == ((old @rolls).row(id) is some(was)
      and was.fate is :in_stock
      and every defect_id: Text { not holds.is_held_by(old self, id, was, defect_id) })

  claim if succeeds { @rolls.row(id)?.fate is some(:shipped(_)) }
  claim if succeeds {
    every defect_id: Text { not holds.is_held_by(self, id, @roll(id), defect_id) }
  }

  claim @rolls.differs_only_at(old @rolls, id)
  claim if succeeds and (old self).is_balanced() { @is_balanced() }

  var roll = @roll(id)
  roll.check_in_stock()
  if holds.is_held(self, id, roll) {
    fail error.conflict("An open defect holds it.", code: "held")
  }

  roll.fate = :shipped(stamp(tx))
  @rolls.put(id, roll)
  proof accounts_stay(old self, self)
  proof holds.holds_stay(old self, self)
}
