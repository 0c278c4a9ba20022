// Parent reels, and the steps that register and correct them.
part of state

// The mill's own number for a reel. There's no lower case, so one reel can't be entered twice under
// two spellings.
pub type ReelId = Text
  where 1 <= it.size <= 40 and it.bytes.all(byte => byte is 'A'..='Z' | '0'..='9' | '-'),
    "must be 1 to 40 capital letters, digits or hyphens"

pub data Reel { width_mm: Extent, length_mm: Extent, registered: Stamp, cut: Cut? = none }

pub fn Reel.area(self) -> Area { paper.whole_reel(@width_mm, @length_mm) }

fn Reel.has_size_of(self, other: Reel) -> Bool {
  @width_mm == other.width_mm and @length_mm == other.length_mm
}

// A size that a reel used to have. Its key is the reel's id and then the number of earlier
// corrections. It has a row of its own because a full store refuses new rows, but lets an edit use
// the room that's kept for shipments and flags.
pub data Correction is Json { was_width_mm: Extent, was_length_mm: Extent, corrected: Stamp }

const max_corrections = 10

pub fn State.register_reel(edit self, tx: Tx, id: ReelId, width_mm: Extent, length_mm: Extent) {
  claim succeeds == ((old @reels).row(id) is none)
  claim if succeeds {
    @reels.row(id) is some(reel)
      and reel.width_mm == width_mm
      and reel.length_mm == length_mm
      and reel.cut is none
  }

  claim if succeeds and (old self).is_balanced() { @is_balanced() }

  if @reels.has(id) {
    fail error.conflict("A reel already has this id.", code: "reel_exists")
  }

  @reels.insert(id, Reel { width_mm, length_mm, registered: stamp(tx) })
}

pub fn State.correct_reel(edit self, tx: Tx, id: Str, width_mm: Extent, length_mm: Extent) {
  // An uncut reel can take any other size that has room for its open defects, up to 10 times.
  claim succeeds
    == ((old @reels).row(id) is some(was)
      and was.cut is none
      and (was.width_mm != width_mm or was.length_mm != length_mm)
      and (old @corrections).count_under(id) < 10
      and (old self).has_open_defects_within(id, width_mm, length_mm))

  claim if succeeds {
    (was, key) = ((old self).reel(id), (Text(id), (old @corrections).count_under(id)))
    @reels.row(id) == Reel { ..was, width_mm, length_mm }
      and (old @corrections).row(key) is none
      and @corrections.differs_only_at(old @corrections, key)
      and @corrections.row(key) is some(saved)
      and saved.was_width_mm == was.width_mm
      and saved.was_length_mm == was.length_mm
      and saved.corrected.by == tx.user_id
      and saved.corrected.at == tx.now
  }

  // Nothing else changes.
  claim @reels.differs_only_at(old @reels, id)
  claim identical(self, State { ..old self, reels: @reels, corrections: @corrections })
  claim if succeeds and (old self).is_balanced() { @is_balanced() }

  reel = @reel(id)
  if reel.cut is not none { fail already_cut() }
  if reel.width_mm == width_mm and reel.length_mm == length_mm {
    fail error.conflict("It already has that size.", code: "unchanged")
  }

  earlier = @corrections.count_under(id)
  if earlier >= max_corrections {
    fail error.conflict(
      "This reel already has {max_corrections} corrections.",
      code: "too_many_corrections",
    )
  }

  (across, along) = @reach_of_open_defects(id)
  if across > width_mm or along > length_mm {
    fail error.conflict(
      "The open defects on this reel need it to be at least {across} mm wide and {along} mm long.",
      code: "defect_off_reel",
    )
  }

  @corrections.insert((id, earlier), Correction {
    was_width_mm: reel.width_mm,
    was_length_mm: reel.length_mm,
    corrected: stamp(tx),
  })

  @reels.put(id, Reel { ..reel, width_mm, length_mm })
}
