// The rules that every change has to pass, whichever route makes it. A `keep_` function also
// has every route prove that it never breaks its rule.
part of state

pub State is saved_state.Stored {
  // This runs after every change. If a rule is broken, nothing is saved.
  fn rules(before: State, after: State, edit tx: Tx) {
    keep_reels_final(before, after, edit tx)
    keep_corrections_true(before, after, edit tx)
    keep_defects_on_reel(before, after, edit tx)
    keep_rolls_final(before, after, edit tx)
    keep_defects_final(before, after, edit tx)
    keep_new_defects_open(before, after, edit tx)
    keep_releases_final(before, after, edit tx)
    keep_releases_to_held_rolls(before, after, edit tx)
    keep_held_rolls_from_shipping(before, after, edit tx)

    adds_up = sources_changed(before, after).all(source => after.is_cut_exactly(source))
    tx.guard_rule("rolls and trim add up exactly to what was cut", adds_up)

    // No route unbalances the register, so that guard never refuses one. Only tests skip this.
    if not tx.skips_proof {
      proved require if before.is_balanced() { after.is_balanced() }
      proved require if before.is_balanced() { adds_up }
      proved require if before.has_no_stray_release() { after.has_no_stray_release() }
      proved require if before.has_no_stray_defect() { after.has_no_stray_defect() }
    }

    guard_jobs(before, after, edit tx)
  }
}

// A reel is either cut or resized, and a new size needs a new correction.
inline fn keep_reels_final(before: State, after: State, edit tx: Tx) {
  is_met = after.reels.all_changes(before.reels, (id, old_reel, new_reel) => {
    was = old_reel else return true
    reel = new_reel else return false
    next = (id, before.corrections.count_under(id))
    is_corrected = Reel { ..reel, width_mm: was.width_mm, length_mm: was.length_mm } == was
      and after.corrections.has(next)
      and not before.corrections.has(next)
    was.cut is none and (Reel { ..reel, cut: none } == was or is_corrected)
  })

  kept = tx.keeps_rule("a reel's record is never rewritten", is_met)
  proved require kept
}

inline fn keep_corrections_true(before: State, after: State, edit tx: Tx) {
  is_met = after.corrections.all_changes(before.corrections, (key, was, new) => {
    (id, number) = key
    was is none
      and number == before.corrections.count_under(id)
      and new is some(correction)
      and correction.corrected == stamp(tx)
      and before.reels.get(id) is some(old_reel)
      and correction.was_width_mm == old_reel.width_mm
      and correction.was_length_mm == old_reel.length_mm
      and after.reels.get(id) is some(reel)
      and not reel.has_size_of(old_reel)
  })

  kept =
    tx.keeps_rule("a correction records the size that it replaced, and is never rewritten", is_met)
  proved require kept
}

inline fn keep_defects_on_reel(before: State, after: State, edit tx: Tx) {
  is_met = after.reels.all_changes(before.reels, (id, old_reel, new_reel) => {
    (was, reel) = (old_reel else return true, new_reel else return false)
    if reel.has_size_of(was) { return true }
    (across, along) = after.reach_of_open_defects(id)
    across <= reel.width_mm and along <= reel.length_mm
  })

  kept = tx.keeps_rule("a corrected reel still has all of its open defects", is_met)
  proved require kept
}

inline fn keep_rolls_final(before: State, after: State, edit tx: Tx) {
  is_met = after.rolls.all_changes(before.rolls, (_, old_roll, new_roll) => {
    roll = new_roll else return false
    was = old_roll else return roll.fate is :in_stock
    was.fate is :in_stock and Roll { ..roll, fate: :in_stock } == was
  })

  kept = tx.keeps_rule("a roll only changes by leaving stock", is_met)
  proved require kept
}

inline fn keep_defects_final(before: State, after: State, edit tx: Tx) {
  is_met = after.defects.all_changes(before.defects, (_, old_defect, new_defect) => {
    was = old_defect else return true
    was.cleared is none and new_defect is some(defect) and Defect { ..defect, cleared: none } == was
  })

  kept = tx.keeps_rule("a defect only changes by being cleared", is_met)
  proved require kept
}

// A defect that began cleared would hold nothing, and nor would any part that's off its reel.
inline fn keep_new_defects_open(before: State, after: State, edit tx: Tx) {
  is_met = after.defects.all_changes(before.defects, (_, old_defect, new_defect) => {
    if old_defect is not none { return true }
    new_defect is some(defect)
      and defect.cleared is none
      and after.reels.get(defect.reel) is some(reel)
      and defect.position.across + defect.width_mm <= reel.width_mm
      and defect.position.along + defect.length_mm <= reel.length_mm
  })

  kept = tx.keeps_rule("a new defect is open, and lies on its reel", is_met)
  proved require kept
}

inline fn keep_releases_final(before: State, after: State, edit tx: Tx) {
  is_met = after.releases.all_old_rows(before.releases, _ => false)
  kept = tx.keeps_rule("a release is never rewritten", is_met)
  proved require kept
}

// Releasing a roll that has been cut would free pieces that nobody has looked at.
inline fn keep_releases_to_held_rolls(before: State, after: State, edit tx: Tx) {
  is_met = after.releases.all_changes(before.releases, ((roll_id, defect_id), _, _) => {
    before.rolls.get(roll_id) is some(roll)
      and roll.fate is not :cut(_)
      and holds.has_hold_uncached(before, roll_id, roll, defect_id)
  })

  kept = tx.keeps_rule("a release is of an uncut roll that its defect held", is_met)
  proved require kept
}

inline fn keep_held_rolls_from_shipping(before: State, after: State, edit tx: Tx) {
  is_met = after.rolls.all_changes(before.rolls, (id, _, new_roll) => {
    not (new_roll is some(roll) and roll.fate is :shipped(_) and holds.is_held(after, id, roll))
  })

  kept = tx.keeps_rule("a held roll doesn't ship", is_met)
  proved require kept
}

// This is only checked, and isn't proved.
fn guard_jobs(before: State, after: State, edit tx: Tx) {
  // This names every table, so a new one doesn't compile until it's listed here.
  State { reels, rolls, defects, releases, corrections } = after
  is_met = reels.all_changes(before.reels, (_, _, _) => tx.role == Job.planner.role)
    and corrections.all_changes(before.corrections, (_, _, _) => tx.role == Job.planner.role)
    and rolls.all_changes(before.rolls, (_, _, roll) => {
      tx.role == if roll?.fate is some(:shipped(_)) { Job.clerk.role } else { Job.planner.role }
    })
    and defects.all_changes(before.defects, (_, _, _) => tx.role == Job.inspector.role)
    and releases.all_changes(before.releases, (_, _, _) => tx.role == Job.inspector.role)
  tx.guard_rule("each change is made by someone whose job it is", is_met)
}
