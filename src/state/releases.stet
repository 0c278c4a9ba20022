// Releases, and the step that frees one roll from one defect.
part of state

// An inspector's word that a roll is sound despite a defect. Its key is the roll's id and then the
// defect's. `order` sorts by age, even if the clock is set back.
pub data Release { order: Text, reason: Text, released: Stamp }

pub data ReleaseIndexes { defect: store.Index<(Text, Text)> }

pub ReleaseIndexes is store.Indexes<(Text, Text), Release> {
  fn add_keys(edit self, key: (Text, Text), release: Release) {
    @defect.add((key.1, release.order))
  }
}

pub fn State.release_roll(edit self, edit tx: Tx, defect_id: Str, roll_id: Str, reason: Str) {
  // A roll is released if the defect holds it and it hasn't been cut, and never otherwise.
  claim succeeds
    == ((old @rolls).row(roll_id) is some(was)
      and was.fate is not :cut(_)
      and holds.is_held_by(old self, roll_id, was, defect_id))

  claim if succeeds {
    @releases.row((roll_id, defect_id)) is some(saved)
      and saved.reason == reason
      and saved.released.by == old tx.user_id
  }

  // It lifts that defect's hold on that roll and on whatever comes from it, and no other hold.
  claim if succeeds {
    every id: Text, roll: Roll, other: Text {
      holds.is_held_by(self, id, roll, other)
        == (holds.is_held_by(old self, id, roll, other)
          and not (other == defect_id
            and (id == roll_id or holds.descends(old self, roll.source.roll, roll_id))))
    }
  }

  // The harm would be to free a roll that nobody passed, such as its parent or a neighbor.
  claim if succeeds and (old self).is_balanced() {
    every id: Text, other: Text {
      if @rolls.row(id) is some(roll) and holds.is_held_by(old self, id, roll, other) {
        holds.is_held_by(self, id, roll, other) or (id == roll_id and other == defect_id)
      }
    }
  }

  // Nothing else changes, so the defect stays open.
  claim @releases.differs_only_at(old @releases, (roll_id, defect_id))
  claim identical(self, State { ..old self, releases: @releases })

  (defect, roll) = (@defect(defect_id), @roll(roll_id))
  defect.check_open()
  if roll.fate is :cut(_) { fail already_cut() }
  if not holds.has_hold_uncached(self, roll_id, roll, defect_id) {
    fail error.conflict("The defect doesn't hold this roll.", code: "not_held")
  }

  @releases.insert((roll_id, defect_id), Release {
    order: tx.new_id(),
    reason,
    released: stamp(tx),
  })

  proof holds.descent_stays(old self, self)
  proof only_cut_rolls_have_descendants(old self, roll_id)
}

// `State.rules` has every change prove that it keeps this true, so a new defect has no releases.
spec fn State.has_no_stray_release(self) -> Bool {
  every roll_id: Text, defect_id: Text {
    @releases.row((roll_id, defect_id)) is none or @defects.row(defect_id) is not none
  }
}

pub proof fn a_new_register_has_no_stray_release() { claim State {}.has_no_stray_release() }
