// The stored register, and the rules that every change to it has to pass.
import error
import json { Json }
import server/saved_state { Tx }
import server/store
import ./access { Job }
import ./paper { Extent }

// The mill's own number for a reel. There's no lower case, so one reel can't be entered twice under
// two spellings.
pub type ReelId = Text
  where 1 <= it.size <= 40 and it.bytes.all(byte => byte is 'A'..='Z' | '0'..='9' | '-'),
    "must be 1 to 40 capital letters, digits or hyphens"

// Who did something, and when.
pub data Stamp is Json { by: Text, at: Moment }

fn stamp(tx: Tx) -> Stamp { Stamp { by: tx.user_id, at: tx.now } }

pub data Reel { width_mm: Extent, length_mm: Extent, registered: Stamp }

pub type State { pub readonly reels: store.Table<Text, Reel> = store.Table() }
pub State is store.Tables

pub const database = saved_state.Database<State>.new()

pub fn State.reel(self, id: Str) -> Reel { error.found(@reels.get(id)) }

pub fn State.register_reel(edit self, tx: Tx, id: ReelId, width_mm: Extent, length_mm: Extent) {
  if @reels.has(id) {
    fail error.conflict("A reel already has this id.", code: "reel_exists")
  }

  @reels.insert(id, Reel { width_mm, length_mm, registered: stamp(tx) })
}

pub State is saved_state.Stored {
  // This runs after every change. If a rule is broken, nothing is saved.
  fn rules(before: State, after: State, edit tx: Tx) {
    State { reels } = after

    reels_are_final = reels.all_old_rows(before.reels, _ => false)
    kept_reels = tx.keeps_rule("a reel's record is never rewritten", reels_are_final)
    proved require kept_reels

    by_right_job = reels.all_changes(before.reels, (_, _, _) => tx.role == Job.planner.role)
    tx.guard_rule("each change is made by someone whose job it is", by_right_job)
  }
}
