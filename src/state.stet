// The stored register. Only this module can change it, and each part in state/ has one kind of
// record and the steps that change it.
part state/reels, state/cuts, state/rolls, state/defects, state/releases
part rules, balance, proofs/balance

import error
import json { Json }
import server/saved_state { Tx }
import server/store
import ./access { Job }
import ./holds
import ./paper { Area, Extent, Position, Span }
import ./slitting { Layout, Piece }

// Who did something, and when.
pub data Stamp is Json { by: Text, at: Moment }

fn stamp(tx: Tx) -> Stamp { Stamp { by: tx.user_id, at: tx.now } }

pub type State {
  pub readonly reels: store.Table<Text, Reel> = store.Table(),
  pub readonly rolls: store.Table<Text, Roll, store.InMemory, RollIndexes> = store.Table(),
  pub readonly defects: store.Table<Text, Defect, store.InMemory, DefectIndexes> = store.Table(),
  pub readonly releases: store.Table<(Text, Text), Release, store.InMemory, ReleaseIndexes> =
    store.Table(),
  pub readonly corrections: store.Table<(Text, Int), Correction> = store.Table(),
}

pub State is store.Tables

pub const database = saved_state.Database<State>.new()

pub fn State.reel(self, id: Str) -> Reel { error.found(@reels.get(id)) }
pub fn State.roll(self, id: Str) -> Roll { error.found(@rolls.get(id)) }
pub fn State.defect(self, id: Str) -> Defect { error.found(@defects.get(id)) }
