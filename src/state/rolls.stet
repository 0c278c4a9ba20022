// Rolls, and the step that ships one.
part of state

// What has become of a roll. It leaves stock only once.
pub type Fate = in_stock | cut(Cut) | shipped(Stamp)

pub type Status = in_stock | cut | shipped

pub fn Fate.status(self) -> Status {
  match self {
    :in_stock => :in_stock
    :cut(_) => :cut
    :shipped(_) => :shipped
  }
}

pub data Roll { source: Source, area: Area, customer: Text?, fate: Fate = :in_stock }

fn Roll.check_in_stock(self) {
  match @fate {
    :in_stock => {}
    :cut(_) => fail already_cut()
    :shipped(_) => fail error.conflict("It has already shipped.", code: "already_shipped")
  }
}

pub data RollIndexes {
  source: store.Index<(Text, Bool, Text)>,
  reel: store.Index<Text>,
  status: store.Index<Text>,
}

pub RollIndexes is store.Indexes<Text, Roll> {
  fn add_keys(edit self, _id: Text, roll: Roll) {
    @source.add(roll.source.key())
    @reel.add(roll.source.reel)
    @status.add(roll.fate.status().name)
  }
}

pub fn State.ship_roll(edit self, tx: Tx, id: Str) {
  // A roll ships if it's in stock and nothing holds it, and never otherwise.
  claim succeeds
    == ((old @rolls).row(id) is some(was)
      and was.fate is :in_stock
      and every defect_id: Text { not holds.is_held_by(old self, id, was, defect_id) })

  claim if succeeds { @rolls.row(id)?.fate is some(:shipped(_)) }
  claim if succeeds {
    every defect_id: Text { not holds.is_held_by(self, id, @roll(id), defect_id) }
  }

  claim @rolls.differs_only_at(old @rolls, id)
  claim if succeeds and (old self).is_balanced() { @is_balanced() }

  var roll = @roll(id)
  roll.check_in_stock()
  if holds.is_held(self, id, roll) {
    fail error.conflict("An open defect holds it.", code: "held")
  }

  roll.fate = :shipped(stamp(tx))
  @rolls.put(id, roll)
  proof accounts_stay(old self, self)
  proof holds.holds_stay(old self, self)
}
