// Which defects hold a roll. Holds aren't stored. They're worked out from where the roll and the
// defects lie on the parent reel, so neither a roll's generation nor when it was cut matters.
import ./paper { Position }
import ./state { Roll, State }

// The rule for a hold. It spells out the bounds, so that it shares no slip with `Area.contains`.
pub spec fn is_held_by(state: State, roll: Roll, defect_id: Text) -> Bool {
  state.defects.row(defect_id) is some(defect)
    and defect.cleared is none
    and defect.reel == roll.source.reel
    and roll.area.across.from <= defect.position.across < roll.area.across.to
    and roll.area.along.from <= defect.position.along < roll.area.along.to
}

data OpenDefect { id: Text, position: Position }

// Finds the holds on many rolls, and reads each reel's defects only once.
pub type Holds { pub readonly state: read State, by_reel: Map<Text, List<OpenDefect>> }
  claim every reel, found in @by_reel { are_open_defects(@state, reel, found) }

pub fn Holds.new(state: State) -> Holds { Holds { state, by_reel: Map() } }

// The ids of the defects that hold `roll`, oldest first.
pub fn Holds.on(edit self, roll: Roll) -> List<Text> {
  claim every id: Text { result.has(id) == is_held_by(@state, roll, id) }

  reel = roll.source.reel
  if not @by_reel.has(reel) { @by_reel[reel] = open_defects(@state, reel) }
  found = @by_reel.get(reel) else panic("it has just been added")
  found.filter(defect => roll.area.contains(defect.position)).map(defect => defect.id)
}

pub fn is_held(state: State, roll: Roll) -> Bool {
  claim result == any id: Text { is_held_by(state, roll, id) }

  var finder = Holds(state)
  not finder.on(roll).is_empty()
}

fn open_defects(state: State, reel: Text) -> List<OpenDefect> {
  claim are_open_defects(state, reel, result)

  rows = state.defects.all_with_key(it => it.open, reel).to_list()
  rows.map(((id, defect)) => OpenDefect { id, position: defect.position })
}

spec fn are_open_defects(state: State, reel: Text, found: [OpenDefect]) -> Bool {
  (every entry in found {
    state.defects.row(entry.id) is some(defect)
      and defect.reel == reel
      and defect.cleared is none
      and defect.position == entry.position
  })
    and every id: Text {
      if state.defects.row(id) is some(defect) and defect.reel == reel and defect.cleared is none {
        any entry in found { entry.id == id }
      }
    }
}
