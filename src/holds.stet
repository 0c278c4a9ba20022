// Which defects hold a roll. Holds aren't stored. They're worked out from where the roll and the
// defects lie on the parent reel, so neither a roll's generation nor when it was cut matters.
import ./paper { Area }
import ./state { Defect, Roll, State }

// The rule for a hold.
pub spec fn is_held_by(state: State, roll: Roll, defect_id: Text) -> Bool {
  state.defects.row(defect_id) is some(defect)
    and defect.cleared is none
    and defect.reel == roll.source.reel
    and shares_position(defect, roll.area)
}

// It spells out the bounds, so that it shares no slip with `Defect.area` or `Area.overlaps`.
pub spec fn shares_position(defect: Defect, area: Area) -> Bool {
  max(defect.position.across, area.across.from)
      < min(defect.position.across + defect.width_mm, area.across.to)
    and max(defect.position.along, area.along.from)
      < min(defect.position.along + defect.length_mm, area.along.to)
}

// The ids of all the defects that hold a roll. Ids sort by age.
pub spec fn holders(state: State, roll: Roll) -> [Text] {
  state.defects.entries().map(((id, _)) => id).filter(id => is_held_by(state, roll, id))
}

data OpenDefect { id: Text, area: Area }

// Finds the holds on many rolls, and reads each reel's defects only once.
pub type Holds { pub readonly state: read State, by_reel: Map<Text, List<OpenDefect>> }
  claim every reel, found in @by_reel { are_open_defects(@state, reel, found) }

pub fn Holds.new(state: State) -> Holds { Holds { state, by_reel: Map() } }

// How many defects hold a roll, and the ids of the oldest of them, oldest first.
pub data Holders { count: Int, oldest: List<Text> }

// Counts every defect that holds `roll`, and names up to `limit` of them.
pub fn Holds.on(edit self, roll: Roll, limit: Size) -> Holders {
  claim result.count == holders(@state, roll).size
  claim result.oldest == holders(@state, roll).first_items(limit)
  claim (result.count > 0) == any id: Text { is_held_by(@state, roll, id) }

  var count = 0, oldest = List<Text>()
  for defect in @open_on(roll.source.reel) {
    if roll.area.overlaps(defect.area) {
      if count < limit { oldest.push(defect.id) }
      count += 1
    }
  }

  Holders { count, oldest }
}

pub fn Holds.has(edit self, roll: Roll, defect_id: Str) -> Bool {
  claim result == is_held_by(@state, roll, defect_id)

  open = @open_on(roll.source.reel)
  place = place_of(open, defect_id) else return false
  roll.area.overlaps(open[place].area)
}

fn Holds.open_on(edit self, reel: Text) -> edit List<OpenDefect> {
  if not @by_reel.has(reel) { @by_reel[reel] = open_defects(@state, reel) }
  @by_reel.get(reel) else panic("it has just been added")
}

fn place_of(open: [OpenDefect], defect_id: Str) -> Size? {
  place = open.partition_point(defect => defect.id < defect_id)
  if place < open.size and open[place].id == defect_id { place } else { none }
}

pub fn is_held(state: State, roll: Roll) -> Bool {
  claim result == any id: Text { is_held_by(state, roll, id) }

  var finder = Holds(state)
  finder.on(roll, limit: 0).count > 0
}

fn open_defects(state: State, reel: Text) -> List<OpenDefect> {
  claim are_open_defects(state, reel, result)

  rows = state.defects.all_with_key(it => it.open, reel).to_list()
  rows.map(((id, defect)) => OpenDefect { id, area: defect.area() })
}

spec fn are_open_defects(state: State, reel: Text, found: [OpenDefect]) -> Bool {
  (every entry in found {
    state.defects.row(entry.id) is some(defect)
      and defect.reel == reel
      and defect.cleared is none
      and defect.area() == entry.area
  })
    and every id: Text {
      if state.defects.row(id) is some(defect) and defect.reel == reel and defect.cleared is none {
        any entry in found { entry.id == id }
      }
    }
}
