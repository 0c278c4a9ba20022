// Which defects hold a roll. Holds aren't stored. They're worked out from where the roll and the
// defects lie on the parent reel, and from the releases of the roll and of those it was cut from.
part proofs/holds

import bitset { BitSet }
import ./paper { Area, Position }
import ./state { Defect, Roll, State }

// The rule for a hold.
pub spec fn is_held_by(state: State, id: Text, roll: Roll, defect_id: Text) -> Bool {
  state.defects.row(defect_id) is some(defect)
    and defect.cleared is none
    and defect.reel == roll.source.reel
    and shares_position(defect, roll.area)
    and not is_released(state, id, roll, defect_id)
}

// It spells out the bounds, so that it shares no slip with `Defect.area` or `Area.overlaps`.
pub spec fn shares_position(defect: Defect, area: Area) -> Bool {
  max(defect.position.across, area.across.from)
      < min(defect.position.across + defect.width_mm, area.across.to)
    and max(defect.position.along, area.along.from)
      < min(defect.position.along + defect.length_mm, area.along.to)
}

spec fn is_released(state: State, id: Text, roll: Roll, defect_id: Text) -> Bool {
  state.releases.row((id, defect_id)) is not none
    or inherits_release(state, roll.source.roll, defect_id)
}

// Whether a roll that's cut from `parent` is released from the defect by an earlier generation.
pub spec fn inherits_release(state: State, parent: Text?, defect_id: Text) -> Bool {
  opaque
  any id: Text {
    descends(state, parent, id) and state.releases.row((id, defect_id)) is not none
  }
}

// Whether a roll that's cut from `parent` comes from roll `id`, in any generation.
pub spec fn descends(state: State, parent: Text?, id: Text) -> Bool {
  opaque
  any generations: Generations { forebear(state, parent, generations.count) == id }
}

// Unlike an Int, this has no limit.
pub spec data Generations { count: Int }

// The roll that many generations before `parent`.
pub spec fn forebear(state: State, parent: Text?, generations: Int) -> Text? {
  if generations <= 0 { return parent }
  id = try parent
  forebear(state, state.rolls.row(id)?.source.roll, generations - 1)
}

// The ids of all the defects that hold a roll. Ids sort by age.
pub spec fn holders(state: State, id: Text, roll: Roll) -> [Text] {
  state.defects.entries()
    .map(((defect_id, _)) => defect_id)
    .filter(defect_id => is_held_by(state, id, roll, defect_id))
}

// Whether one defect holds one roll. Use this to ask just once, as a release does. It reads none of
// the reel's other defects, but goes up all of the roll's generations each time.
pub fn has_hold_uncached(state: State, id: Text, roll: Roll, defect_id: Text) -> Bool {
  claim result == is_held_by(state, id, roll, defect_id)

  defect = state.defects.get(defect_id) else return false
  if defect.cleared is not none or defect.reel != roll.source.reel { return false }
  if not roll.area.overlaps(defect.area()) or state.releases.has((id, defect_id)) { return false }

  var next = roll.source.roll
  while next is some(earlier) {
    proof inheritance_unfolds(state, next)
    if state.releases.has((earlier, defect_id)) { return false }
    next = parent_of(state, earlier)
  }

  true
}

fn parent_of(state: State, id: Text) -> Text? {
  claim result == state.rolls.row(id)?.source.roll

  roll = state.rolls.get(id) else panic("a roll that was cut stays in the register")
  roll.source.roll
}

pub fn is_held(state: State, id: Text, roll: Roll) -> Bool {
  claim result == any defect_id: Text { is_held_by(state, id, roll, defect_id) }

  var finder = Holds(state)
  finder.on(id, roll, limit: 0).count > 0
}

data OpenDefect { id: Text, area: Area }

// A reel's open defects, oldest first. For each roll that's been met as a parent, `passed_on` has
// the places in that list of the defects that its pieces are released from.
data ReelDefects { open: List<OpenDefect>, passed_on: Map<Text, BitSet> = Map() }

// Finds the holds on many rolls, and reads each reel's defects and each parent's releases only
// once.
pub type Holds { pub readonly state: read State, by_reel: Map<Text, ReelDefects> }
  claim every reel, found in @by_reel {
    are_open_defects(@state, reel, found.open) and found.is_true_to(@state)
  }

pub fn Holds.new(state: State) -> Holds { Holds { state, by_reel: Map() } }

// How many defects hold a roll, and the ids of the oldest of them, oldest first.
pub data Holders { count: Int, oldest: List<Text> }

// Counts every defect that holds `roll`, and names up to `limit` of them.
pub fn Holds.on(edit self, id: Text, roll: Roll, limit: Size) -> Holders {
  claim result.count == holders(@state, id, roll).size
  claim result.oldest == holders(@state, id, roll).first_items(limit)
  claim (result.count > 0) == any defect_id: Text { is_held_by(@state, id, roll, defect_id) }

  state = @state
  edit found = @of_reel(roll.source.reel)
  released = found.released(state, id, roll)
  var count = 0, oldest = List<Text>()
  for place, defect in found.open {
    invariant count == holders_among(state, id, roll, found.open[..place]).size
    invariant oldest == holders_among(state, id, roll, found.open[..place]).first_items(limit)

    if not roll.area.overlaps(defect.area) { continue }

    // This loop is most of a search's time. Adding 0 or 1 saves a branch, and with one here, a
    // search among 10,000 defects was a third slower.
    is_holding = not released.has(place)
    if count < limit and is_holding { oldest.push(defect.id) }
    count += Int(is_holding)
  }

  proof all_holders_are_open(state, id, roll, found.open)
  Holders { count, oldest }
}

// The same answer as `has_hold_uncached`. Use this to ask of many rolls, as a search does. It reads
// all of a reel's open defects the first time, but then no parent twice.
pub fn Holds.has_hold_cached(edit self, id: Text, roll: Roll, defect_id: Str) -> Bool {
  claim result == is_held_by(@state, id, roll, defect_id)

  state = @state
  edit found = @of_reel(roll.source.reel)
  place = place_of(found.open, defect_id) else return false
  roll.area.overlaps(found.open[place].area) and not found.released(state, id, roll).has(place)
}

fn Holds.of_reel(edit self, reel: Text) -> edit ReelDefects {
  if not @by_reel.has(reel) {
    @by_reel[reel] = ReelDefects { open: open_defects(@state, reel) }
  }

  @by_reel.get(reel) else panic("it has just been added")
}

// The places of the defects that a roll is released from, itself or by an earlier generation.
fn ReelDefects.released(edit self, state: State, id: Text, roll: Roll) -> BitSet {
  proved require is_oldest_first(@open) and @is_true_to(state)
  claim @is_true_to(state) and @open == old @open
  claim every place, defect in @open {
    result.has(place) == is_released(state, id, roll, defect.id)
  }

  if @open.is_empty() { return BitSet() }
  var places = @inherited(state, roll.source.roll)
  add_releases(edit places, state, @open, id)
  places
}

// Goes up the generations to the reel, or to a roll that it has met before, and then back down.
fn ReelDefects.inherited(edit self, state: State, parent: Text?) -> BitSet {
  proved require is_oldest_first(@open) and @is_true_to(state)
  claim @is_true_to(state) and @open == old @open
  claim are_inherited(result, state, @open, parent)

  var unmet = List<Text>(), next = parent
  while next is some(id) and not @passed_on.has(id) {
    invariant is_line(state, parent, unmet, next)

    unmet.push(id)
    next = parent_of(state, id)
  }

  var places = if next is some(id) { copy @passed_on[id] } else { BitSet() }
  for at, id in reverse unmet {
    invariant are_inherited(
      places,
      state,
      @open,
      if at < unmet.size { some(unmet[at]) } else { next },
    )

    proof inheritance_unfolds(state, id)
    add_releases(edit places, state, @open, id)
    @passed_on[id] = places
  }

  places
}

// Adds the places in `open` of the defects that this very roll was released from.
fn add_releases(edit places: BitSet, state: State, open: [OpenDefect], id: Text) {
  proved require is_oldest_first(open)
  claim every place, defect in open {
    places.has(place)
      == ((old places).has(place) or state.releases.row((id, defect.id)) is not none)
  }

  keys = state.releases.all().under(id).keys()
  for done, (_, defect_id) in keys {
    invariant every place, defect in open {
      places.has(place) == ((old places).has(place) or keys[..done].has((id, defect.id)))
    }

    if place_of(open, defect_id) is some(place) { places.add(place) }
  }
}

fn place_of(open: [OpenDefect], defect_id: Str) -> Size? {
  proved require is_oldest_first(open)
  claim every place, defect in open { (result == place) == (defect.id == defect_id) }
  claim result is not some(place) or place < open.size

  place = open.partition_point(defect => defect.id < defect_id)
  if place < open.size and open[place].id == defect_id { place } else { none }
}

fn open_defects(state: State, reel: Text) -> List<OpenDefect> {
  claim are_open_defects(state, reel, result)

  rows = state.defects.all_with_key(it => it.open, reel).to_list()
  rows.map(((id, defect)) => OpenDefect { id, area: defect.area() })
}
