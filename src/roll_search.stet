// The route that lists rolls, such as those that are free to go.
import server/http { Request, SignedIn }
import server/store
import server/verbs { Verbs }
import ./holds { Holds }
import ./inputs
import ./paging { Page, PageSize }
import ./rolls { RollView }
import ./state { database, Roll, State, Status }

pub fn add_routes(edit router: http.Router<Text>) { router.read("GET /rolls", list) }

// Each filter is named for the field of RollView that it tests.
data Search {
  reel: Text?,
  status: Status?,
  is_held: Bool?,
  held_by: Text?,
  can_ship: Bool?,
  from: Text = "",
  limit: PageSize = 50,
}

// An empty `can_ship=` gets 400, so that it can't be mistaken for a list of free rolls.
Search is http.Query { null_is_none = false }

// What the filters mean, in terms of what's saved.
spec fn Search.matches(self, state: State, id: Text, roll: Roll) -> Bool {
  is_held = any defect: Text { holds.is_held_by(state, id, roll, defect) }
  (@reel is not some(reel) or roll.source.reel == reel)
    and (match @status {
      none => true
      some(:in_stock) => roll.fate is :in_stock
      some(:cut) => roll.fate is :cut(_)
      some(:shipped) => roll.fate is :shipped(_)
    })
    and (@is_held is not some(wanted) or wanted == is_held)
    and (@can_ship is not some(free) or free == (roll.fate is :in_stock and not is_held))
    and (@held_by is not some(defect) or holds.is_held_by(state, id, roll, defect))
}

fn Search.accepts(self, roll: RollView) -> Bool {
  (@reel is none or @reel == roll.reel)
    and (@status is none or @status == roll.status)
    and (@is_held is none or @is_held == roll.is_held)
    and (@can_ship is none or @can_ship == roll.can_ship)
}

// The only reel that can have a match, if there's one. An unknown reel or defect gets 404.
fn Search.only_reel(self, state: State) -> Text? {
  claim if succeeds and result is some(reel) {
    every roll_id: Text, roll: Roll {
      if @matches(state, roll_id, roll) { roll.source.reel == reel }
    }
  }

  if @reel is some(id) { _ = state.reel(id) }
  if @held_by is some(id) { state.defect(id).reel } else { @reel }
}

// The only status that a match can have, if there's one.
fn Search.only_status(self) -> Status? {
  claim if result is some(status) {
    every state: State {
      every roll_id: Text, roll: Roll {
        if @matches(state, roll_id, roll) { roll.fate.status() == status }
      }
    }
  }

  if @can_ship == true { :in_stock } else { @status }
}

fn Search.view_if_accepted(self, edit finder: Holds, id: Str, roll: Roll) -> RollView? {
  claim (result is not none) == @matches(old finder.state, id, roll)

  // The view's `held_by` has only the oldest defects, and the filter goes by all of them.
  if @held_by is some(defect) and not finder.has_hold_cached(id, roll, defect) { return none }
  view = rolls.view(edit finder, id, roll)
  if @accepts(view) { view } else { none }
}

// The page that was asked for, of the `candidates` that match.
fn Search.page_of<By: store.Order<Text, Roll, store.InMemory>>(
  self,
  state: State,
  take candidates: store.Iter<Text, Roll, store.InMemory, By>,
) -> Page<RollView> {
  var finder = Holds(state)
  Page(candidates.page(@from, @limit, (id, roll) => @view_if_accepted(edit finder, id, roll)))
}

// Walks the narrowest index that it can, so that finding free rolls doesn't read years of
// shipments.
fn list(_: SignedIn<Text>, request: Request, search: Search) -> Page<RollView> {
  inputs.check_parameters<Search>(request)
  database.read(request, state => {
    if search.only_reel(state) is some(reel) {
      search.page_of(state, state.rolls.all_with_key(it => it.reel, reel))
    } else if search.only_status() is some(status) {
      search.page_of(state, state.rolls.all_with_key(it => it.status, status.name))
    } else {
      search.page_of(state, state.rolls.all())
    }
  })
}
