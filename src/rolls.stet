// The routes for rolls.
import json { Json }
import server/http { Request, Response, SignedIn }
import server/verbs { Verbs }
import ./access { Clerk }
import ./holds { Holds }
import ./inputs { NoFields }
import ./paper { Span }
import ./reserve
import ./state { database, Roll, Stamp, State, Status }

pub fn add_routes(edit router: http.Router<Text>) {
  router.read("GET /rolls/:id", show)
  router.write("POST /rolls/:id/ship", ship_roll)
}

pub data RollView {
  id: Text,
  reel: Text,
  parent_roll: Text?,
  customer: Text?,
  width_mm: Int,
  length_mm: Int,
  across_mm: Span,
  along_mm: Span,
  status: Status,
  is_held: Bool,
  held_by: List<Text>,
  hold_count: Int,
  can_ship: Bool,
  shipped: Stamp?,
}

pub RollView is Json { writes_null = true }

// Every defect of a reel may hold every roll, so a roll names only its oldest.
const max_held_by = 20

pub fn view(edit finder: Holds, id: Str, roll: Roll) -> RollView {
  claim result.held_by == holds.holders(old finder.state, id, roll).first_items(20)
  claim result.hold_count == holds.holders(old finder.state, id, roll).size
  claim result.is_held
    == any defect_id: Text { holds.is_held_by(old finder.state, id, roll, defect_id) }

  claim result.can_ship == (roll.fate is :in_stock and not result.is_held)

  holders = finder.on(id, roll, limit: max_held_by)
  is_held = holders.count > 0
  RollView {
    id,
    reel: roll.source.reel,
    parent_roll: roll.source.roll,
    customer: roll.customer,
    width_mm: roll.area.across.size(),
    length_mm: roll.area.along.size(),
    across_mm: roll.area.across,
    along_mm: roll.area.along,
    status: roll.fate.status(),
    is_held,
    held_by: holders.oldest,
    hold_count: holders.count,
    can_ship: roll.fate is :in_stock and not is_held,
    shipped: if roll.fate is :shipped(stamp) { stamp } else { none },
  }
}

fn view_one(state: State, id: Str) -> RollView {
  var finder = Holds(state)
  view(edit finder, id, state.roll(id))
}

fn show(_: SignedIn<Text>, request: Request, id: Str) -> RollView {
  database.read(request, state => view_one(state, id))
}

fn ship_roll(
  clerk: Clerk,
  request: Request,
  id: Str,
  body: http.Body,
  fields: http.Later<NoFields>,
) -> Response {
  claim before State.ship_roll(_, _, shipped) { shipped == id }

  inputs.check_no_fields(body, fields)
  reserve.write(request, clerk.caller, :stamp, (state, tx, _) => {
    state.ship_roll(tx, id)
    http.json_of(200, view_one(state, id))
  })
}
