// The routes for defects.
import error
import format
import json { Json }
import server/http { Created, Reply, Request, Response, SignedIn }
import server/verbs { Verbs }
import ./access { Inspector }
import ./holds { Holds }
import ./inputs { NoFields }
import ./paging { Page, PageQuery }
import ./paper { Extent, Offset, Position, Span }
import ./reserve
import ./state { database, Defect, Roll, Stamp, State }

pub fn add_routes(edit router: http.Router<Text>) {
  router.write("POST /reels/:id/defects", flag_defect)
  router.write("POST /defects/:id/clear", clear_defect)
  router.read("GET /reels/:id/defects", list)
  router.read("GET /rolls/:id/defects", list_holding)
  router.read("GET /defects/:id", show)
}

data DefectView {
  id: Text,
  reel: Text,
  across_mm: Int,
  along_mm: Int,
  width_mm: Int,
  length_mm: Int,
  description: Text,
  flagged: Stamp,
  cleared: Stamp?,
}

DefectView is Json { writes_null = true }

fn view(id: Str, defect: Defect) -> DefectView {
  DefectView {
    id,
    reel: defect.reel,
    across_mm: defect.position.across,
    along_mm: defect.position.along,
    width_mm: defect.width_mm,
    length_mm: defect.length_mm,
    description: defect.description,
    flagged: defect.flagged,
    cleared: defect.cleared,
  }
}

data Overlap { across_mm: Span, along_mm: Span }

// A defect, and the part of it that's inside a roll.
data HoldView { defect: format.Flat<DefectView>, overlap: Overlap }
HoldView is Json { writes_null = true }

fn view_hold(id: Str, defect: Defect, roll: Roll) -> HoldView {
  inside = defect.area().overlap(roll.area)
  HoldView {
    defect: format.Flat(view(id, defect)),
    overlap: Overlap { across_mm: inside.across, along_mm: inside.along },
  }
}

type Description = Text where it.char_count() <= 1000

data NewDefect is Json {
  across_mm: Offset,
  along_mm: Offset,
  width_mm: Extent = 1,
  length_mm: Extent = 1,
  description: Description = "",
}

fn flag_defect(inspector: Inspector, request: Request, id: Str, new: NewDefect) -> Response {
  // Words are dropped only once the whole flag has been refused for lack of room.
  claim before State.flag_defect(_, _, reel_id, flagged, width_mm, length_mm, saved) {
    reel_id == id
      and flagged.across == new.across_mm
      and flagged.along == new.along_mm
      and width_mm == new.width_mm
      and length_mm == new.length_mm
      and (saved == new.description
        or (saved == new.description.first_chars(30)
          and reserve.write_once(attempt: :flag) failed error.Error { status: 507, .. }))
  }

  position = Position { across: new.across_mm, along: new.along_mm }
  reserve.write(request, inspector.caller, :flag, (state, tx, attempt) => {
    description = attempt.kept_of(new.description)
    defect_id = state.flag_defect(edit tx, id, position, new.width_mm, new.length_mm, description)
    Created(view(defect_id, state.defect(defect_id))).respond()
  })
}

fn clear_defect(
  inspector: Inspector,
  request: Request,
  id: Str,
  body: http.Body,
  fields: http.Later<NoFields>,
) -> Response {
  claim before State.clear_defect(_, _, cleared) { cleared == id }

  inputs.check_no_fields(body, fields)
  reserve.write(request, inspector.caller, :stamp, (state, tx, _) => {
    state.clear_defect(tx, id)
    http.json_of(200, view(id, state.defect(id)))
  })
}

fn list(_: SignedIn<Text>, request: Request, id: Str, query: PageQuery) -> Page<DefectView> {
  inputs.check_parameters<PageQuery>(request)
  database.read(request, state => {
    _ = state.reel(id)  // An unknown reel gets 404, and doesn't look free of defects.
    rows = state.defects.all_with_key(it => it.reel, id)
    Page(rows.page(query.from, query.limit, (defect_id, defect) => some(view(defect_id, defect))))
  })
}

// Lists the defects that hold a roll.
fn list_holding(_: SignedIn<Text>, request: Request, id: Str, query: PageQuery) -> Page<HoldView> {
  inputs.check_parameters<PageQuery>(request)
  database.read(request, state => {
    roll = state.roll(id)
    var finder = Holds(state)
    holding = Set.of(finder.on(id, roll, limit: state.defects.size()).oldest)
    rows = state.defects.all_with_key(it => it.open, roll.source.reel)
    Page(rows.page(query.from, query.limit, (defect_id, defect) => {
      if holding.has(defect_id) { view_hold(defect_id, defect, roll) } else { none }
    }))
  })
}

fn show(_: SignedIn<Text>, request: Request, id: Str) -> DefectView {
  database.read(request, state => view(id, state.defect(id)))
}
