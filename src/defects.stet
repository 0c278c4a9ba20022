// The routes for defects.
import json { Json }
import server/http { Created, Reply, Request, Response, SignedIn }
import server/verbs { Verbs }
import ./access { Inspector }
import ./paging { Page, PageQuery }
import ./paper { Offset, Position }
import ./state { database, Defect, Stamp, State }

pub fn add_routes(edit router: http.Router<Text>) {
  router.write("POST /reels/:id/defects", flag_defect)
  router.write("POST /defects/:id/clear", clear_defect)
  router.read("GET /reels/:id/defects", list)
  router.read("GET /defects/:id", show)
}

data DefectView {
  id: Text,
  reel: Text,
  across_mm: Int,
  along_mm: Int,
  description: Text,
  flagged: Stamp,
  cleared: Stamp?,
}

DefectView is Json { writes_null = true }

fn view(id: Str, defect: Defect) -> DefectView {
  DefectView {
    id,
    reel: defect.reel,
    across_mm: defect.position.across,
    along_mm: defect.position.along,
    description: defect.description,
    flagged: defect.flagged,
    cleared: defect.cleared,
  }
}

type Description = Text where it.char_count() <= 1000
data NewDefect is Json { across_mm: Offset, along_mm: Offset, description: Description = "" }

fn flag_defect(inspector: Inspector, request: Request, id: Str, new: NewDefect) -> Response {
  claim before State.flag_defect(_, _, reel_id, flagged, description) {
    reel_id == id
      and flagged.across == new.across_mm
      and flagged.along == new.along_mm
      and description == new.description
  }

  position = Position { across: new.across_mm, along: new.along_mm }
  database.write(request, inspector.caller, (state, tx) => {
    defect_id = state.flag_defect(edit tx, id, position, new.description)
    Created(view(defect_id, state.defect(defect_id))).respond()
  })
}

fn clear_defect(inspector: Inspector, request: Request, id: Str) -> Response {
  claim before State.clear_defect(_, _, cleared) { cleared == id }

  database.write(request, inspector.caller, (state, tx) => {
    state.clear_defect(tx, id)
    http.json_of(200, view(id, state.defect(id)))
  })
}

fn list(_: SignedIn<Text>, request: Request, id: Str, query: PageQuery) -> Page<DefectView> {
  paging.check_names<PageQuery>(request)
  database.read(request, state => {
    _ = state.reel(id)  // An unknown reel gets 404, and doesn't look free of defects.
    rows = state.defects.all_with_key(it => it.reel, id)
    page = rows.page(query.from, query.limit, (defect_id, defect) => some(view(defect_id, defect)))
    Page { items: page.items, next: page.next }
  })
}

fn show(_: SignedIn<Text>, request: Request, id: Str) -> DefectView {
  database.read(request, state => view(id, state.defect(id)))
}
