// The routes for parent reels.
import json { Json }
import server/http { Created, Reply, Request, Response, SignedIn }
import server/verbs { Verbs }
import ./access { Planner }
import ./inputs
import ./paging { Page, PageQuery }
import ./paper { Extent }
import ./state { database, Correction, Reel, ReelId, Stamp, State }

pub fn add_routes(edit router: http.Router<Text>) {
  router.write("POST /reels", register)
  router.write("POST /reels/:id/corrections", correct)
  router.read("GET /reels", list)
  router.read("GET /reels/:id", show)
}

data ReelView is Json {
  id: Text,
  width_mm: Int,
  length_mm: Int,
  is_cut: Bool,
  registered: Stamp,
  corrections: List<Correction>,
}

fn view(state: State, id: Str, reel: Reel) -> ReelView {
  ReelView {
    id,
    width_mm: reel.width_mm,
    length_mm: reel.length_mm,
    is_cut: reel.cut is not none,
    registered: reel.registered,
    corrections: state.corrections.all().under(id).values(),
  }
}

data NewReel is Json { id: ReelId, width_mm: Extent, length_mm: Extent }

fn register(planner: Planner, request: Request, new: NewReel) -> Response {
  claim before State.register_reel(_, _, id, width_mm, length_mm) {
    id == new.id and width_mm == new.width_mm and length_mm == new.length_mm
  }

  database.write(request, planner.caller, (state, tx) => {
    state.register_reel(tx, new.id, new.width_mm, new.length_mm)
    Created(view(state, new.id, state.reel(new.id))).respond()
  })
}

data NewSize is Json { width_mm: Extent, length_mm: Extent }

fn correct(planner: Planner, request: Request, id: Str, new: NewSize) -> Response {
  claim before State.correct_reel(_, _, corrected, width_mm, length_mm) {
    corrected == id and width_mm == new.width_mm and length_mm == new.length_mm
  }

  database.write(request, planner.caller, (state, tx) => {
    state.correct_reel(tx, id, new.width_mm, new.length_mm)
    Created(view(state, id, state.reel(id))).respond()
  })
}

fn list(_: SignedIn<Text>, request: Request, query: PageQuery) -> Page<ReelView> {
  inputs.check_parameters<PageQuery>(request)
  database.read(request, state => {
    rows = state.reels.all()
    Page(rows.page(query.from, query.limit, (id, reel) => some(view(state, id, reel))))
  })
}

fn show(_: SignedIn<Text>, request: Request, id: Str) -> ReelView {
  database.read(request, state => view(state, id, state.reel(id)))
}
