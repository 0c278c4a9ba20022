// The routes for parent reels.
import json { Json }
import server/http { Created, Reply, Request, Response, SignedIn }
import server/verbs { Verbs }
import ./access { Planner }
import ./paging { Page, PageQuery }
import ./paper { Extent }
import ./state { database, Reel, ReelId, Stamp, State }

pub fn add_routes(edit router: http.Router<Text>) {
  router.write("POST /reels", register)
  router.read("GET /reels", list)
  router.read("GET /reels/:id", show)
}

data ReelView is Json { id: Text, width_mm: Int, length_mm: Int, is_cut: Bool, registered: Stamp }

fn view(id: Str, reel: Reel) -> ReelView {
  ReelView {
    id,
    width_mm: reel.width_mm,
    length_mm: reel.length_mm,
    is_cut: reel.cut is not none,
    registered: reel.registered,
  }
}

data NewReel is Json { id: ReelId, width_mm: Extent, length_mm: Extent }

fn register(planner: Planner, request: Request, new: NewReel) -> Response {
  claim before State.register_reel(_, _, id, width_mm, length_mm) {
    id == new.id and width_mm == new.width_mm and length_mm == new.length_mm
  }

  database.write(request, planner.caller, (state, tx) => {
    state.register_reel(tx, new.id, new.width_mm, new.length_mm)
    Created(view(new.id, state.reel(new.id))).respond()
  })
}

fn list(_: SignedIn<Text>, request: Request, query: PageQuery) -> Page<ReelView> {
  paging.check_names<PageQuery>(request)
  database.read(request, state => {
    page = state.reels.all().page(query.from, query.limit, (id, reel) => some(view(id, reel)))
    Page { items: page.items, next: page.next }
  })
}

fn show(_: SignedIn<Text>, request: Request, id: Str) -> ReelView {
  database.read(request, state => view(id, state.reel(id)))
}
