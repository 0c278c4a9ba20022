// The routes that release one roll from one defect.
import json { Json }
import server/http { Created, Reply, Request, Response, SignedIn }
import server/verbs { Verbs }
import ./access { Inspector }
import ./inputs
import ./paging { Page, PageQuery }
import ./state { database, Release, Stamp, State }

pub fn add_routes(edit router: http.Router<Text>) {
  router.write("POST /defects/:id/releases", release_roll)
  router.read("GET /defects/:id/releases", list)
}

data ReleaseView is Json { defect: Text, roll: Text, reason: Text, released: Stamp }

fn view(roll: Str, defect: Str, release: Release) -> ReleaseView {
  ReleaseView { defect, roll, reason: release.reason, released: release.released }
}

type Reason = Text where 1 <= it.char_count() <= 200
data NewRelease is Json { roll: Text, reason: Reason }

fn release_roll(inspector: Inspector, request: Request, id: Str, new: NewRelease) -> Response {
  claim before State.release_roll(_, _, defect_id, roll_id, reason) {
    defect_id == id and roll_id == new.roll and reason == new.reason
  }

  database.write(request, inspector.caller, (state, tx) => {
    state.release_roll(edit tx, id, new.roll, new.reason)
    saved = state.releases.get((new.roll, id)) else panic("it has just been saved")
    Created(view(new.roll, id, saved)).respond()
  })
}

fn list(_: SignedIn<Text>, request: Request, id: Str, query: PageQuery) -> Page<ReleaseView> {
  inputs.check_parameters<PageQuery>(request)
  database.read(request, state => {
    _ = state.defect(id)  // An unknown defect gets 404.
    rows = state.releases.all_by(it => it.defect).under(id)
    Page(rows.page(query.from, query.limit, ((roll, _), release) => some(view(roll, id, release))))
  })
}
