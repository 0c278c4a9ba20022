// The routes for rolls.
import json { Json }
import server/http { Request, SignedIn }
import server/verbs { Verbs }
import ./paper { Span }
import ./state { database, Roll }

pub fn add_routes(edit router: http.Router<Text>) { router.read("GET /rolls/:id", show) }

pub data RollView {
  id: Text,
  reel: Text,
  customer: Text?,
  width_mm: Int,
  length_mm: Int,
  across_mm: Span,
  along_mm: Span,
}

pub RollView is Json { writes_null = true }

pub fn view(id: Str, roll: Roll) -> RollView {
  RollView {
    id,
    reel: roll.source.reel,
    customer: roll.customer,
    width_mm: roll.area.across.size(),
    length_mm: roll.area.along.size(),
    across_mm: roll.area.across,
    along_mm: roll.area.along,
  }
}

fn show(_: SignedIn<Text>, request: Request, id: Str) -> RollView {
  database.read(request, state => view(id, state.roll(id)))
}
