// The routes for rolls.
import json { Json }
import server/http { Request, SignedIn }
import server/verbs { Verbs }
import ./paper { Span }
import ./state { database, Fate, Roll }

pub fn add_routes(edit router: http.Router<Text>) { router.read("GET /rolls/:id", show) }

pub type Status = in_stock | cut

fn status_of(fate: Fate) -> Status {
  match fate {
    :in_stock => :in_stock
    :cut(_) => :cut
  }
}

pub data RollView {
  id: Text,
  reel: Text,
  parent_roll: Text?,
  customer: Text?,
  width_mm: Int,
  length_mm: Int,
  across_mm: Span,
  along_mm: Span,
  status: Status,
}

pub RollView is Json { writes_null = true }

pub fn view(id: Str, roll: Roll) -> RollView {
  RollView {
    id,
    reel: roll.source.reel,
    parent_roll: roll.source.roll,
    customer: roll.customer,
    width_mm: roll.area.across.size(),
    length_mm: roll.area.along.size(),
    across_mm: roll.area.across,
    along_mm: roll.area.along,
    status: status_of(roll.fate),
  }
}

fn show(_: SignedIn<Text>, request: Request, id: Str) -> RollView {
  database.read(request, state => view(id, state.roll(id)))
}
