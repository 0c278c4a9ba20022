// The routes that record and show cuts.
import error
import json { Json }
import server/http { Created, Reply, Request, Response, SignedIn }
import server/verbs { Verbs }
import ./access { Planner }
import ./holds { Holds }
import ./paper { Span }
import ./rolls { RollView }
import ./slitting { Layout, Section, SectionsFrom, StripsFrom }
import ./state { database, Cut, Source, Stamp, State }

pub fn add_routes(edit router: http.Router<Text>) {
  // The largest layout takes about 3 MB once it's indented and its customers are escaped.
  router.with(http.Options { max_body: 4 << 20 }, group => {
    group.write("POST /reels/:id/cut", cut_reel)
    group.write("POST /rolls/:id/cut", cut_roll)
  })

  router.read("GET /reels/:id/cut", show_reel_cut)
  router.read("GET /rolls/:id/cut", show_roll_cut)
}

const max_pieces = 2000

type Sections = List<Section>
  where it.size <= max_pieces and it.sum(section => section.strips.size) <= max_pieces,
    "can make at most 2,000 pieces"

data ReelCut is Json {
  sections: Sections,
  sections_from: SectionsFrom = :start,
  strips_from: StripsFrom = :front,
}

// Rewinding can turn a roll round, so its cut has to say which way it's listed.
data RollCut is Json { sections: Sections, sections_from: SectionsFrom, strips_from: StripsFrom }

data TrimView { across_mm: Span, along_mm: Span }
data CutView { rolls: List<RollView>, trim: List<TrimView>, recorded: Stamp }
CutView is Json { writes_null = true }

fn view(state: State, source: Source, cut: Cut) -> CutView {
  var finder = Holds(state)
  CutView {
    rolls: state.rolls_cut_from(source).map(((id, roll)) => rolls.view(edit finder, id, roll)),
    trim: cut.trim.map(area => TrimView { across_mm: area.across, along_mm: area.along }),
    recorded: cut.recorded,
  }
}

fn not_cut() -> error.Error { error.new(404, "It hasn't been cut.", code: "not_cut") }

fn view_reel_cut(state: State, id: Str) -> CutView {
  cut = state.reel(id).cut else fail not_cut()
  view(state, Source { reel: id }, cut)
}

fn view_roll_cut(state: State, id: Str) -> CutView {
  roll = state.roll(id)
  :cut(cut) = roll.fate else fail not_cut()
  view(state, Source { reel: roll.source.reel, roll: id }, cut)
}

fn cut_reel(planner: Planner, request: Request, id: Str, new: ReelCut) -> Response {
  claim before State.cut_reel(_, _, source, given) {
    source == id
      and given.sections == new.sections
      and given.sections_from == new.sections_from
      and given.strips_from == new.strips_from
  }

  layout = Layout {
    sections: new.sections,
    sections_from: new.sections_from,
    strips_from: new.strips_from,
  }

  database.write(request, planner.caller, (state, tx) => {
    state.cut_reel(edit tx, id, layout)
    Created(view_reel_cut(state, id)).respond()
  })
}

fn cut_roll(planner: Planner, request: Request, id: Str, new: RollCut) -> Response {
  claim before State.cut_roll(_, _, source, given) {
    source == id
      and given.sections == new.sections
      and given.sections_from == new.sections_from
      and given.strips_from == new.strips_from
  }

  layout = Layout {
    sections: new.sections,
    sections_from: new.sections_from,
    strips_from: new.strips_from,
  }

  database.write(request, planner.caller, (state, tx) => {
    state.cut_roll(edit tx, id, layout)
    Created(view_roll_cut(state, id)).respond()
  })
}

fn show_reel_cut(_: SignedIn<Text>, request: Request, id: Str) -> CutView {
  database.read(request, state => view_reel_cut(state, id))
}

fn show_roll_cut(_: SignedIn<Text>, request: Request, id: Str) -> CutView {
  database.read(request, state => view_roll_cut(state, id))
}
