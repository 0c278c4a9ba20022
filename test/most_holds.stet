// Has every defect of a reel hold every roll in the built server, and then passes releases down
// through many pieces and many generations.
import exec
import io
import json { Json }
import settings
import tasks
import web

const roll_count = 2000
const defect_count = 10_000
const generations = 1000

data Strip { kind: Text = "roll", width_mm: Int = 1 }
data Section { length_mm: Int, strips: List<Strip> }

data Layout is Json {
  sections: List<Section>,
  sections_from: Text = "start",
  strips_from: Text = "front",
}

data Reel is Json { id: Text, width_mm: Int = roll_count, length_mm: Int = 1000 }

data NewDefect is Json {
  across_mm: Int = 0,
  along_mm: Int = 0,
  width_mm: Int = roll_count,
  length_mm: Int = 1000,
}

data NewRelease is Json { roll: Text, reason: Text = "sound" }
data Row is Json { id: Text }
data Roll is Json { id: Text, held_by: List<Text>, hold_count: Int }
data Cut is Json { rolls: List<Roll> }
data Page is Json { items: List<Row>, next: Text? }

fn start() -> exec.Child {
  program = settings.program("PROGRAM") else panic("PROGRAM isn't set")
  options = exec.Start { output: :pipe, error: :inherit, overrides: exec.any_environment() }
  :started(server) = exec.start(program, options) else panic("the server didn't start")
  if Exec.stream(server, :output)?.next() is none { panic("the server didn't start") }
  server
}

fn client(job: Str) -> web.Client {
  url = settings.url("URL") else panic("URL isn't set")
  web.Client { site: web.site(url), auth: web.bearer_from_secret("test-token-of-the-{job}", url) }
}

fn ensure(holds: Bool, what: Str) {
  if not holds { panic("expected that {what}") }
}

// Follows a list through all of its pages.
fn all_ids<E>(page_at: fn(Str) -> Page fails E) -> List<Text> {
  var ids = List<Text>(), from = ""
  loop {
    page = page_at(from)
    ids.append(page.items.map(row => row.id))
    from = page.next else return ids
  }
}

fn rolls_held_by(clerk: web.Client, defect: Str) -> List<Text> {
  all_ids(from => clerk.get_json<Page>("/rolls?held_by={defect}&limit=200&from={from}"))
}

fn cut_roll(planner: web.Client, id: Str, lengths: [Int]) -> List<Roll> {
  sections = lengths.map(length_mm => Section { length_mm, strips: [Strip {}] })
  planner.post_json<Cut>("/rolls/{id}/cut", json.encode(Layout { sections })).rolls
}

fn release(inspector: web.Client, defect: Str, roll: Str) {
  _ = inspector.post("/defects/{defect}/releases", :json(json.encode(NewRelease { roll })))
}

fn main() {
  io.save(
    "staff.txt",
    """
      pat 1 test-token-of-the-planner
      ida 2 test-token-of-the-inspector
      cleo 3 test-token-of-the-clerk
      """,
  )

  server = start()
  (planner, inspector, clerk) = (client("planner"), client("inspector"), client("clerk"))
  _ = planner.post_json<Row>("/reels", json.encode(Reel { id: "BAD" }))
  _ = tasks.map_index(20, worker => {
    for _ in worker..defect_count by 20 {
      _ = inspector.post_json<Row>("/reels/BAD/defects", json.encode(NewDefect {}))
    }
  })

  defects = all_ids(from => clerk.get_json<Page>("/reels/BAD/defects?limit=200&from={from}"))
  slit = Layout {
    sections: [Section { length_mm: 1000, strips: List.filled(roll_count, Strip {}) }],
  }

  began = Clock.monotonic()
  rolls = planner.post_json<Cut>("/reels/BAD/cut", json.encode(slit)).rolls
  took = Clock.monotonic() - began
  Console.print("cut {roll_count} rolls with {defect_count} holds each in {took}")
  ensure(took < 5s, "the cut takes under five seconds")
  ensure(
    rolls.all(roll => roll.hold_count == defect_count and roll.held_by == defects[..20]),
    "each roll counts every defect, and names the 20 oldest",
  )

  ensure(
    rolls_held_by(clerk, defects[defect_count - 1]).size == roll_count,
    "the newest defect finds every roll",
  )

  first = rolls[0].id
  release(inspector, defects[0], first)
  shown = clerk.get_json<Roll>("/rolls/{first}")
  ensure(
    shown.hold_count == defect_count - 1 and shown.held_by == defects[1..21],
    "one hold is lifted",
  )
  listed = all_ids(from => clerk.get_json<Page>("/rolls/{first}/defects?limit=200&from={from}"))
  ensure(listed == defects[1..], "the roll lists all of the others")

  // It's released from all but the newest defect, and its pieces inherit that.
  _ = tasks.map_index(20, worker => {
    for index in 1 + worker..defect_count - 1 by 20 { release(inspector, defects[index], first) }
  })

  pieces = cut_roll(planner, first, List.filled(1000, 1))
  ensure(
    pieces.all(piece => piece.held_by == defects[defect_count - 1..]),
    "only the newest holds the pieces",
  )
  release(inspector, defects[defect_count - 1], pieces[0].id)
  _ = clerk.post("/rolls/{pieces[0].id}/ship", :empty)

  // The second roll is rewound again and again, and each time released from one more defect.
  var last = copy rolls[1], line = List<Text>()
  for defect in defects[..generations] {
    release(inspector, defect, last.id)
    last = cut_roll(planner, last.id, [1000])[0]
    line.push(last.id)
  }

  ensure(
    last.held_by == defects[generations..].first_items(20),
    "every generation's release is inherited",
  )
  ensure(
    rolls_held_by(clerk, defects[generations - 1])
      == rolls[1..].map(roll => roll.id) + line[..generations - 2],
    "a defect holds the generations before its release",
  )
  ensure(exec.stop(server, :term, 10s) is :exited(0), "the server stops cleanly")
}
