// Has every defect of a reel hold every roll in the built server, and then passes releases down
// through many pieces and many generations.
import json
import tasks
import web
import ./harness {
  client, ensure, start, stop, Cut, Layout, NewDefect, NewRelease, Page, Reel, Roll, Row, Section,
  Strip,
}

const roll_count = 2000
const defect_count = 10_000
const generations = 1000

const reel = Reel { id: "BAD", width_mm: roll_count, length_mm: 1000 }
const whole_reel = NewDefect { across_mm: 0, width_mm: reel.width_mm, length_mm: reel.length_mm }
const strip = Strip { width_mm: 1 }

// Follows a list through all of its pages.
fn all_ids<E>(page_at: fn(Str) -> Page fails E) -> List<Text> {
  var ids = List<Text>(), from = ""
  loop {
    page = page_at(from)
    ids.append(page.items.map(row => row.id))
    from = page.next else return ids
  }
}

fn rolls_held_by(clerk: web.Client, defect: Str) -> List<Text> {
  all_ids(from => clerk.get_json<Page>("/rolls?held_by={defect}&limit=200&from={from}"))
}

fn cut_roll(planner: web.Client, id: Str, lengths: [Int]) -> List<Roll> {
  sections = lengths.map(length_mm => Section { length_mm, strips: [strip] })
  planner.post_json<Cut>("/rolls/{id}/cut", json.encode(Layout { sections })).rolls
}

fn release(inspector: web.Client, defect: Str, roll: Str) {
  _ = inspector.post("/defects/{defect}/releases", :json(json.encode(NewRelease { roll })))
}

fn main() {
  server = start()
  (planner, inspector, clerk) = (client("planner"), client("inspector"), client("clerk"))
  _ = planner.post_json<Row>("/reels", json.encode(reel))
  _ = tasks.map_index(20, worker => {
    for _ in worker..defect_count by 20 {
      _ = inspector.post_json<Row>("/reels/BAD/defects", json.encode(whole_reel))
    }
  })

  defects = all_ids(from => clerk.get_json<Page>("/reels/BAD/defects?limit=200&from={from}"))
  slit = Layout { sections: [Section { length_mm: 1000, strips: List.filled(roll_count, strip) }] }

  began = Clock.monotonic()
  rolls = planner.post_json<Cut>("/reels/BAD/cut", json.encode(slit)).rolls
  took = Clock.monotonic() - began
  Console.print("cut {roll_count} rolls with {defect_count} holds each in {took}")
  ensure(took < 5s, "the cut takes under five seconds")
  ensure(
    rolls.all(roll => roll.hold_count == defect_count and roll.held_by == defects[..20]),
    "each roll counts every defect, and names the 20 oldest",
  )

  ensure(
    rolls_held_by(clerk, defects[defect_count - 1]).size == roll_count,
    "the newest defect finds every roll",
  )

  first = rolls[0].id
  release(inspector, defects[0], first)
  shown = clerk.get_json<Roll>("/rolls/{first}")
  ensure(
    shown.hold_count == defect_count - 1 and shown.held_by == defects[1..21],
    "one hold is lifted",
  )
  listed = all_ids(from => clerk.get_json<Page>("/rolls/{first}/defects?limit=200&from={from}"))
  ensure(listed == defects[1..], "the roll lists all of the others")

  // It's released from all but the newest defect, and its pieces inherit that.
  _ = tasks.map_index(20, worker => {
    for index in 1 + worker..defect_count - 1 by 20 { release(inspector, defects[index], first) }
  })

  pieces = cut_roll(planner, first, List.filled(1000, 1))
  ensure(
    pieces.all(piece => piece.held_by == defects[defect_count - 1..]),
    "only the newest holds the pieces",
  )
  release(inspector, defects[defect_count - 1], pieces[0].id)
  _ = clerk.post("/rolls/{pieces[0].id}/ship", :empty)

  // The second roll is rewound again and again, and each time released from one more defect.
  var last = copy rolls[1], line = List<Text>()
  for defect in defects[..generations] {
    release(inspector, defect, last.id)
    last = cut_roll(planner, last.id, [1000])[0]
    line.push(last.id)
  }

  ensure(
    last.held_by == defects[generations..].first_items(20),
    "every generation's release is inherited",
  )
  ensure(
    rolls_held_by(clerk, defects[generations - 1])
      == rolls[1..].map(roll => roll.id) + line[..generations - 2],
    "a defect holds the generations before its release",
  )
  stop(server)
}
