// Runs the largest input that the limits allow through the built server, and then kills it to see
// that the register is really on the disk.
import exec
import json { Json }
import tasks
import ./harness {
  client, ensure, start, stop, Cut, Layout, NewDefect, NewSize, Page, Reel, Row, Section, Strip,
}

const side = 1_000_000_000
const roll_count = 2000
const defect_count = 10_000
const roll_width = side / roll_count

data Correction { was_width_mm: Int }
data Corrected is Json { width_mm: Int, corrections: List<Correction> }

fn strips(count: Int, width_mm: Int) -> List<Strip> {
  List.filled(count, Strip { width_mm, customer: "🧻".repeat(100) })
}

// A body as a wordy client would send it: indented, and with 12 bytes for a character.
fn at_length<T: Json>(body: T) -> Text {
  json.pretty(json.encode(body), "    ").replace("🧻", `\ud83e\uddfb`)
}

fn main() {
  var server = start()
  (planner, inspector, clerk) = (client("planner"), client("inspector"), client("clerk"))
  _ = planner.post_json<Row>("/reels", at_length(Reel {
    id: "BIG",
    width_mm: side,
    length_mm: side,
  }))

  // The defects will be in every roll but the last, right on the cuts.
  _ = tasks.map_index(20, worker => {
    for index in worker..defect_count by 20 {
      across_mm = index % (roll_count - 1) * roll_width
      defect = NewDefect { across_mm, along_mm: side - 1, description: "🧻".repeat(1000) }
      _ = inspector.post_json<Row>("/reels/BIG/defects", at_length(defect))
    }
  })

  // Each correction has to look at all of those defects, and the last restores the reel's size.
  for less in reverse 0..10 {
    size = NewSize { width_mm: side - less, length_mm: side }
    _ = planner.post_json<Row>("/reels/BIG/corrections", at_length(size))
  }

  began = Clock.monotonic()
  slit = Layout { sections: [Section { length_mm: side, strips: strips(roll_count, roll_width) }] }
  rolls = planner.post_json<Cut>("/reels/BIG/cut", at_length(slit)).rolls
  ensure(rolls.sum(roll => roll.held_by.size) == defect_count, "each defect holds one roll")

  short = Section { length_mm: side / roll_count, strips: strips(1, roll_width) }
  again = Layout {
    sections: List.filled(roll_count, short),
    sections_from: "end",
    strips_from: "back",
  }

  children = planner.post_json<Cut>("/rolls/{rolls[0].id}/cut", at_length(again)).rolls
  ensure(children[0].held_by == rolls[0].held_by, "the child at the reel's end has the holds")

  free = rolls[roll_count - 1].id
  listed = clerk.get_json<Page>("/rolls?can_ship=true&limit=200").items
  ensure(listed.size == 200 and listed[0].id == free, "the held rolls are skipped")
  ensure(clerk.get_json<Page>("/reels/BIG/defects?limit=200").items.size > 0, "defects are listed")
  _ = clerk.post("/rolls/{free}/ship", :empty)
  _ = inspector.post("/defects/{rolls[1].held_by[0]}/clear", :empty)
  Console.print("cut twice, listed, shipped and cleared in {Clock.monotonic() - began}")

  _ = exec.stop(server, :kill, 0s)
  server = start()
  reel = clerk.get_json<Corrected>("/reels/BIG")
  ensure(reel.width_mm == side and reel.corrections.size == 10, "the corrections are kept")
  saved = clerk.get_json<Cut>("/reels/BIG/cut").rolls
  ensure(saved[roll_count - 1].status == "shipped", "the shipment is kept")
  ensure(saved[1].held_by == rolls[1].held_by[1..], "the other defects still hold the roll")
  ensure(clerk.get_json<Cut>("/rolls/{rolls[0].id}/cut").rolls == children, "the cut is kept")
  stop(server)
}
