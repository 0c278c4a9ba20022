// Fills the built server's memory with cuts, to see that an idempotency key doesn't stop a shipment
// or a clearing.
import json { Json }
import uuid
import web
import ./full_memory {
  characters, cut_reel, description_sizes, fill, layout_for, memory_limit, start,
}
import ./harness { client, ensure, stop, Cut, Layout, NewDefect, Reel, Row, Section, Strip }

data Refusal is Json { error: Text }

// A shipment or a clearing, with the key that it's sent with.
data Write { job: Text, rows: Text, id: Text, verb: Text, key: Text }

fn shipment(id: Str) -> Write {
  Write { job: "clerk", rows: "rolls", id, verb: "ship", key: "{uuid.v4(Random.bytes(16))}" }
}

// Flags a defect in the first roll of reel ACME, to be cleared later.
fn clearing(description: Str) -> Write {
  body = json.encode(NewDefect { across_mm: 0, description })
  id = client("inspector").post_json<Row>("/reels/ACME/defects", body).id
  Write { job: "inspector", rows: "defects", id, verb: "clear", key: "{uuid.v4(Random.bytes(16))}" }
}

// It has no body and no Content-Type.
fn Write.send(self) -> web.Response {
  request = web.Request { method: "POST", headers: [("idempotency-key", @key)] }
  :response(response) =
    client(@job).send("/{@rows}/{@id}/{@verb}", request) else panic("the server didn't answer")
  response
}

// The roll or the defect, as the register shows it now.
fn Write.shown(self) -> List<u8> { client(@job).get("/{@rows}/{@id}").body }

// Sends it twice, and returns the first reply.
fn Write.save(self) -> List<u8> {
  (before, first, repeat) = (@shown(), @send(), @send())
  ensure(first.status == 200, "a key doesn't stop /{@verb}, but it got {first.status}")
  ensure(first.body != before and first.body == @shown(), "the reply is all of what was saved")
  ensure(
    (repeat.status == 200 and repeat.body == first.body)
      or (repeat.status == 409 and json.decode<Refusal>(repeat.body).error == "already_done"),
    "a repeat gets the first reply or already_done",
  )

  first.body
}

// What a write saves depends on its reply, its key and who sends it.
fn writes_of_every_size() -> List<Write> {
  var writes = List<Write>()
  for index, character in characters {
    var rolls = cut_reel(client("planner"), "{index}".repeat(40), layout_for(character.repeat(100)))
    for size in description_sizes {
      for suffix in ["", "-with-the-longest-name"] {
        for key_size in [36, 255] {
          roll = rolls.pop() else panic("a reel has enough rolls")
          for write in [shipment(roll.id), clearing(character.repeat(size))] {
            writes.push(Write {
              ..write,
              job: write.job + suffix,
              key: write.key.pad_end(key_size, 'k'),
            })
          }
        }
      }
    }
  }

  writes
}

fn main() {
  var server = start(memory_limit)
  planner = client("planner")
  _ = planner.post("/reels", :json(json.encode(Reel {
    id: "ACME",
    width_mm: 101 * 1200,
    length_mm: 8_000_000,
  })))

  strips = List.filled(101, Strip { width_mm: 1200, customer: "Acme" })
  layout = json.encode(Layout { sections: [Section { length_mm: 8_000_000, strips }] })
  rolls = planner.post_json<Cut>("/reels/ACME/cut", layout).rolls
  writes = rolls[1..].map(roll => shipment(roll.id))
    + List.filled_by(20, _ => clearing("x".repeat(1000)))
    + writes_of_every_size()

  fill(planner, layout_for("x".repeat(100)), refusals_in_a_row: 50)
  replies = writes.map(write => write.save())
  stop(server)

  server = start(memory_limit)
  ensure(writes.map(write => write.shown()) == replies, "they all outlast a restart")
  stop(server)
}
