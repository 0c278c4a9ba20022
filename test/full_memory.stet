// How full_flags.stet and full_keys.stet start a server with little memory, and fill it.
import exec
import json
import web
import ./harness { ensure, Cut, Layout, Reel, Roll, Section, Strip }

pub const roll_count = 200

// With less than eight times the size of the program's file, the runtime may stop a request before
// the store can refuse it with 507.
pub const memory_limit: Setting = "128M"

// These vary how much a write saves. JSON writes the last of the characters in 6 bytes.
pub const characters = ["x", "ж", "🧻", "\u{1}"]
pub const description_sizes = [0, 30, 31, 200, 500, 1000]

pub fn start(memory: Setting) -> exec.Child {
  harness.start([exec.EnvVar { name: "STET_MEMORY", value: memory }])
}

pub fn post(staff: web.Client, path: Url, body: Str, key: Str? = none) -> web.Response {
  var headers = List<(Str, Str)>()
  if key is some(text) { headers.push(("idempotency-key", text)) }
  request = web.Request { method: "POST", headers, body: :json(body) }
  :response(response) = staff.send(path, request) else panic("the server didn't answer")
  response
}

pub fn status_of(staff: web.Client, path: Url, body: Str) -> Int { post(staff, path, body).status }

// It fits the layouts of `layout_for`.
fn reel_json(id: Str) -> Text { json.encode(Reel { id, width_mm: roll_count, length_mm: 1 }) }

// Registers and cuts reels until there's no room even for a reel. Near the limit, the store refuses
// a cut with 507, unless the runtime has already stopped it with 503.
pub fn fill(planner: web.Client, layout: Str, refusals_in_a_row: Int = 1) {
  var refused = 0
  for index in 0..50_000 {
    status = status_of(planner, "/reels", reel_json("R-{index}"))
    refused = if status == 507 { refused + 1 } else { 0 }
    if refused == refusals_in_a_row { return }
    if refused > 0 { continue }
    ensure(status == 201, "a reel is registered while there's room")
    ensure(
      status_of(planner, "/reels/R-{index}/cut", layout) is 201 | 503 | 507,
      "a cut is saved, or refused for lack of room",
    )
  }

  panic("expected that the memory would fill")
}

pub fn layout_for(customer: Str) -> Text {
  strips = List.filled(roll_count, Strip { width_mm: 1, customer })
  json.encode(Layout { sections: [Section { length_mm: 1, strips }] })
}

// Returns the rolls of a new reel.
pub fn cut_reel(planner: web.Client, id: Str, layout: Str) -> List<Roll> {
  _ = planner.post("/reels", :json(reel_json(id)))
  planner.post_json<Cut>("/reels/{id}/cut", layout).rolls
}
