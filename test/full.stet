// Fills the built server's memory with cuts, to see that inspectors can still stop a bad roll.
import exec
import io
import json { Json }
import settings
import web

const roll_count = 200

data Strip { kind: Text = "roll", width_mm: Int = 1, customer: Text }
data Section { length_mm: Int = 1, strips: List<Strip> }
data Layout is Json { sections: List<Section> }
data Reel is Json { id: Text, width_mm: Int = roll_count, length_mm: Int = 1 }
data NewDefect is Json { across_mm: Int, along_mm: Int = 0, description: Text = "hole" }
data Row { id: Text }
data Cut is Json { rolls: List<Row> }
data Defect is Json { id: Text, description: Text }
data Roll is Json { held_by: List<Text> }

fn start() -> exec.Child {
  program = settings.program("PROGRAM") else panic("PROGRAM isn't set")
  options = exec.Start {
    output: :pipe,
    error: :inherit,
    settings: [exec.EnvVar { name: "STET_MEMORY", value: "32M" }],
    overrides: exec.any_environment(),
  }

  :started(server) = exec.start(program, options) else panic("the server didn't start")
  if Exec.stream(server, :output)?.next() is none { panic("the server didn't start") }
  server
}

fn client(job: Str) -> web.Client {
  url = settings.url("URL") else panic("URL isn't set")
  web.Client { site: web.site(url), auth: web.bearer_from_secret("test-token-of-the-{job}", url) }
}

fn post(staff: web.Client, path: Url, body: Str, key: Str? = none) -> web.Response {
  var headers = List<(Str, Str)>()
  if key is some(text) { headers.push(("idempotency-key", text)) }
  request = web.Request { method: "POST", headers, body: :json(body) }
  :response(response) = staff.send(path, request) else panic("the server didn't answer")
  response
}

fn status_of(staff: web.Client, path: Url, body: Str) -> Int { post(staff, path, body).status }

fn ensure(holds: Bool, what: Str) {
  if not holds { panic("expected that {what}") }
}

// Registers and cuts reels until there's no room even for a reel. Near the limit, the store refuses
// a cut with 507, unless the runtime has already stopped it with 503.
fn fill(planner: web.Client, layout: Str) {
  for index in 0..50_000 {
    status = status_of(planner, "/reels", json.encode(Reel { id: "R-{index}" }))
    if status == 507 { return }
    ensure(status == 201, "a reel is registered while there's room")
    ensure(
      status_of(planner, "/reels/R-{index}/cut", layout) is 201 | 503 | 507,
      "a cut is saved, or refused for lack of room",
    )
  }

  panic("expected that the memory would fill")
}

// Returns the rolls of a new reel.
fn cut_reel(planner: web.Client, id: Str, layout: Str) -> List<Row> {
  _ = planner.post("/reels", :json(json.encode(Reel { id })))
  planner.post_json<Cut>("/reels/{id}/cut", layout).rolls
}

const long_description = "ж".repeat(1000)

fn flag_at_length(inspector: web.Client, across_mm: Int, key: Str) -> Defect {
  body = json.encode(NewDefect { across_mm, description: long_description })
  response = post(inspector, "/reels/LONG/defects", body, key)
  ensure(response.status == 201, "a long flag is accepted, but it got {response.status}")
  response.parse_json<Defect>()
}

// A cut needs more room than a flag, so the first few may still be kept whole.
fn flag_until_shortened(inspector: web.Client, clerk: web.Client, roll: Row) {
  for count in 1..=2000 {
    defect = flag_at_length(inspector, 0, "long-{count}")
    if defect.description == long_description { continue }

    ensure(defect.description == "ж".repeat(30), "the first 30 characters are kept")
    ensure(clerk.get_json<Defect>("/defects/{defect.id}") == defect, "the reply shows what's kept")
    ensure(status_of(clerk, "/rolls/{roll.id}/ship", "\{}") == 409, "the roll is held")
    ensure(flag_at_length(inspector, 0, "long-{count}") == defect, "a repeat gets the same defect")
    ensure(clerk.get_json<Roll>("/rolls/{roll.id}").held_by.size == count, "each is saved once")
    return
  }

  panic("expected that the room for long descriptions would run out")
}

fn main() {
  io.save(
    "staff.txt",
    """
      pat 1 test-token-of-the-planner
      ida 2 test-token-of-the-inspector
      cleo 3 test-token-of-the-clerk
      """,
  )

  server = start()
  (planner, inspector, clerk) = (client("planner"), client("inspector"), client("clerk"))
  strips = List.filled(roll_count, Strip { customer: "x".repeat(100) })
  layout = json.encode(Layout { sections: [Section { strips }] })
  rolls = cut_reel(planner, "FIRST", layout)
  described = cut_reel(planner, "LONG", layout)[0]
  ensure(
    flag_at_length(inspector, 1, "early").description == long_description,
    "a description is kept whole while there's room",
  )

  fill(planner, layout)
  flag_until_shortened(inspector, clerk, described)
  too_long = json.encode(NewDefect { across_mm: 0, description: "x".repeat(1001) })
  ensure(
    status_of(inspector, "/reels/LONG/defects", too_long) == 400,
    "1,001 characters are refused",
  )

  for across_mm, roll in rolls {
    flagged = status_of(inspector, "/reels/FIRST/defects", json.encode(NewDefect { across_mm }))
    shipped = status_of(clerk, "/rolls/{roll.id}/ship", "\{}")
    ensure(
      flagged == 201 and shipped == 409,
      "a defect holds its roll, but flagging got {flagged} and shipping {shipped}",
    )
  }

  ensure(exec.stop(server, :term, 10s) is :exited(0), "the server stops cleanly")
}
