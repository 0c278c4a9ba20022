// What the scenes share: the real server on a simulated machine, and its staff.
import server/scenarios { Reply, TestClient, as_user }
import ./main

const staff_file = """
  pat 1 [REDACTED]pat
  ida 2 [REDACTED]ida
  ian 2 [REDACTED]ian
  cleo 3 [REDACTED]cleo
  """

pub fn with_server(scene: fn()) {
  scenarios.run(main.main, files: [("staff.txt", staff_file)], scene)
}

pub fn signed_in(name: Str) -> TestClient {
  as_user(name).with_header("authorization", "Bearer [REDACTED]{name}")
}

pub fn planner() -> TestClient { signed_in("pat") }
pub fn inspector() -> TestClient { signed_in("ida") }
pub fn clerk() -> TestClient { signed_in("cleo") }

pub fn reel_json(id: Str, width: Int = 100, length: Int = 1000) -> Text {
  "\{\"id\":\"{id}\",\"width_mm\":{width},\"length_mm\":{length}}"
}

pub fn add_reel(id: Str, width: Int = 100, length: Int = 1000) -> Reply {
  planner().post("/reels", reel_json(id, width, length))
}

// A refusal's status and code, as in "409 reel_exists".
pub fn refusal(reply: Reply) -> Text { "{reply.status()} {reply.text_at("error")}" }
