// What the scenes share: the real server on a simulated machine, and its staff.
import json
import server/scenarios { Reply, TestClient, as_user, served_routes }
import ./main
import ./slitting { Section, Strip }

pub const staff_file = """
  pat 1 [REDACTED]pat
  pia 1 [REDACTED]pia
  ida 2 [REDACTED]ida
  ian 2 [REDACTED]ian
  cleo 3 [REDACTED]cleo
  rae 4 [REDACTED]rae
  """

pub fn with_server(scene: fn()) {
  scenarios.run(main.main, files: [("staff.txt", staff_file)], scene)
}

// The same, with these files in its data folder.
pub fn with_data(saved: [(Str, [u8])], scene: fn()) {
  paths = saved.map(((name, _)) => "data/{name}")
  var files: List<(Str, [u8])> = [("staff.txt", staff_file)]
  for index, path in paths { files.push((path, saved[index].1)) }
  scenarios.run(main.main, files: files, scene)
}

pub fn signed_in(name: Str) -> TestClient {
  as_user(name).with_header("authorization", "Bearer [REDACTED]{name}")
}

pub fn planner() -> TestClient { signed_in("pat") }
pub fn inspector() -> TestClient { signed_in("ida") }
pub fn clerk() -> TestClient { signed_in("cleo") }

pub fn reel_json(id: Str, width: Int = 100, length: Int = 1000) -> Text {
  "\{\"id\":\"{id}\",\"width_mm\":{width},\"length_mm\":{length}}"
}

pub fn add_reel(id: Str, width: Int = 100, length: Int = 1000) -> Reply {
  planner().post("/reels", reel_json(id, width, length))
}

pub fn size_json(width: Int, length: Int) -> Text {
  json.object().put("width_mm", width).put("length_mm", length).finish()
}

pub fn correct(reel: Str, width: Int, length: Int) -> Reply {
  planner().post("/reels/{reel}/corrections", size_json(width, length))
}

// Each size that a reel has had, oldest first, with who replaced it, as in ["9x9 pat", "8x9"].
pub fn sizes(reel: Reply) -> List<Text> {
  replaced = List.filled_by(reel.int_at("corrections.size"), index => {
    at = "corrections.{index}"
    size = "{reel.int_at("{at}.was_width_mm")}x{reel.int_at("{at}.was_length_mm")}"
    "{size} {reel.text_at("{at}.corrected.by")}"
  })

  replaced + ["{reel.int_at("width_mm")}x{reel.int_at("length_mm")}"]
}

// A refusal's status and code, as in "409 reel_exists".
pub fn refusal(reply: Reply) -> Text { "{reply.status()} {reply.text_at("error")}" }

pub fn bad_field(reply: Reply) -> Text {
  expect reply.status() == 400
  reply.text_at("field")
}

pub fn roll(width_mm: Int) -> Strip { Strip { kind: :roll, width_mm } }
pub fn trim(width_mm: Int) -> Strip { Strip { kind: :trim, width_mm } }
pub fn section(length_mm: Int, strips: List<Strip>) -> Section { Section { length_mm, strips } }

// A direction that's none is left out.
pub fn layout_json(
  sections: List<Section>,
  sections_from: Str? = "start",
  strips_from: Str? = "front",
) -> Text {
  var body = json.object().put("sections", sections)
  if sections_from is some(end) { body = body.put("sections_from", end) }
  if strips_from is some(edge) { body = body.put("strips_from", edge) }
  body.finish()
}

// `source` is the path of a reel or a roll.
pub fn cut(source: Str, sections: List<Section>) -> Reply {
  planner().post("{source}/cut", layout_json(sections))
}

pub fn cut_from(
  source: Str,
  sections_from: Str?,
  strips_from: Str?,
  sections: List<Section>,
) -> Reply {
  planner().post("{source}/cut", layout_json(sections, sections_from, strips_from))
}

fn ids_at(reply: Reply, list: Str) -> List<Text> {
  List.filled_by(reply.int_at("{list}.size"), index => reply.text_at("{list}.{index}.id"))
}

// The rolls that a cut made.
pub fn roll_ids(cut_reply: Reply) -> List<Text> { ids_at(cut_reply, "rolls") }

// The reels, rolls or defects on one page of a list.
pub fn listed_ids(page: Reply) -> List<Text> { ids_at(page, "items") }

// Where a roll, a piece of trim or an overlap lies, across and then along, as in "0-40 400-1000".
pub fn bounds_at(reply: Reply, path: Str) -> Text {
  spans = ["across_mm", "along_mm"].map(way => {
    "{reply.int_at("{path}.{way}.from")}-{reply.int_at("{path}.{way}.to")}"
  })

  spans.join(" ")
}

pub fn flag(reel: Str, across: Int, along: Int) -> Reply {
  body = json.object().put("across_mm", across).put("along_mm", along).finish()
  inspector().post("/reels/{reel}/defects", body)
}

pub fn flag_patch(reel: Str, across: Int, along: Int, width: Int, length: Int) -> Reply {
  begins = json.object().put("across_mm", across).put("along_mm", along)
  inspector()
    .post("/reels/{reel}/defects", begins.put("width_mm", width).put("length_mm", length).finish())
}

pub fn held_rolls(defect: Str) -> List<Text> { listed_ids(clerk().get("/rolls?held_by={defect}")) }

// Each defect that holds a roll, and its overlap, as in "ID 10-50 0-400".
pub fn overlaps(roll_id: Str) -> List<Text> {
  listed = clerk().get("/rolls/{roll_id}/defects")
  List.filled_by(listed.int_at("items.size"), index => {
    "{listed.text_at("items.{index}.id")} {bounds_at(listed, "items.{index}.overlap")}"
  })
}

pub fn clear(defect: Str) -> Reply { inspector().post("/defects/{defect}/clear", "") }

pub fn release_json(roll_id: Str, reason: Str = "sound") -> Text {
  json.object().put("roll", roll_id).put("reason", reason).finish()
}

pub fn release(defect: Str, roll_id: Str, reason: Str = "sound") -> Reply {
  inspector().post("/defects/{defect}/releases", release_json(roll_id, reason))
}

pub fn ship(id: Str) -> Reply { clerk().post("/rolls/{id}/ship", "") }

// Cuts a new reel at 10 and 50 across, and at 400 along. The first 10 across are trim.
pub fn four_rolls(reel: Str) -> List<Text> {
  _ = add_reel(reel)
  strips = [trim(10), roll(40), roll(50)]
  roll_ids(cut("/reels/{reel}", [section(400, strips), section(600, strips)]))
}

// Sets up a request for each write, as who sends it, its path and its body. Sent in this order,
// they all succeed.
pub fn every_write() -> List<(Text, Text, Text)> {
  _ = add_reel("WHOLE")
  ids = four_rolls("R-1")
  defect = flag("R-1", 50, 400).text_at("id")
  writes: List<(Text, Text, Text)> = [
    ("pat", "/reels", reel_json("R-2")),
    ("pat", "/reels/R-2/corrections", size_json(100, 999)),
    ("pat", "/reels/WHOLE/cut", layout_json([section(1000, [roll(100)])])),
    ("pat", "/rolls/{ids[0]}/cut", layout_json([section(400, [roll(40)])])),
    ("ida", "/reels/R-1/defects", `{"across_mm":1,"along_mm":1}`),
    ("ida", "/defects/{defect}/releases", release_json(ids[3])),
    ("ida", "/defects/{defect}/clear", ""),
    ("cleo", "/rolls/{ids[1]}/ship", ""),
  ]

  // A write that's added later has to be listed here too.
  expect writes.size == served_routes().count(((method, _)) => method != "GET")
  writes
}
