// A write refuses whatever was sent with it that it would otherwise ignore.
import json
import server/scenarios { Reply, anonymous }
import ./mill {
  add_reel, clear, clerk, cut, every_write, flag, flag_patch, four_rolls, inspector, layout_json,
  listed_ids, planner, refusal, release, release_json, roll, roll_ids, section, ship, signed_in,
  with_server,
}

with scenarios

fn unknown_name(reply: Reply) -> Text {
  expect reply.status() == 400
  expect reply.text_at("error") == "unknown_name"
  json.parse(reply.body).at("field").opt_text() else ""  // An empty name is left out.
}

test "a release that's sent to /clear clears nothing, and a dry run ships nothing" {
  with_server(() => {
    _ = add_reel("A", 2000, 8000)
    streak = flag_patch("A", 995, 5000, 20, 3000).text_at("id")
    ids = roll_ids(cut("/reels/A", [section(8000, [roll(1000), roll(1000)])]))
    (clearing, shipping) = ("/defects/{streak}/clear", "/rolls/{ids[0]}/ship")
    expect clerk().post(clearing, release_json(ids[0])).status() == 403
    expect unknown_name(inspector().post(clearing, release_json(ids[0]))) == "roll"
    expect clerk().get("/defects/{streak}").json_at("cleared") == "null"
    expect clerk().get("/defects/{streak}/releases").json_at("items") == "[]"
    for id in ids { expect refusal(ship(id)) == "409 held" }
    expect release(streak, ids[0]).status() == 201

    expect unknown_name(clerk().post(shipping, `{"dry_run": true}`)) == "dry_run"
    expect unknown_name(clerk().post("{shipping}?dry_run=true", "")) == "dry_run"
    for body in ["[]", "hello"] { expect clerk().post(shipping, body).status() == 400 }
    expect clerk().get("/rolls/{ids[0]}").text_at("status") == "in_stock"
    expect clerk().post(shipping, `{}`).text_at("status") == "shipped"
    expect clear(streak).status() == 200
    expect clerk().call_with_bytes("POST", "/rolls/{ids[1]}/ship", []).status() == 200
  })
}

test "a direction in a cut's URL is refused, and so is a size in a flag's" {
  with_server(() => {
    _ = add_reel("B", 100, 100)
    _ = flag("B", 0, 99)
    halves = List.filled(2, section(50, [roll(100)]))
    refused = planner().post("/reels/B/cut?sections_from=end", layout_json(halves, none, none))
    expect unknown_name(refused) == "sections_from"
    expect clerk().get("/reels/B").json_at("is_cut") == "false"

    point = `{"across_mm":0,"along_mm":0}`
    expect unknown_name(inspector().post("/reels/B/defects?width_mm=20", point)) == "width_mm"

    slit = planner().post("/reels/B/cut", layout_json(halves, "end", none))
    expect slit.status() == 201 and slit.json_at("rolls.0.along_mm") == `{"from":50,"to":100}`
    expect slit.json_at("rolls.0.is_held") == "true" and slit.json_at("rolls.1.is_held") == "false"
  })
}

// All that the register shows.
fn register() -> List<Text> {
  var paths: List<Text> = ["/reels", "/rolls"]
  for reel in listed_ids(clerk().get("/reels")) {
    paths.push("/reels/{reel}/defects")
    for defect in listed_ids(clerk().get("/reels/{reel}/defects")) {
      paths.push("/defects/{defect}/releases")
    }
  }

  paths.map(path => clerk().get(path).body)
}

// A field's path spells the first 100 bytes of its name as the request's JSON did, apart from DEL.
fn expect_path_to(name: Str, path: Str) {
  quoted = json.quote(name)
  spelled = quoted[1..quoted.size - 1]
  ending = if spelled.size > 100 { "..." } else { "" }
  expect path.trim_prefix("sections[0].").trim_prefix("strips[0].")
    == spelled.first_bytes(100).replace("\u{7f}", "\u{fffd}") + ending
}

table Value | json: Str {
  null      | "null"
  boolean   | "false"
  number    | "0"
  text      | `""`
  list      | "[]"
  object    | `{}`
}

test "no write is saved with a field that it doesn't have, at any depth" (
  other: Text,
  value: Value,
) {
  set_time_limit(120s)
  name = "{other.first_bytes(30)}x"  // No field's name ends in an x.
  field = "{json.quote(name)}:{value.json}"
  with_server(() => {
    for (who, path, given) in every_write() {
      (before, body) = (register(), if given.is_empty() { `{}` } else { given[..] })
      for at, byte in body.bytes {
        if byte != '{' { continue }
        (head, rest) = (body[..at + 1], body[at + 1..])
        comma = if rest == "}" { "" } else { "," }
        expect_path_to(name, unknown_name(signed_in(who).post(path, "{head}{field}{comma}{rest}")))
      }

      expect register() == before
      expect signed_in(who).post(path, body).status() is 200 | 201
    }
  })
}

test "no write is saved with a body that isn't one JSON object, whatever type it's sent as" {
  with_server(() => {
    for (who, path, body) in every_write() {
      before = register()
      for other in ["[]", `[{}]`, "null", "0", `""`, " ", "hello", "x=1", `{`, `{}{"x":1}`] {
        for body_type in [scenarios.BodyType.json, :form, :text, :bytes] {
          expect signed_in(who).post(path, other, body_type).status() == 400
        }
      }

      expect register() == before
      expect signed_in(who).post(path, body).status() is 200 | 201
    }
  })
}

test "no write is saved with a parameter in its URL, and 401 and 403 come first" (other: Text) {
  set_time_limit(120s)
  drawn = other.first_bytes(30)
  queries: List<(Text, Text)> = [
    ("x=1", "x"),
    ("limit=1", "limit"),
    ("&dry_run", "dry_run"),
    ("{drawn.percent_encode()}=", drawn),
  ]

  with_server(() => {
    for (who, path, body) in every_write() {
      (before, colleague) = (register(), if who == "pat" { clerk() } else { planner() })
      for (query, name) in queries {
        expect unknown_name(signed_in(who).post("{path}?{query}", body)) == name
        expect anonymous().post("{path}?{query}", body).status() == 401
        expect colleague.post("{path}?{query}", body).status() == 403
      }

      expect register() == before
      expect signed_in(who).post("{path}?", body).status() is 200 | 201
    }
  })
}

test "a field with an odd name is refused, and named as it was spelled" {
  name = each("a\"x", "\u{7f}x", "\u{1}".repeat(30))
  with_server(() => {
    body = json.object().put(name, 1).finish()
    expect_path_to(name, unknown_name(clerk().post("/rolls/{four_rolls("A")[0]}/ship", body)))
  })
}

test "reading one record ignores a parameter, and a list refuses one before it looks for its id" {
  with_server(() => {
    id = four_rolls("D")[0]
    defect = flag("D", 0, 0).text_at("id")
    for path in ["/reels/D", "/reels/D/cut", "/rolls/{id}", "/defects/{defect}"] {
      shown = clerk().get("{path}?x=1")
      expect shown.status() == 200 and shown.body == clerk().get(path).body
    }

    for path in ["/reels/NONE/defects", "/rolls/NONE/defects", "/defects/NONE/releases"] {
      expect clerk().get(path).status() == 404
      expect unknown_name(clerk().get("{path}?x=1")) == "x"
    }
  })
}

test "shipping and clearing check the role, the URL, the body and the id, in that order" {
  (path, who, job) =
    each(("/rolls/NONE/ship", "cleo", "clerk"), ("/defects/NONE/clear", "ida", "inspector"))
  with_server(() => {
    by_reader = signed_in("rae").post("{path}?x=1", `{"y": 1}`)
    expect refusal(by_reader) == "403 wrong_role"
    expect by_reader.text_at("message") == "This is the {job}'s job."
    expect unknown_name(signed_in(who).post("{path}?x=1", `{"y": 1}`)) == "x"
    expect unknown_name(signed_in(who).post(path, `{"y": 1}`)) == "y"
    expect signed_in(who).post(path, "").status() == 404
  })
}
