// Follows a streak and a band through one reel, from flagging to shipping.
import json
import server/scenarios { kill, start }
import ./mill {
  add_reel, bad_field, clear, clerk, cut, cut_from, flag_patch, held_rolls, inspector, overlaps,
  planner, refusal, release, release_json, roll, roll_ids, section, ship, trim, with_server,
}

with scenarios

// Streak D and band E, and the nine rolls of their reel.
data Reel { d: Text, e: Text, rolls: List<Text> }

// R1 to R9.
fn Reel.r(self, number: Int) -> Text { @rolls[number - 1] }

fn expect_held_by(id: Str, defects: List<Text>) {
  shown = clerk().get("/rolls/{id}")
  expect shown.json_at("held_by") == json.encode(defects)
    and shown.int_at("hold_count") == defects.size
}

fn flag_streak() -> Text { flag_patch("S", 990, 5000, 20, 15_000).text_at("id") }

fn flag_and_slit() -> Reel {
  _ = add_reel("S", 3000, 30_000)
  d = flag_streak()
  rolls = roll_ids(cut("/reels/S", List.filled(3, section(10_000, List.filled(3, roll(1000))))))
  expect held_rolls(d) == [rolls[0], rolls[1], rolls[3], rolls[4]]
  expect ship(rolls[6]).status() == 200

  expect refusal(flag_patch("S", 0, 15_000, 3001, 100)) == "422 off_reel"
  expect bad_field(flag_patch("S", 0, 15_000, 0, 100)) == "width_mm"
  band = flag_patch("S", 0, 15_000, 3000, 100)
  expect band.status() == 201

  s = Reel { d, e: band.text_at("id"), rolls }
  expect held_rolls(s.e) == [s.r(4), s.r(5), s.r(6)]
  expect_held_by(s.r(5), [s.d, s.e])
  expect_held_by(s.r(9), [])
  s
}

fn cut_around_streak(s: Reel) {
  expect overlaps(s.r(5)) == ["{s.d} 1000-1010 10000-20000", "{s.e} 1000-2000 15000-15100"]
  expect overlaps(s.r(9)).is_empty()

  layout = [section(5000, [roll(990), trim(10)]), section(5000, [roll(1000)])]
  saved = roll_ids(cut_from("/rolls/{s.r(1)}", "end", "front", layout))
  expect saved.size == 2
  for id in saved { expect_held_by(id, []) }
  expect_held_by(s.r(1), [s.d])
}

fn release_from_streak(s: Reel) {
  path = "/defects/{s.d}/releases"
  expect planner().post(path, release_json(s.r(5))).status() == 403
  expect bad_field(inspector().post(path, json.object().put("roll", s.r(5)).finish())) == "reason"
  expect release(s.d, s.r(5), "faint, within grade").status() == 201

  expect_held_by(s.r(5), [s.e])
  expect refusal(ship(s.r(5))) == "409 held"
  for id in [s.r(5), s.r(9)] { expect refusal(release(s.d, id)) == "409 not_held" }
  expect refusal(release(s.d, s.r(1))) == "409 already_cut"
  expect refusal(ship(s.r(2))) == "409 held"
}

fn cut_released_roll_and_flag_again(s: Reel) {
  layout = [5000, 100, 4900].map(length => section(length, [roll(1000)]))
  pieces = roll_ids(cut("/rolls/{s.r(5)}", layout))
  expect_held_by(pieces[0], [])
  expect_held_by(pieces[1], [s.e])
  expect_held_by(pieces[2], [])
  expect ship(pieces[0]).status() == 200

  f = flag_streak()
  expect_held_by(pieces[0], [f])
  expect_held_by(pieces[1], [s.e, f])
  expect_held_by(pieces[2], [f])
  released = release(f, pieces[0])
  expect released.status() == 201
  expect clerk().get("/rolls/{pieces[0]}").text_at("status") == "shipped"
  expect_held_by(pieces[0], [])

  _ = clear(f)
  expect refusal(release(f, pieces[2])) == "409 already_cleared"
  expect clerk().get("/defects/{f}/releases").json_at("items") == "[{released.body}]"
}

fn release_rewound_roll_and_restart(s: Reel) {
  r10 = roll_ids(cut("/rolls/{s.r(4)}", [section(10_000, [roll(1000)])]))[0]
  for defect in [s.d, s.e] { expect release(defect, r10, "rewound").status() == 201 }
  expect ship(r10).status() == 200
  expect_held_by(s.r(4), [s.d, s.e])

  kill()
  start([])
  listed = clerk().get("/defects/{s.d}/releases")
  expect List.filled_by(listed.int_at("items.size"), at => {
    ["roll", "reason", "released.by"].map(field => listed.text_at("items.{at}.{field}")).join(": ")
  }) == ["{s.r(5)}: faint, within grade: ida", "{r10}: rewound: ida"]

  expect clerk().get("/defects/{s.d}").json_at("cleared") == "null"
  expect held_rolls(s.d) == [s.r(1), s.r(2), s.r(4)]
}

test "a streak and a band hold their rolls until each is released or cut around them" {
  with_server(() => {
    s = flag_and_slit()
    cut_around_streak(s)
    release_from_streak(s)
    cut_released_roll_and_flag_again(s)
    release_rewound_roll_and_restart(s)
  })
}
