// Follows a streak and a band through one reel, from flagging to shipping.
import json
import server/scenarios { kill, start }
import ./mill {
  add_reel, bad_field, clear, clerk, cut, cut_from, flag_patch, held_rolls, inspector, overlaps,
  planner, refusal, release, release_json, roll, roll_ids, section, ship, trim, with_server,
}

with scenarios

// The rolls of one section, from the reel's front edge to its back.
data Lanes { front: Text, center: Text, back: Text }

fn lanes(ids: [Text]) -> Lanes { Lanes { front: ids[0], center: ids[1], back: ids[2] } }

// A reel that's slit three by three. The streak runs along the cut between the front and the
// center, through the first two sections, and the band crosses all of the second.
data Reel { streak: Text, band: Text, first: Lanes, second: Lanes, third: Lanes }

fn expect_held_by(id: Str, defects: List<Text>) {
  shown = clerk().get("/rolls/{id}")
  expect shown.json_at("held_by") == json.encode(defects)
    and shown.int_at("hold_count") == defects.size
}

fn flag_streak() -> Text { flag_patch("S", 990, 5000, 20, 15_000).text_at("id") }

fn flag_and_slit() -> Reel {
  _ = add_reel("S", 3000, 30_000)
  streak = flag_streak()
  rolls = roll_ids(cut("/reels/S", List.filled(3, section(10_000, List.filled(3, roll(1000))))))
  (first, second, third) = (lanes(rolls[..3]), lanes(rolls[3..6]), lanes(rolls[6..]))
  expect held_rolls(streak) == [first.front, first.center, second.front, second.center]
  expect ship(third.front).status() == 200

  expect refusal(flag_patch("S", 0, 15_000, 3001, 100)) == "422 off_reel"
  expect bad_field(flag_patch("S", 0, 15_000, 0, 100)) == "width_mm"
  band = flag_patch("S", 0, 15_000, 3000, 100)
  expect band.status() == 201

  reel = Reel { streak, band: band.text_at("id"), first, second, third }
  expect held_rolls(reel.band) == [reel.second.front, reel.second.center, reel.second.back]
  expect_held_by(reel.second.center, [reel.streak, reel.band])
  expect_held_by(reel.third.back, [])
  reel
}

fn cut_around_streak(reel: Reel) {
  expect overlaps(reel.second.center)
    == ["{reel.streak} 1000-1010 10000-20000", "{reel.band} 1000-2000 15000-15100"]
  expect overlaps(reel.third.back).is_empty()

  layout = [section(5000, [roll(990), trim(10)]), section(5000, [roll(1000)])]
  saved = roll_ids(cut_from("/rolls/{reel.first.front}", "end", "front", layout))
  expect saved.size == 2
  for id in saved { expect_held_by(id, []) }
  expect_held_by(reel.first.front, [reel.streak])
}

fn release_from_streak(reel: Reel) {
  path = "/defects/{reel.streak}/releases"
  expect planner().post(path, release_json(reel.second.center)).status() == 403
  expect bad_field(inspector().post(path, json.object().put("roll", reel.second.center).finish()))
    == "reason"
  expect release(reel.streak, reel.second.center, "faint, within grade").status() == 201

  expect_held_by(reel.second.center, [reel.band])
  expect refusal(ship(reel.second.center)) == "409 held"
  for id in [reel.second.center, reel.third.back] {
    expect refusal(release(reel.streak, id)) == "409 not_held"
  }

  expect refusal(release(reel.streak, reel.first.front)) == "409 already_cut"
  expect refusal(ship(reel.first.center)) == "409 held"
}

fn cut_released_roll_and_flag_again(reel: Reel) {
  layout = [5000, 100, 4900].map(length => section(length, [roll(1000)]))
  pieces = roll_ids(cut("/rolls/{reel.second.center}", layout))
  expect_held_by(pieces[0], [])
  expect_held_by(pieces[1], [reel.band])
  expect_held_by(pieces[2], [])
  expect ship(pieces[0]).status() == 200

  new_streak = flag_streak()
  expect_held_by(pieces[0], [new_streak])
  expect_held_by(pieces[1], [reel.band, new_streak])
  expect_held_by(pieces[2], [new_streak])
  released = release(new_streak, pieces[0])
  expect released.status() == 201
  expect clerk().get("/rolls/{pieces[0]}").text_at("status") == "shipped"
  expect_held_by(pieces[0], [])

  _ = clear(new_streak)
  expect refusal(release(new_streak, pieces[2])) == "409 already_cleared"
  expect clerk().get("/defects/{new_streak}/releases").json_at("items") == "[{released.body}]"
}

fn release_rewound_roll_and_restart(reel: Reel) {
  rewound = roll_ids(cut("/rolls/{reel.second.front}", [section(10_000, [roll(1000)])]))[0]
  for defect in [reel.streak, reel.band] {
    expect release(defect, rewound, "rewound").status() == 201
  }

  expect ship(rewound).status() == 200
  expect_held_by(reel.second.front, [reel.streak, reel.band])

  kill()
  start([])
  listed = clerk().get("/defects/{reel.streak}/releases")
  expect List.filled_by(listed.int_at("items.size"), at => {
    ["roll", "reason", "released.by"].map(field => listed.text_at("items.{at}.{field}")).join(": ")
  }) == ["{reel.second.center}: faint, within grade: ida", "{rewound}: rewound: ida"]

  expect clerk().get("/defects/{reel.streak}").json_at("cleared") == "null"
  expect held_rolls(reel.streak) == [reel.first.front, reel.first.center, reel.second.front]
}

test "a streak and a band hold their rolls until each is released or cut around them" {
  with_server(() => {
    reel = flag_and_slit()
    cut_around_streak(reel)
    release_from_streak(reel)
    cut_released_roll_and_flag_again(reel)
    release_rewound_roll_and_restart(reel)
  })
}
