import server/scenarios { move_clock }
import ./mill {
  bad_field, clear, clerk, cut, flag, flag_patch, four_rolls, held_rolls, inspector, refusal,
  release, roll, roll_ids, section, ship, with_server,
}

with scenarios

fn flag_all(reel: Str) -> Text { flag_patch(reel, 0, 0, 100, 1000).text_at("id") }

test "a release frees one roll from one defect" {
  with_server(() => {
    rolls = four_rolls("R-1")
    (defect, other) = (flag_all("R-1"), flag_all("R-1"))
    released = release(defect, rolls[0], "faint")
    expect released.status() == 201 and released.text_at("released.by") == "ida"
    expect released.text_at("defect") == defect and released.text_at("roll") == rolls[0]
    expect released.text_at("reason") == "faint"

    expect held_rolls(defect) == rolls[1..] and held_rolls(other) == rolls
    expect refusal(ship(rolls[0])) == "409 held"
    _ = release(other, rolls[0])
    expect ship(rolls[0]).status() == 200
  })
}

test "a release reaches every later generation and no earlier one, even of the same paper" {
  released_at = each(0..4)
  with_server(() => {
    var line: List<Text> = [four_rolls("R-1")[0]]
    defect = flag("R-1", 10, 0).text_at("id")
    for generation in 0..4 {
      if generation == released_at { expect release(defect, line[generation]).status() == 201 }
      line.append(roll_ids(cut("/rolls/{line[generation]}", [section(400, [roll(40)])])))
    }

    expect held_rolls(defect) == line[..released_at]
    expect refusal(release(defect, line[4])) == "409 not_held"
    expect ship(line[4]).status() == 200
  })
}

test "a release is refused for the first reason that applies" {
  with_server(() => {
    (rolls, others) = (four_rolls("R-1"), four_rolls("R-2"))
    (open, cleared) = (flag("R-1", 10, 0).text_at("id"), flag_all("R-1"))
    _ = clear(cleared)
    _ = cut("/rolls/{rolls[1]}", [section(400, [roll(50)])])

    expect clerk().post("/defects/unknown/releases", "\{}").status() == 403
    expect bad_field(inspector().post("/defects/unknown/releases", `{"reason":"x"}`)) == "roll"
    for reason in ["", "x".repeat(201)] {
      expect bad_field(release("unknown", rolls[0], reason)) == "reason"
    }

    expect release("unknown", rolls[1]).status() == 404
    for unknown in ["", "unknown", "x".repeat(60_000)] {
      expect release(cleared, unknown).status() == 404
    }

    expect refusal(release(cleared, rolls[1])) == "409 already_cleared"
    expect refusal(release(open, rolls[1])) == "409 already_cut"
    for free in [rolls[2], others[0]] { expect refusal(release(open, free)) == "409 not_held" }

    expect release(open, rolls[0], "🧻".repeat(200)).status() == 201
    expect refusal(release(open, rolls[0])) == "409 not_held"
    expect clear(open).status() == 200  // It held nothing, but it was still open.
  })
}

test "a defect lists its releases oldest first, even if the clock is set back or it's cleared" {
  with_server(() => {
    rolls = four_rolls("R-1")
    (defect, other) = (flag_all("R-1"), flag_all("R-1"))
    _ = release(other, rolls[1])
    var saved = List<Text>()
    for index in [3, 0, 2] {
      saved.push(release(defect, rolls[index], "reason {index}").body)
      move_clock(-1h)
    }

    _ = clear(defect)
    path = "/defects/{defect}/releases?limit=2"
    first = clerk().get(path)
    expect first.json_at("items") == "[{saved[0]},{saved[1]}]"
    rest = clerk().get("{path}&from={first.text_at("next")}")
    expect rest.json_at("items") == "[{saved[2]}]" and rest.json_at("next") == "null"
    expect clerk().get("/defects/unknown/releases").status() == 404
  })
}
