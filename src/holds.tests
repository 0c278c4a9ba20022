import json
import server/scenarios
import ./mill {
  add_reel, clear, clerk, cut, flag, flag_patch, four_rolls, listed_ids, roll, roll_ids, section,
  ship, trim, with_server,
}

with scenarios

fn held(ids: [Text]) -> List<Text> {
  ids.filter(id => clerk().get("/rolls/{id}").json_at("is_held") == "true")
}

test "a defect holds the roll that contains it, and not its neighbors or another reel's" {
  with_server(() => {
    (rolls, others) = (four_rolls("R-1"), four_rolls("R-10"))
    defect = flag("R-1", 20, 700).text_at("id")
    expect held(rolls + others) == [rolls[2]]
    expect clerk().get("/rolls/{rolls[2]}").json_at("held_by") == "[\"{defect}\"]"
  })
}

test "a defect right on a cut holds only the roll that starts there" {
  (across, along, expected) =
    each((49, 399, 0), (50, 399, 1), (49, 400, 2), (50, 400, 3), (10, 0, 0))
  with_server(() => {
    rolls = four_rolls("R-1")
    _ = flag("R-1", across, along)
    expect held(rolls) == [rolls[expected]]
  })
}

test "a patch holds each roll that it shares a position with, and none that it only borders" {
  patches: List<(Int, Int, Int, Int, List<Int>)> = [
    (0, 0, 10, 1000, []),
    (0, 0, 11, 400, [0]),
    (10, 0, 40, 401, [0, 2]),
    (10, 400, 41, 600, [2, 3]),
    (50, 399, 1, 2, [1, 3]),
    (49, 399, 2, 2, [0, 1, 2, 3]),
    (0, 0, 100, 1000, [0, 1, 2, 3]),
  ]

  (across, along, width, length, expected) = each(patches)
  with_server(() => {
    rolls = four_rolls("R-1")
    expect flag_patch("R-1", across, along, width, length).status() == 201
    expect held(rolls) == expected.map(index => rolls[index])
  })
}

test "a defect in the trim holds nothing" {
  with_server(() => {
    rolls = four_rolls("R-1")
    expect flag("R-1", 9, 0).status() == 201
    expect held(rolls).is_empty()
  })
}

test "a hold reaches every generation, whenever the defect was flagged" {
  cuts_before_flag = each(0..=3)
  with_server(() => {
    _ = add_reel("R-1")
    var source = "/reels/R-1", rolls = List<Text>(), width = 100
    for generation in 0..=3 {
      if generation == cuts_before_flag { _ = flag("R-1", 95, 500) }
      if generation == 3 { break }

      width -= 20
      rolls.append(roll_ids(cut(source, [section(1000, [roll(20), roll(width)])])))
      source = "/rolls/{rolls[rolls.size - 1]}"
    }

    expect held(rolls) == [rolls[1], rolls[3], rolls[5]]
  })
}

test "cutting a defect out of a held roll leaves free rolls" {
  with_server(() => {
    rolls = four_rolls("R-1")
    _ = flag("R-1", 20, 100)
    layout = [section(100, [roll(40)]), section(1, [trim(40)]), section(299, [roll(40)])]
    saved = roll_ids(cut("/rolls/{rolls[0]}", layout))
    expect saved.size == 2 and held(saved).is_empty()
  })
}

test "a roll is held until all of its defects are cleared, even two in one place" {
  with_server(() => {
    rolls = four_rolls("R-1")
    (first, second) = (flag("R-1", 20, 100).text_at("id"), flag("R-1", 20, 100).text_at("id"))
    _ = clear(first)
    expect clerk().get("/rolls/{rolls[0]}").json_at("held_by") == "[\"{second}\"]"
    _ = clear(second)
    expect held(rolls).is_empty()
  })
}

test "a roll names its 20 oldest defects, but all of them count" {
  count = each(20, 21, 22)
  with_server(() => {
    id = four_rolls("R-1")[0]
    _ = flag("R-1", 50, 0)  // This one is the oldest, but it's in the next roll.
    defects = List.filled_by(count, _ => flag("R-1", 20, 100).text_at("id"))
    expect listed_ids(clerk().get("/rolls?held_by={defects[count - 1]}")) == [id]

    for cleared, defect in defects {
      shown = clerk().get("/rolls/{id}")
      expect shown.json_at("held_by") == json.encode(defects[cleared..].first_items(20))
      expect shown.int_at("hold_count") == count - cleared
      expect ship(id).status() == 409
      _ = clear(defect)
    }

    expect ship(id).int_at("hold_count") == 0
  })
}
