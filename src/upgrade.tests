// Opens a register that was saved before defects had a size. Its reel, OLD, was slit into two
// rolls, and the first was cut at 400 along. It has two open defects, and a cleared one in the last
// roll.
import json
import server/scenarios
import ./mill { clerk, flag, roll_ids, ship, with_data }

with scenarios

const old_files = embed "../test/old_register/"

test "a defect that was saved as a point is 1 by 1, and holds the rolls that it held" {
  with_data(old_files, () => {
    listed = clerk().get("/reels/OLD/defects")
    defects = roll_ids(listed, "items")
    expect defects.size == 3
    for index in 0..3 {
      expect listed.int_at("items.{index}.width_mm") == 1
      expect listed.int_at("items.{index}.length_mm") == 1
      expect clerk().get("/defects/{defects[index]}/releases").json_at("items") == "[]"
    }

    rolls = roll_ids(clerk().get("/rolls"), "items")
    held_by: List<List<Text>> = [[defects[0]], [defects[1]], [defects[0]], []]
    expect rolls.map(id => clerk().get("/rolls/{id}").json_at("held_by"))
      == held_by.map(ids => json.encode(ids))
    expect ship(rolls[2]).status() == 409 and ship(rolls[3]).status() == 200

    new = flag("OLD", 50, 0)
    expect new.int_at("width_mm") == 1 and new.int_at("length_mm") == 1
  })
}
