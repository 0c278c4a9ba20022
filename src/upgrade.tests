// Opens registers that older builds saved.
import json
import server/scenarios { kill, start }
import ./mill { clerk, correct, flag, listed_ids, refusal, ship, sizes, with_data }

with scenarios

// This is from before defects had a size. Its reel, OLD, was slit into two rolls, and the first was
// cut at 400 along. It has two open defects, and a cleared one in the last roll.
const sizeless_files = embed "../test/register_before_defect_sizes/"

test "a defect that was saved as a point is 1 by 1, and holds the rolls that it held" {
  with_data(sizeless_files, () => {
    listed = clerk().get("/reels/OLD/defects")
    defects = listed_ids(listed)
    expect defects.size == 3
    for index in 0..3 {
      expect listed.int_at("items.{index}.width_mm") == 1
      expect listed.int_at("items.{index}.length_mm") == 1
      expect clerk().get("/defects/{defects[index]}/releases").json_at("items") == "[]"
    }

    rolls = listed_ids(clerk().get("/rolls"))
    held_by: List<List<Text>> = [[defects[0]], [defects[1]], [defects[0]], []]
    expect rolls.map(id => clerk().get("/rolls/{id}").json_at("held_by"))
      == held_by.map(ids => json.encode(ids))
    expect ship(rolls[2]).status() == 409 and ship(rolls[3]).status() == 200

    new = flag("OLD", 50, 0)
    expect new.int_at("width_mm") == 1 and new.int_at("length_mm") == 1
  })
}

// Of its three reels, SLIT has been cut, and FLAGGED has a defect from 200 to 250 across.
const uncorrected_files = embed "../test/register_before_corrections/"

test "a reel from before corrections has its size and none of them, and can be corrected" {
  with_data(uncorrected_files, () => {
    for (id, size) in [("WHOLE", "1000x1000"), ("SLIT", "100x2000"), ("FLAGGED", "300x400")] {
      expect sizes(clerk().get("/reels/{id}")) == [Text(size)]
    }

    expect refusal(correct("SLIT", 101, 2000)) == "409 already_cut"
    expect refusal(correct("FLAGGED", 249, 400)) == "409 defect_off_reel"
    expect correct("WHOLE", 1200, 1000).status() == 201
    kill()
    start([])
    expect sizes(clerk().get("/reels/WHOLE")) == ["1000x1000 pat", "1200x1000"]
  })
}

// This is from when a cleared defect stopped a correction. Its reel, D, is 1,000 by 8,000.
const cleared_files = embed "../test/register_with_cleared_defect/"

test "a reel shrinks past a defect that an older build cleared, which reads as it did" {
  as_it_was = [
    `{"id":"0664684c92f6203e065d40fa87848d9c","reel":"D","across_mm":990,"along_mm":7990,`,
    `"width_mm":1,"length_mm":1,"description":"",`,
    `"flagged":{"by":"ida","at":"2027-01-06T15:23:04.340Z"},`,
    `"cleared":{"by":"ida","at":"2027-01-06T15:23:04.341Z"}}`,
  ].join("")

  with_data(cleared_files, () => {
    expect correct("D", 900, 7950).status() == 201
    expect clerk().get("/reels/D/defects").json_at("items") == "[{as_it_was}]"
    expect refusal(flag("D", 990, 7990)) == "422 off_reel"
  })
}
