import server/scenarios { set_disk_fault }
import ./mill {
  add_reel, bad_field, clear, clerk, flag, flag_patch, four_rolls, inspector, listed_ids, overlaps,
  planner, refusal, signed_in, with_server,
}

with scenarios

test "a defect is flagged by its position on a reel" {
  with_server(() => {
    for id in ["R-1", "R-2"] { _ = add_reel(id) }
    body = `{"across_mm":30,"along_mm":700,"description":"hole"}`
    defect = inspector().post("/reels/R-1/defects", body)
    expect defect.status() == 201 and defect.text_at("description") == "hole"
    expect defect.int_at("across_mm") == 30 and defect.int_at("along_mm") == 700
    expect defect.int_at("width_mm") == 1 and defect.int_at("length_mm") == 1
    expect defect.text_at("flagged.by") == "ida" and defect.json_at("cleared") == "null"

    expect clerk().get("/defects/{defect.text_at("id")}").body == defect.body
    expect clerk().get("/reels/R-1/defects").json_at("items") == "[{defect.body}]"
    expect clerk().get("/reels/R-2/defects").int_at("items.size") == 0
    expect clerk().get("/reels/R-3/defects").status() == 404
  })
}

test "a defect has to be on the reel" {
  with_server(() => {
    _ = add_reel("R-1")
    expect flag("R-1", 0, 0).status() == 201 and flag("R-1", 99, 999).status() == 201
    expect refusal(flag("R-1", 100, 0)) == "422 off_reel"
    expect refusal(flag("R-1", 0, 1000)) == "422 off_reel"
    expect flag("R-1", -1, 0).status() == 400 and flag("R-1", 0, -1).status() == 400
    expect flag("R-2", 0, 0).status() == 404
  })
}

test "a defect has a size, and all of it has to be on the reel" {
  with_server(() => {
    _ = add_reel("R-1")
    patch = flag_patch("R-1", 30, 700, 70, 300)
    expect patch.int_at("width_mm") == 70 and patch.int_at("length_mm") == 300
    expect refusal(flag_patch("R-1", 30, 700, 71, 300)) == "422 off_reel"
    expect refusal(flag_patch("R-1", 30, 700, 70, 301)) == "422 off_reel"
    expect clerk().get("/reels/R-1/defects").json_at("items") == "[{patch.body}]"
  })
}

test "a defect's width and length are each 1 to 1,000,000,000" {
  most = 1_000_000_000
  with_server(() => {
    _ = add_reel("R-1", most, most)
    expect flag_patch("R-1", 0, 0, most, most).status() == 201
    expect refusal(flag_patch("R-1", most, most, most, most)) == "422 off_reel"
    for bad in [-1, 0, most + 1] {
      expect bad_field(flag_patch("R-1", 0, 0, bad, 1)) == "width_mm"
      expect bad_field(flag_patch("R-1", 0, 0, 1, bad)) == "length_mm"
    }
  })
}

test "any inspector can clear a defect, once, and nobody else can" {
  with_server(() => {
    _ = add_reel("R-1")
    id = flag("R-1", 0, 0).text_at("id")
    for colleague in [planner(), clerk()] {
      expect refusal(colleague.post("/defects/{id}/clear", "")) == "403 wrong_role"
    }

    cleared = signed_in("ian").post("/defects/{id}/clear", "")
    expect cleared.status() == 200
    expect cleared.text_at("flagged.by") == "ida" and cleared.text_at("cleared.by") == "ian"
    expect refusal(clear(id)) == "409 already_cleared"
    expect clerk().get("/reels/R-1/defects").json_at("items") == "[{cleared.body}]"
    expect clear("unknown").status() == 404
  })
}

test "a roll lists the defects that hold it, each with the part that's inside it" {
  with_server(() => {
    rolls = four_rolls("R-1")
    streak = flag_patch("R-1", 45, 300, 10, 700)
    (cleared, hole) = (flag("R-1", 10, 0).text_at("id"), flag("R-1", 20, 399).text_at("id"))
    _ = clear(cleared)
    expect overlaps(rolls[0]) == ["{streak.text_at("id")} 45-50 300-400", "{hole} 20-21 399-400"]

    overlap = `"overlap":{"across_mm":{"from":50,"to":55},"along_mm":{"from":400,"to":1000}}`
    expect clerk().get("/rolls/{rolls[3]}/defects").json_at("items")
      == "[{streak.body.trim_suffix("}")},{overlap}}]"
    expect overlaps(four_rolls("R-2")[0]).is_empty()
    expect clerk().get("/rolls/unknown/defects").status() == 404
  })
}

test "pages of a roll's defects miss none when one is cleared between them" {
  with_server(() => {
    path = "/rolls/{four_rolls("R-1")[0]}/defects?limit=2"
    defects = List.filled_by(4, _ => flag("R-1", 10, 0).text_at("id"))
    first = clerk().get(path)
    _ = clear(defects[1])
    expect listed_ids(clerk().get("{path}&from={first.text_at("next")}")) == defects[2..]
  })
}

test "a flag that even shortened can't be saved gets 507, and is kept whole once there's room" {
  with_server(() => {
    _ = add_reel("R-1")
    description = "ж".repeat(1000)
    body =
      json.object().put("across_mm", 0).put("along_mm", 0).put("description", description).finish()
    retrying = inspector().with_header("idempotency-key", "key")

    set_disk_fault(:full)
    expect retrying.post("/reels/R-1/defects", body).status() == 507
    set_disk_fault(:ok)
    expect retrying.post("/reels/R-1/defects", body).text_at("description") == description
    expect clerk().get("/reels/R-1/defects").int_at("items.size") == 1
  })
}
