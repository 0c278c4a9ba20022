// Correcting a reel's size before it's cut.
import server/scenarios { kill, start, wait }
import ./mill {
  add_reel, bad_field, clear, clerk, correct, cut, flag, flag_patch, inspector, planner, refusal,
  roll, roll_ids, section, ship, signed_in, size_json, sizes, with_server,
}

with scenarios

test "a reel is corrected twice, and is then flagged and cut at its true size" {
  with_server(() => {
    (path, registered) = ("/reels/C/corrections", add_reel("C", 2500, 8_000_000))
    expect registered.json_at("corrections") == "[]"
    expect refusal(inspector().post(path, size_json(2480, 7_950_000))) == "403 wrong_role"
    expect bad_field(planner().post(path, `{"width_mm":2480}`)) == "length_mm"
    expect bad_field(correct("C", 0, 7_950_000)) == "width_mm"

    wait(1h)
    first = correct("C", 2480, 7_950_000)
    expect first.status() == 201 and sizes(first) == ["2500x8000000 pat", "2480x7950000"]
    expect first.text_at("id") == "C"
    expect first.json_at("registered") == registered.json_at("registered")
    expect first.text_at("corrections.0.corrected.at").starts_with("2027-03-01T10:00:")
    expect refusal(correct("C", 2480, 7_950_000)) == "409 unchanged"
    expect correct("UNKNOWN", 2480, 7_950_000).status() == 404
    expect refusal(flag("C", 100, 7_950_000)) == "422 off_reel"
    expect clerk().get("/reels/C").body == first.body

    retrying = signed_in("pia").with_header("idempotency-key", "key")
    second = retrying.post(path, size_json(2480, 8_100_000))
    repeat = retrying.post(path, size_json(2480, 8_100_000))
    expect second.status() == 201 and repeat.status() == 201 and repeat.body == second.body
    history: List<Text> = ["2500x8000000 pat", "2480x7950000 pia", "2480x8100000"]
    expect sizes(clerk().get("/reels/C")) == history
    expect flag("C", 100, 7_950_000).status() == 201

    (halves, too_wide) = ([roll(1240), roll(1240)], [roll(1250), roll(1250)])
    expect refusal(cut("/reels/C", [section(8_000_000, halves)])) == "422 lengths_mismatch"
    expect refusal(cut("/reels/C", [section(8_100_000, too_wide)])) == "422 widths_mismatch"
    slit = cut("/reels/C", [section(8_100_000, halves)])
    expect slit.status() == 201
    expect refusal(ship(roll_ids(slit)[0])) == "409 held"
    expect ship(roll_ids(slit)[1]).status() == 200

    for width in [2500, 2480] {
      expect refusal(correct("C", width, 8_100_000)) == "409 already_cut"
    }

    kill()
    start([])
    shown = clerk().get("/reels/C")
    expect sizes(shown) == history and shown.json_at("corrections") == second.json_at("corrections")
    expect clerk().get("/reels").json_at("items") == "[{shown.body}]"
  })
}

test "a reel takes 10 corrections, and can then still be cut" {
  with_server(() => {
    for id in ["R-1", "R-10"] { _ = add_reel(id, 1000, 1000) }
    for length in 1001..=1010 { expect correct("R-1", 1000, length).status() == 201 }
    expect refusal(correct("R-1", 1000, 1010)) == "409 unchanged"
    expect refusal(correct("R-1", 1000, 1011)) == "409 too_many_corrections"
    expect sizes(clerk().get("/reels/R-1"))
      == List.filled_by(10, index => "1000x{1000 + index} pat") + ["1000x1010"]

    // The limit comes before a defect that's in the way, and after the reel's cut.
    _ = flag("R-1", 999, 0)
    expect refusal(correct("R-1", 999, 1010)) == "409 too_many_corrections"
    expect cut("/reels/R-1", [section(1010, [roll(1000)])]).status() == 201
    expect refusal(correct("R-1", 1000, 1011)) == "409 already_cut"

    // Each reel has its own count, even if its id begins with another's.
    expect sizes(correct("R-10", 999, 1000)) == ["1000x1000 pat", "999x1000"]
    expect clerk().get("/reels/R-1").int_at("corrections.size") == 10
  })
}

test "a correction needs a valid size, even for an unknown reel" {
  with_server(() => {
    _ = add_reel("R-1")
    for id in ["R-1", "UNKNOWN"] {
      expect bad_field(planner().post("/reels/{id}/corrections", `{"length_mm":1}`)) == "width_mm"
      for size in [-1, 0, 1_000_000_001] {
        expect bad_field(correct(id, size, 1)) == "width_mm"
        expect bad_field(correct(id, 1, size)) == "length_mm"
      }
    }

    _ = correct("R-1", 1, 1_000_000_000)
    expect sizes(correct("R-1", 1_000_000_000, 1))
      == ["100x1000 pat", "1x1000000000 pat", "1000000000x1"]
  })
}

test "a reel shrinks as far as its open defects, and past them once they're cleared" {
  with_server(() => {
    for id in ["R-1", "R-2"] { _ = add_reel(id) }
    defects = [flag_patch("R-1", 70, 0, 10, 1), flag_patch("R-1", 0, 500, 1, 300)]
    _ = flag("R-2", 99, 999)

    for (width, length) in [(79, 1000), (100, 799), (70, 2000), (200, 500)] {
      refused = correct("R-1", width, length)
      expect refusal(refused) == "409 defect_off_reel"
      expect refused.contains("at least 80 mm wide and 800 mm long")
    }

    expect sizes(correct("R-1", 80, 800)) == ["100x1000 pat", "80x800"]

    for defect in defects { _ = clear(defect.text_at("id")) }
    expect correct("R-1", 1, 1).status() == 201
  })
}

test "a streak to the planned end is cleared and flagged shorter, and its reel is then corrected" {
  with_server(() => {
    _ = add_reel("C", 2500, 8_000_000)
    first = flag_patch("C", 995, 5_000_000, 20, 3_000_000).text_at("id")
    expect refusal(correct("C", 2500, 7_950_000)) == "409 defect_off_reel"

    cleared = clear(first)
    second = flag_patch("C", 995, 5_000_000, 20, 2_950_000)
    refused = correct("C", 2500, 7_949_999)
    expect refusal(refused) == "409 defect_off_reel"
    expect refused.contains("at least 1015 mm wide and 7950000 mm long")
    expect correct("C", 2500, 7_950_000).status() == 201

    slit = cut("/reels/C", [section(7_950_000, [roll(995), roll(20), roll(1485)])])
    expect List.filled_by(3, index => slit.json_at("rolls.{index}.held_by"))
      == ["[]", "[{second.json_at("id")}]", "[]"]

    kill()
    start([])
    listed = clerk().get("/reels/C/defects")
    expect listed.json_at("items") == "[{cleared.body},{second.body}]"
    expect listed.int_at("items.0.length_mm") == 3_000_000
  })
}

test "a streak to the reel's end doesn't grow with the reel" {
  with_server(() => {
    _ = add_reel("C")
    streak = inspector().post("/reels/C/defects", `{"across_mm":50,"along_mm":0,"length_mm":1000}`)
    expect streak.int_at("width_mm") == 1 and streak.int_at("length_mm") == 1000
    expect correct("C", 100, 1100).status() == 201

    refused = flag("C", 0, 1100)
    expect refusal(refused) == "422 off_reel"
    expect refused.text_at("message")
      == "Positions on this reel go up to 99 mm across and 1099 mm along."

    rolls = roll_ids(cut("/reels/C", [section(1000, [roll(100)]), section(100, [roll(100)])]))
    expect refusal(ship(rolls[0])) == "409 held"
    expect ship(rolls[1]).status() == 200
    expect clerk().get("/defects/{streak.text_at("id")}").body == streak.body
  })
}
