import server/scenarios { kill, start }
import ./mill {
  add_reel, bad_field, bounds_at, clerk, cut, cut_from, flag, held_rolls, layout_json, listed_ids,
  planner, refusal, roll, roll_ids, section, ship, trim, with_server,
}
import ./slitting { Strip }

with scenarios

test "a reel is cut into rolls and trim" {
  with_server(() => {
    _ = add_reel("R-1")
    expect refusal(clerk().get("/reels/R-1/cut")) == "404 not_cut"

    made = planner().post(
      "/reels/R-1/cut",
      """
        \{"sections": [
          \{"length_mm": 400, "strips": [
            \{"kind": "trim", "width_mm": 5},
            \{"kind": "roll", "width_mm": 35, "customer": "Acme"},
            \{"kind": "roll", "width_mm": 60}]},
          \{"length_mm": 600, "strips": [\{"kind": "roll", "width_mm": 100}]}]}
        """,
    )

    expect made.status() == 201 and made.int_at("rolls.size") == 3
    expect made.json_at("trim")
      == `[{"across_mm":{"from":0,"to":5},"along_mm":{"from":0,"to":400}}]`
    expect made.text_at("rolls.0.customer") == "Acme"
    expect made.int_at("rolls.0.width_mm") == 35 and made.int_at("rolls.0.length_mm") == 400
    expect made.json_at("rolls.1.across_mm") == `{"from":40,"to":100}`
    expect made.json_at("rolls.2.along_mm") == `{"from":400,"to":1000}`

    expect clerk().get("/reels/R-1/cut").body == made.body
    expect clerk().get("/rolls/{roll_ids(made)[1]}").body == made.json_at("rolls.1")
    expect clerk().get("/reels/R-1").json_at("is_cut") == "true"
  })
}

test "a layout that doesn't add up is refused, and saves nothing" {
  with_server(() => {
    _ = add_reel("R-1")
    narrow = cut("/reels/R-1", [section(400, [roll(100)]), section(600, [roll(90), trim(9)])])
    expect refusal(narrow) == "422 widths_mismatch"
    expect narrow.text_at("message")
      == "The strips of sections[1] add up to 99 mm, but the width is 100 mm."

    expect refusal(cut("/reels/R-1", [section(1001, [roll(100)])])) == "422 lengths_mismatch"
    expect refusal(cut("/reels/R-1", [])) == "422 lengths_mismatch"
    expect roll_ids(cut("/reels/R-1", [section(1000, [roll(100)])])).size == 1
  })
}

test "a strip needs a kind and a whole, positive width, and trim has no customer" {
  with_server(() => {
    _ = add_reel("R-1")
    for strips in [
      `{"width_mm":100}`,
      `{"kind":"roll","width_mm":100},{"kind":"trim","width_mm":0}`,
      `{"kind":"roll","width_mm":101},{"kind":"trim","width_mm":-1}`,
      `{"kind":"roll","width_mm":99.5},{"kind":"trim","width_mm":0.5}`,
      `{"kind":"trim","width_mm":100,"customer":"Acme"}`,
    ] {
      body = "\{\"sections\":[\{\"length_mm\":1000,\"strips\":[{strips}]}]}"
      expect planner().post("/reels/R-1/cut", body).status() == 400
    }
  })
}

test "a reel is cut only once, even if it all went to trim" {
  with_server(() => {
    expect cut("/reels/R-1", [section(1000, [trim(100)])]).status() == 404
    _ = add_reel("R-1")
    expect cut("/reels/R-1", [section(1000, [trim(100)])]).status() == 201
    expect refusal(cut("/reels/R-1", [section(1000, [roll(100)])])) == "409 already_cut"
  })
}

test "a cut makes at most 2,000 pieces" {
  with_server(() => {
    _ = add_reel("R-1", width: 2001)
    expect cut("/reels/R-1", [section(1000, List.filled(2001, trim(1)))]).status() == 400
    expect cut("/reels/R-1", [section(1000, List.filled(1999, trim(1)) + [roll(2)])]).status()
      == 201
  })
}

test "the largest layout is accepted from a client that escapes its text" {
  with_server(() => {
    _ = add_reel("R-1", width: 2000)
    strip = Strip { ..roll(1), customer: "𠮷".repeat(100) }
    body = layout_json([section(1000, List.filled(2000, strip))]).replace("𠮷", `\ud842\udfb7`)
    expect planner().post("/reels/R-1/cut", body).status() == 201
  })
}

test "a roll is cut again, and its pieces are placed on the parent reel" {
  with_server(() => {
    _ = add_reel("R-1")
    first = cut("/reels/R-1", [section(400, [trim(100)]), section(600, [trim(10), roll(90)])])
    parent = roll_ids(first)[0]
    path = "/rolls/{parent}"
    expect refusal(clerk().get("{path}/cut")) == "404 not_cut"

    // The layout has to fit the roll, and not the reel.
    expect refusal(cut(path, [section(600, [roll(100)])])) == "422 widths_mismatch"
    expect refusal(cut(path, [section(1000, [roll(90)])])) == "422 lengths_mismatch"

    layout = [section(100, [trim(90)]), section(500, [trim(5), roll(85)])]
    second = cut(path, layout)
    expect second.status() == 201 and second.int_at("rolls.size") == 1
    expect second.text_at("rolls.0.parent_roll") == parent
      and second.text_at("rolls.0.reel") == "R-1"
    expect second.json_at("rolls.0.across_mm") == `{"from":15,"to":100}`
    expect second.json_at("rolls.0.along_mm") == `{"from":500,"to":1000}`

    expect clerk().get("{path}/cut").body == second.body
    expect clerk().get(path).text_at("status") == "cut"
    expect roll_ids(clerk().get("/reels/R-1/cut")) == [parent]
    expect refusal(cut(path, layout)) == "409 already_cut"
  })
}

// Where each of a cut's rolls lies, or each piece of its trim.
fn bounds(reply: scenarios.Reply, list: Str = "rolls") -> List<Text> {
  List.filled_by(reply.int_at("{list}.size"), index => bounds_at(reply, "{list}.{index}"))
}

test "a cut in the rewinder's order holds the roll that has the hole" {
  with_server(() => {
    _ = add_reel("A", 2500, 12_000)
    slit = [section(2000, [trim(2500)]), section(10_000, [trim(100), roll(1200), roll(1200)])]
    first = cut_from("/reels/A", none, none, slit)
    expect bounds(first) == ["100-1300 2000-12000", "1300-2500 2000-12000"]
    (p, q) = (roll_ids(first)[0], roll_ids(first)[1])
    expect held_rolls(flag("A", 200, 11_000).text_at("id")) == [p]

    rewound = [section(2000, [roll(1200)]), section(8000, [roll(1200)])]
    expect cut_from("/rolls/{p}", none, none, rewound).status() == 400
    expect bad_field(cut_from("/rolls/{p}", "end", none, rewound)) == "strips_from"
    expect bad_field(cut_from("/rolls/{p}", "outer", "front", rewound)) == "sections_from"
    expect clerk().get("/rolls/{p}").text_at("status") == "in_stock"

    second = cut_from("/rolls/{p}", "end", "front", rewound)
    expect second.status() == 201
    expect bounds(second) == ["100-1300 10000-12000", "100-1300 2000-10000"]
    expect refusal(ship(roll_ids(second)[0])) == "409 held"
    expect ship(roll_ids(second)[1]).status() == 200

    turned = [section(10_000, [trim(50), roll(400), roll(750)])]
    third = cut_from("/rolls/{q}", "start", "back", turned)
    expect bounds(third, "trim") == ["2450-2500 2000-12000"]
    expect bounds(third) == ["2050-2450 2000-12000", "1300-2050 2000-12000"]
    expect held_rolls(flag("A", 2050, 5000).text_at("id")) == [q, roll_ids(third)[0]]
  })
}

test "a cut that's listed from the end and the back keeps its order, even after a restart" {
  with_server(() => {
    _ = add_reel("B", 1000, 1000)
    defect = flag("B", 900, 700).text_at("id")
    layout = [section(300, [roll(100), roll(900)]), section(700, [roll(1000)])]
    made = cut_from("/reels/B", "end", "back", layout)
    expect made.status() == 201
    expect bounds(made) == ["900-1000 700-1000", "0-900 700-1000", "0-1000 0-700"]
    expect held_rolls(defect) == [roll_ids(made)[0]]

    kill()
    start([])
    expect clerk().get("/reels/B/cut").body == made.body
    expect clerk().get("/rolls?reel=B").json_at("items") == made.json_at("rolls")
  })
}

test "a roll's cut needs both directions, and a reel's may leave either out" {
  with_server(() => {
    _ = add_reel("R-1")
    whole = [section(1000, [roll(100)])]
    id = roll_ids(cut("/reels/R-1", whole))[0]
    _ = add_reel("R-2")
    for (field, other, wrong) in [
      ("sections_from", `"strips_from":"front"`, "back"),
      ("strips_from", `"sections_from":"start"`, "end"),
    ] {
      rest = "{other},\"sections\":{json.encode(whole)}"
      expect bad_field(planner().post("/rolls/{id}/cut", "\{{rest}}")) == field
      for value in [
        "\"{wrong}\"",
        `""`,
        `"End"`,
        `"Back"`,
        "null",
        "0",
        "true",
        "[]",
        `{"end":[]}`,
        `{"back":null}`,
        `{"end":null}`,
        `{"back":[]}`,
      ] {
        for source in ["/rolls/{id}", "/reels/R-2"] {
          expect bad_field(planner().post("{source}/cut", "\{\"{field}\":{value},{rest}}")) == field
        }
      }
    }

    expect listed_ids(clerk().get("/rolls?status=in_stock")) == [id]

    layout = [section(400, [roll(30), trim(70)]), section(600, [trim(100)])]
    expect bounds(cut_from("/reels/R-2", "end", none, layout)) == ["0-30 600-1000"]
    _ = add_reel("R-3")
    expect bounds(cut_from("/reels/R-3", none, "back", layout)) == ["70-100 0-400"]
  })
}

test "a mismatch counts sections in the order that they were entered" {
  with_server(() => {
    _ = add_reel("R-1")
    layout = [section(400, [roll(99)]), section(300, [roll(100)]), section(300, [roll(98)])]
    expect cut_from("/reels/R-1", "end", "back", layout).text_at("message")
      == "The strips of sections[0] add up to 99 mm, but the width is 100 mm."
  })
}

test "a customer has 1 to 100 characters, or is null" {
  with_server(() => {
    _ = add_reel("A")
    layout =
      `{"sections":[{"length_mm":1000,"strips":[{"kind":"roll","width_mm":100,"customer":null}]}]}`
    for customer in ["", "ж".repeat(101)] {
      refused = planner().post("/reels/A/cut", layout.replace("null", json.quote(customer)))
      expect bad_field(refused) == "sections[0].strips[0].customer"
      expect clerk().get("/reels/A").json_at("is_cut") == "false"
    }

    made = planner().post("/reels/A/cut", layout)
    expect made.status() == 201 and made.json_at("rolls.0.customer") == "null"
  })
}

test "paper that has been used is refused before a layout that doesn't add up" {
  with_server(() => {
    _ = add_reel("B")
    too_small = [section(999, [roll(99)])]
    refused = cut("/reels/B", too_small)
    expect refusal(refused) == "422 lengths_mismatch"
    expect refused.text_at("message") == "The sections add up to 999 mm, but the length is 1000 mm."

    id = roll_ids(cut("/reels/B", [section(1000, [roll(100)])]))[0]
    expect refusal(cut("/reels/B", too_small)) == "409 already_cut"
    expect ship(id).status() == 200
    expect refusal(cut("/rolls/{id}", too_small)) == "409 already_shipped"
    expect refusal(clerk().get("/rolls/{id}/cut")) == "404 not_cut"
  })
}

test "after a restart, a cut's key still gets the first reply, and can't be used for another layout" {
  with_server(() => {
    _ = add_reel("D")
    retrying = planner().with_header("idempotency-key", "k1")
    whole = layout_json([section(1000, [roll(100)])])
    first = retrying.post("/reels/D/cut", whole)
    _ = flag("D", 0, 0)

    kill()
    start([])
    repeat = retrying.post("/reels/D/cut", whole)
    expect repeat.status() == 201 and repeat.body == first.body
    expect repeat.json_at("rolls.0.can_ship") == "true"
    halves = layout_json([section(1000, [roll(50), roll(50)])])
    expect refusal(retrying.post("/reels/D/cut", halves)) == "409 key_reused"

    shown = clerk().get("/reels/D/cut")
    expect roll_ids(shown) == roll_ids(first) and shown.json_at("rolls.0.is_held") == "true"
    expect refusal(ship(roll_ids(first)[0])) == "409 held"
  })
}
