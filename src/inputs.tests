// A write refuses whatever was sent with it that it would otherwise ignore.
import server/scenarios { Reply }
import ./mill {
  add_reel, clear, clerk, cut, flag_patch, inspector, refusal, release, release_json, roll,
  roll_ids, section, ship, with_server,
}

with scenarios

fn unknown_name(reply: Reply) -> Text {
  expect reply.status() == 400
  expect reply.text_at("error") == "unknown_name"
  reply.text_at("field")
}

test "a release that's sent to /clear clears nothing, and a dry run ships nothing" {
  with_server(() => {
    _ = add_reel("A", 2000, 8000)
    streak = flag_patch("A", 995, 5000, 20, 3000).text_at("id")
    ids = roll_ids(cut("/reels/A", [section(8000, [roll(1000), roll(1000)])]))
    (clearing, shipping) = ("/defects/{streak}/clear", "/rolls/{ids[0]}/ship")
    expect clerk().post(clearing, release_json(ids[0])).status() == 403
    expect unknown_name(inspector().post(clearing, release_json(ids[0]))) == "roll"
    expect clerk().get("/defects/{streak}").json_at("cleared") == "null"
    expect clerk().get("/defects/{streak}/releases").json_at("items") == "[]"
    for id in ids { expect refusal(ship(id)) == "409 held" }
    expect release(streak, ids[0]).status() == 201

    expect unknown_name(clerk().post(shipping, `{"dry_run": true}`)) == "dry_run"
    for body in ["[]", "hello"] { expect clerk().post(shipping, body).status() == 400 }
    expect clerk().get("/rolls/{ids[0]}").text_at("status") == "in_stock"
    expect clerk().post(shipping, `{}`).text_at("status") == "shipped"
    expect clear(streak).status() == 200
    expect clerk().call_with_bytes("POST", "/rolls/{ids[1]}/ship", []).status() == 200
  })
}
