import server/scenarios { anonymous, kill, start }
import ./mill { clerk, inspector, reel_json, refusal, add_reel, signed_in, with_server }

with scenarios

test "a reel is registered once, and outlasts a crash" {
  with_server(() => {
    reel = add_reel("R-1", 6000, 50_000_000)
    expect reel.status() == 201
    expect reel.int_at("width_mm") == 6000 and reel.int_at("length_mm") == 50_000_000
    expect reel.text_at("registered.by") == "pat"

    kill()
    start([])
    expect refusal(add_reel("R-1")) == "409 reel_exists"
  })
}

test "a reel needs a valid id and size" {
  with_server(() => {
    for id in ["", "r-1", "R/1", "R".repeat(41)] { expect add_reel(id).status() == 400 }
    for size in [-1, 0, 1_000_000_001] {
      expect add_reel("R-1", width: size).status() == 400
      expect add_reel("R-1", length: size).status() == 400
    }
  })
}

test "only a planner registers a reel" {
  with_server(() => {
    for stranger in [anonymous(), signed_in("nobody")] {
      expect stranger.post("/reels", reel_json("R-1")).status() == 401
    }

    for colleague in [inspector(), clerk()] {
      expect refusal(colleague.post("/reels", reel_json("R-1"))) == "403 wrong_role"
    }
  })
}

test "any member of staff can look up a reel, and nobody else can" {
  with_server(() => {
    reel = add_reel("R-1")
    expect clerk().get("/reels/R-1").body == reel.body
    expect clerk().get("/reels/R-2").status() == 404
    for path in ["/reels", "/reels/R-1"] { expect anonymous().get(path).status() == 401 }
  })
}

test "reels are listed in pages, by id" {
  with_server(() => {
    for id in ["C", "A", "B"] { _ = add_reel(id) }
    first = clerk().get("/reels?limit=2")
    expect first.text_at("items.0.id") == "A" and first.text_at("items.1.id") == "B"
    second = clerk().get("/reels?limit=2&from={first.text_at("next")}")
    expect second.int_at("items.size") == 1 and second.text_at("items.0.id") == "C"
    expect second.json_at("next") == "null"
  })
}
