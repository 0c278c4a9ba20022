// Tests of the whole server: who may call what, staff acting at once, and failures.
import tasks
import server/access_test { Customer }
import server/request_search
import server/scenarios { Reply, anonymous, wait, write_file }
import ./mill {
  add_reel, clear, clerk, correct, cut, every_write, flag, flag_patch, four_rolls, inspector,
  layout_json, planner, reel_json, release, release_json, roll, roll_ids, section, ship, signed_in,
  size_json, sizes, with_server,
}

with scenarios

test "each write is for one job, and every route needs a token" {
  with_server(() => {
    for (allowed, path, body) in every_write() {
      expect anonymous().post(path, body).status() == 401
      for name in ["pat", "ida", "cleo"] {
        if name != allowed { expect signed_in(name).post(path, body).status() == 403 }
      }

      expect signed_in(allowed).post(path, body).status() is 200 | 201
    }

    ids = roll_ids(clerk().get("/reels/R-1/cut"))
    defect = clerk().get("/reels/R-1/defects").text_at("items.0.id")
    for path in [
      "/reels",
      "/reels/R-1",
      "/reels/R-1/cut",
      "/reels/R-1/defects",
      "/defects/{defect}",
      "/defects/{defect}/releases",
      "/rolls",
      "/rolls/{ids[0]}",
      "/rolls/{ids[0]}/cut",
      "/rolls/{ids[0]}/defects",
    ] {
      for stranger in [anonymous(), signed_in("nobody")] {
        expect stranger.get(path).status() == 401
      }

      for member in [planner(), inspector(), clerk()] { expect member.get(path).status() == 200 }
    }
  })
}

test "a token stops working soon after it's taken out of the staff file" {
  with_server(() => {
    expect clerk().get("/rolls").status() == 200
    write_file("staff.txt", "pat 1 [REDACTED]pat\nvic 4 [REDACTED]vic\n")
    wait(3s)
    expect clerk().get("/rolls").status() == 401

    // A role that isn't one of the three jobs can only read.
    expect signed_in("vic").get("/rolls").status() == 200
    expect signed_in("vic").post("/reels", reel_json("R-1")).status() == 403
  })
}

test "when staff cut and ship the same roll at once, only one of them succeeds" {
  with_server(() => {
    id = four_rolls("R-1")[0]
    statuses = simulate(only: [], () => tasks.map_index(4, index => {
      reply = if index < 2 { ship(id) } else { cut("/rolls/{id}", [section(400, [roll(40)])]) }
      reply.status()
    }))

    expect statuses.count(status => status == 409) == 3
    expect statuses.count(status => status is 200 | 201) == 1
    expect clerk().get("/rolls").int_at("items.size") == if statuses.has(201) { 5 } else { 4 }
  })
}

test "a roll that's shipped while it's being flagged either leaves first or stays" {
  with_server(() => {
    id = four_rolls("R-1")[0]
    replies = simulate(only: [], () => tasks.map_index(2, index => {
      if index == 0 { ship(id) } else { flag("R-1", 10, 0) }
    }))

    shown = clerk().get("/rolls/{id}")
    expect replies[1].status() == 201 and shown.json_at("is_held") == "true"
    if replies[0].status() == 200 {
      expect replies[0].json_at("is_held") == "false" and shown.text_at("status") == "shipped"
    } else {
      expect replies[0].status() == 409 and shown.text_at("status") == "in_stock"
    }
  })
}

test "when two inspectors release a roll as it's cut, its pieces are free only if one was first" {
  with_server(() => {
    id = four_rolls("R-1")[0]
    defect = flag_patch("R-1", 10, 0, 40, 400).text_at("id")
    replies = simulate(only: [], () => tasks.map_index(3, index => match index {
      0 | 1 => signed_in(["ida", "ian"][index]).post("/defects/{defect}/releases", release_json(id))
      else => cut("/rolls/{id}", [section(400, [roll(10), roll(30)])])
    }))

    accepted = replies[..2].filter(reply => reply.status() == 201).map(reply => reply.body)
    expect accepted.size <= 1 and replies.count(reply => reply.status() == 409) == 2 - accepted.size
    expect clerk().get("/defects/{defect}/releases").json_at("items") == "[{accepted.join("")}]"
    for piece in roll_ids(replies[2]) {
      expect ship(piece).status() == if accepted.is_empty() { 409 } else { 200 }
    }
  })
}

test "when two planners correct a reel as it's flagged and cut, each sees the size of its turn" {
  with_server(() => {
    _ = add_reel("R-1")
    replies = simulate(only: [], () => tasks.map_index(4, index => match index {
      0 => correct("R-1", 90, 1000)
      1 => signed_in("pia").post("/reels/R-1/corrections", size_json(110, 1000))
      2 => flag("R-1", 95, 0)
      else => cut("/reels/R-1", [section(1000, [roll(110)])])
    }))

    history = sizes(clerk().get("/reels/R-1")).join(", ")
    statuses = replies.map(reply => reply.status())
    if history == "100x1000 pia, 110x1000" {
      expect statuses[..3] == [409, 201, 201]
    } else if history == "100x1000 pia, 110x1000 pat, 90x1000" {
      expect statuses == [201, 201, 422, 422]
    } else {
      expect history == "100x1000 pat, 90x1000 pia, 110x1000" and statuses[..2] == [201, 201]
    }

    expect clerk().get("/reels/R-1/defects").int_at("items.size") == Int(statuses[2] == 201)
    expect clerk().get("/rolls").int_at("items.size") == Int(statuses[3] == 201)
  })
}

// Cuts the first roll in two, flags the second or ships the third, with a key for retrying.
fn send_write(ids: [Text], index: Int) -> Reply {
  (client, path, body) = match index {
    0 => (planner(), "/rolls/{ids[0]}/cut", layout_json([section(400, [roll(10), roll(30)])]))
    1 => (inspector(), Text("/reels/R-1/defects"), Text(`{"across_mm":50,"along_mm":0}`))
    else => (clerk(), "/rolls/{ids[2]}/ship", Text(""))
  }

  client.with_header("idempotency-key", "key-{index}").post(path, body)
}

test "whatever fails, what was confirmed is kept, no cut is half saved, and a retry is safe" {
  with_server(() => {
    ids = four_rolls("R-1")
    replies = simulate(() => tasks.map_index(3, index => send_write(ids, index)))

    is_cut = clerk().get("/rolls/{ids[0]}").text_at("status") == "cut"
    expect clerk().get("/rolls").int_at("items.size") == if is_cut { 6 } else { 4 }
    if replies[0].end is :status(201) { expect is_cut }
    if replies[1].end is :status(201) { expect ship(ids[1]).status() == 409 }
    if replies[2].end is :status(200) {
      expect clerk().get("/rolls/{ids[2]}").text_at("status") == "shipped"
    }

    expect tasks.map_index(3, index => send_write(ids, index).status()) == [201, 201, 200]
    expect clerk().get("/rolls").int_at("items.size") == 6
    expect clerk().get("/reels/R-1/defects").int_at("items.size") == 1
  })
}

test "whatever fails, a confirmed reel or clearing is kept, and a roll ships only once it's cleared" {
  with_server(() => {
    id = four_rolls("R-1")[0]
    defect = flag("R-1", 10, 0).text_at("id")
    replies = simulate(() => tasks.map_index(4, index => match index {
      0 | 1 => signed_in(["ida", "ian"][index]).post("/defects/{defect}/clear", "")
      2 => ship(id)
      else => add_reel("R-2")
    }))

    shown = clerk().get("/defects/{defect}")
    for index, name in ["ida", "ian"] {
      if replies[index].end is :status(200) { expect shown.text_at("cleared.by") == name }
    }

    is_open = shown.json_at("cleared") == "null"
    stored = clerk().get("/rolls/{id}")
    expect stored.json_at("is_held") == "{is_open}"
    if is_open { expect stored.text_at("status") == "in_stock" }
    if replies[2].end is :status(200) { expect stored.text_at("status") == "shipped" }
    if replies[3].end is :status(201) { expect clerk().get("/reels/R-2").body == replies[3].body }
  })
}

test "whatever fails, a confirmed release is kept, a roll ships only after it, and a retry is safe" {
  with_server(() => {
    ids = four_rolls("R-1")
    defect = flag_patch("R-1", 0, 0, 100, 1).text_at("id")
    (path, retrying) =
      ("/defects/{defect}/releases", inspector().with_header("idempotency-key", "key"))
    replies = simulate(() => tasks.map_index(2, index => {
      if index == 0 { retrying.post(path, release_json(ids[0])) } else { ship(ids[0]) }
    }))

    (listed, stored) = (clerk().get(path).json_at("items"), clerk().get("/rolls/{ids[0]}"))
    if replies[0].end is :status(201) { expect listed == "[{replies[0].body}]" }
    expect stored.json_at("is_held") == "{listed == "[]"}"
    if listed == "[]" { expect stored.text_at("status") == "in_stock" }

    again = retrying.post(path, release_json(ids[0]))
    expect again.status() == 201 and clerk().get(path).json_at("items") == "[{again.body}]"
    expect listed == "[]" or listed == "[{again.body}]"
    expect ship(ids[1]).status() == 409
  })
}

test "whatever fails, a confirmed correction is kept along with the old size, and a retry is safe" {
  with_server(() => {
    _ = add_reel("R-1")
    (path, retrying) = ("/reels/R-1/corrections", planner().with_header("idempotency-key", "key"))
    reply = simulate(() => retrying.post(path, size_json(90, 1100)))

    stored = clerk().get("/reels/R-1")
    if reply.end is :status(201) { expect stored.body == reply.body }

    again = retrying.post(path, size_json(90, 1100))
    expect again.status() == 201 and sizes(again) == ["100x1000 pat", "90x1100"]
    expect clerk().get("/reels/R-1").body == again.body
    expect sizes(stored) == ["100x1000"] or stored.body == again.body
  })
}

// Takes a reel through each step, so that the search has requests to start from.
fn set_up(name: Str) -> Customer {
  reel = name.upper_ascii()
  ids = four_rolls(reel)
  _ = ship(roll_ids(cut("/rolls/{ids[0]}", [section(400, [roll(10), roll(30)])]))[0])
  _ = clear(flag(reel, 50, 0).text_at("id"))
  _ = flag(reel, 50, 400)
  _ = release(flag_patch(reel, 40, 400, 20, 10).text_at("id"), ids[2])
  for spare in 1..=3 { _ = add_reel("{reel}-{spare}") }
  _ = correct("{reel}-3", 90, 1100)
  Customer { people: [planner(), inspector(), clerk()] }
}

test "no sequence of requests breaks a rule, panics or gets a 500" (seed: request_search.Seed) {
  request_search.run(with_server, seed, set_up)
}
