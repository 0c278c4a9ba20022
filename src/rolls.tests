import server/scenarios
import ./mill { clear, clerk, cut, flag, four_rolls, refusal, roll, section, ship, with_server }

with scenarios

test "a free roll ships once, and then can't be cut" {
  with_server(() => {
    id = four_rolls("R-1")[0]
    expect clerk().get("/rolls/{id}").json_at("can_ship") == "true"

    shipped = ship(id)
    expect shipped.status() == 200 and shipped.text_at("status") == "shipped"
    expect shipped.text_at("shipped.by") == "cleo" and shipped.json_at("can_ship") == "false"
    expect refusal(ship(id)) == "409 already_shipped"
    expect refusal(cut("/rolls/{id}", [section(400, [roll(40)])])) == "409 already_shipped"
    expect ship("unknown").status() == 404
  })
}

test "a roll that was cut again can't ship" {
  with_server(() => {
    id = four_rolls("R-1")[0]
    _ = cut("/rolls/{id}", [section(400, [roll(40)])])
    expect refusal(ship(id)) == "409 already_cut"
  })
}

test "a held roll can't ship until all of its defects are cleared, but its neighbors can" {
  with_server(() => {
    ids = four_rolls("R-1")
    defects = [flag("R-1", 10, 0), flag("R-1", 49, 399)]
    for neighbor in ids[1..] { expect ship(neighbor).status() == 200 }
    for defect in defects {
      expect clerk().get("/rolls/{ids[0]}").json_at("can_ship") == "false"
      expect refusal(ship(ids[0])) == "409 held"
      _ = clear(defect.text_at("id"))
    }

    expect ship(ids[0]).status() == 200
  })
}

test "a defect that's found too late shows on the shipped roll" {
  with_server(() => {
    id = four_rolls("R-1")[0]
    _ = ship(id)
    expect flag("R-1", 10, 0).status() == 201
    shown = clerk().get("/rolls/{id}")
    expect shown.text_at("status") == "shipped" and shown.json_at("is_held") == "true"
  })
}
