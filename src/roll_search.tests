import server/scenarios
import ./mill { clerk, cut, flag, four_rolls, listed_ids, section, ship, trim, with_server }

with scenarios

fn found(query: Str) -> List<Text> { listed_ids(clerk().get("/rolls?{query}")) }

test "rolls are found by reel, status and hold" {
  with_server(() => {
    (a, b) = (four_rolls("A"), four_rolls("B"))
    _ = ship(a[0])
    _ = cut("/rolls/{a[1]}", [section(400, [trim(50)])])
    late = flag("A", 10, 0).text_at("id")
    _ = flag("A", 10, 400)

    expect found("") == a + b
    expect found("reel=B") == b
    expect found("can_ship=true") == [a[3]] + b
    expect found("can_ship=true&reel=A") == [a[3]]
    expect found("can_ship=false") == a[..3]
    expect found("can_ship=true&status=shipped").is_empty()
    expect found("status=cut") == [a[1]]
    expect found("is_held=true") == [a[0], a[2]]
    expect found("is_held=true&status=shipped") == [a[0]]
    expect found("held_by={late}") == [a[0]]
    expect found("held_by={late}&reel=B").is_empty()
  })
}

test "pages of free rolls skip the held ones" {
  with_server(() => {
    ids = four_rolls("A")
    _ = flag("A", 50, 0)
    first = clerk().get("/rolls?can_ship=true&limit=2")
    expect listed_ids(first) == [ids[0], ids[2]]
    expect found("can_ship=true&limit=2&from={first.text_at("next")}") == [ids[3]]
  })
}

test "a clerk who ships each page of free rolls misses none, and skips one that's just been held" {
  query = each("can_ship=true", "can_ship=true&reel=A", "is_held=false")
  with_server(() => {
    ids = four_rolls("A")
    first = clerk().get("/rolls?{query}&limit=2")
    for id in listed_ids(first) { expect ship(id).status() == 200 }
    _ = flag("A", 10, 400)
    expect found("{query}&limit=2&from={first.text_at("next")}") == [ids[3]]
  })
}

test "a filter that makes no sense is refused" {
  with_server(() => {
    for query in ["can_ship=", "can_ship=maybe", "status=lost", "limit=0", "limit=201"] {
      expect clerk().get("/rolls?{query}").status() == 400
    }

    for query in ["reel=A", "held_by=x"] { expect clerk().get("/rolls?{query}").status() == 404 }
  })
}

test "a misspelled filter is refused, and doesn't list held rolls as free ones" {
  with_server(() => {
    _ = four_rolls("A")
    _ = flag("A", 10, 0)
    for query in ["canship=true", "held=false", "can_ship=true&customer=Acme"] {
      expect clerk().get("/rolls?{query}").status() == 400
    }
  })
}
