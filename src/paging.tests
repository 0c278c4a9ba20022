import server/scenarios { fill_in_path, served_routes }
import ./mill { clerk, flag, four_rolls, with_server }

with scenarios

// The path of every list that the server has, including any that's added later.
fn lists(ids: [Text]) -> List<Text> {
  reads = served_routes().filter(((method, _)) => method == "GET")
  paths = reads.flat_map(((_, pattern)) => fill_in_path(pattern, ids))
  paths.filter(path => clerk().get(path).body.starts_with(`{"items":`))
}

test "every list takes just the parameters that README.md gives it" (other: Text) {
  with_server(() => {
    roll = four_rolls("A")[0]
    defect = flag("A", 10, 0).text_at("id")
    paths = lists(["A", roll, defect])
    expect paths.size >= 5

    paging = [("from", ""), ("limit", "1")]
    filters = [
      ("reel", "A"),
      ("status", "cut"),
      ("is_held", "true"),
      ("held_by", defect[..]),
      ("can_ship", "true"),
    ]

    for path in paths {
      for (name, value) in paging { expect clerk().get("{path}?{name}={value}").status() == 200 }
      for (name, value) in filters {
        expect clerk().get("{path}?{name}={value}").status()
          == if path == "/rolls" { 200 } else { 400 }
      }

      // No parameter's name ends in an x.
      unknown = "{other.first_bytes(100).percent_encode()}x"
      for query in [unknown, "limit=1&{unknown}=true", "{unknown}=&limit=1"] {
        expect clerk().get("{path}?{query}").status() == 400
      }
    }
  })
}
