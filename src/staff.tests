// Tests of edits to the staff file while the server runs.
import server/scenarios { anonymous, checkpoint, remove_file, wait, write_file }
import ./mill { add_reel, flag, signed_in, with_server }

with scenarios

const pat = "pat 1 token-that-belongs-to-pat\n"

// What each of these people gets from a list, and then what the health check gets.
fn statuses(names: [Str]) -> List<Int> {
  names.map(name => signed_in(name).get("/reels").status()) + [anonymous().get("/healthz").status()]
}

test "a removed token stops working, even if the same edit has a mistake" {
  with_server(() => {
    _ = add_reel("R-1")
    since = checkpoint()
    write_file("staff.txt", "{pat}noor 2\n")
    wait(5s)
    expect flag("R-1", 0, 0).status() == 401
    expect statuses(["ida", "pat"]) == [401, 401, 503]
    expect since.was_logged("line 2")

    write_file("staff.txt", "{pat}noor 2 token-that-belongs-to-noor\n")
    wait(5s)
    expect statuses(["pat", "noor", "ida"]) == [200, 200, 401, 200]
  })
}

test "no token works while the staff file is empty, missing or only a comment" {
  with_server(() => {
    files: List<Text?> = ["", none, "# nobody\n"]
    for file in files {
      if file is some(text) { write_file("staff.txt", text) } else { remove_file("staff.txt") }
      wait(5s)
      expect statuses(["pat", "ida", "cleo"]) == [401, 401, 401, 503]

      write_file("staff.txt", pat)
      wait(5s)
      expect statuses(["pat"]) == [200, 200]
    }
  })
}
