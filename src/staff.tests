// Tests of edits to the staff file while the server runs.
import codec
import sha256
import tasks
import server/scenarios {
  anonymous, checkpoint, kill, reload_config, remove_file, run_command, set_disk_fault, start, wait,
  write_file,
}
import ./mill { add_reel, flag, inspector, signed_in, with_server }

with scenarios

const pat = "pat 1 token-that-belongs-to-pat\n"

// What each of these people gets from a list, and then what the health check gets.
fn statuses(names: [Str]) -> List<Int> {
  names.map(name => signed_in(name).get("/reels").status()) + [anonymous().get("/healthz").status()]
}

test "a removed token stops working, even if the same edit has a mistake" {
  with_server(() => {
    _ = add_reel("R-1")
    since = checkpoint()
    write_file("staff.txt", "{pat}noor 2\n")
    wait(5s)
    expect flag("R-1", 0, 0).status() == 401
    expect statuses(["ida", "pat"]) == [401, 401, 503]
    expect since.was_logged("line 2")

    write_file("staff.txt", "{pat}noor 2 token-that-belongs-to-noor\n")
    wait(5s)
    expect statuses(["pat", "noor", "ida"]) == [200, 200, 401, 200]
  })
}

test "no token works while the staff file is empty, missing or only a comment" {
  with_server(() => {
    files: List<Text?> = ["", none, "# nobody\n"]
    for file in files {
      if file is some(text) { write_file("staff.txt", text) } else { remove_file("staff.txt") }
      wait(5s)
      expect statuses(["pat", "ida", "cleo"]) == [401, 401, 401, 503]

      write_file("staff.txt", pat)
      wait(5s)
      expect statuses(["pat"]) == [200, 200]
    }
  })
}

// The names are the same length, so an edit can leave the file's size as it was.
const people = ["pat", "ida", "ian"]

table Mistake | line: Str {
  no_token    | "noor 2"
  no_name     | "2 token-that-belongs-to-noor"
  swapped     | "noor token-that-belongs-to-noor 2"
  extra_word  | "noor 2 token-that-belongs-to-noor new"
  bad_hash    | "noor 2 sha256:token-that-belongs-to-noor"
}

type Fault = line(Mistake) | not_text | emptied | deleted

// Who is listed in the file, what else is wrong with it, and how long after the last edit it comes.
data Edit { is_listed: [Bool; 3], fault: Fault?, pause_ms: u8, sends_sighup: Bool }
type Edits = List<Edit> where it.size <= 6

fn Edit.apply(self) {
  var file = copy "# staff\n".bytes
  for index, name in people {
    if @is_listed[index] { file.extend("{name} 2 token-that-belongs-to-{name}\n") }
  }

  match @fault {
    none => {}
    some(:line(mistake)) => file.extend("{mistake.line}\n")
    some(:not_text) => file.push(0xff)
    some(:emptied) => file.clear()
    some(:deleted) => {
      write_file("staff.txt", file)
      return remove_file("staff.txt")
    }
  }

  if @sends_sighup { reload_config([("staff.txt", file)]) } else { write_file("staff.txt", file) }
}

test "five seconds after any edit, just the tokens of a valid file work" (edits: Edits) {
  with_server(() => {
    began = checkpoint()
    var was_working = true
    for change in edits {
      wait(4ms * Int(change.pause_ms))
      since = checkpoint()
      change.apply()
      wait(5s)

      is_working = change.fault is none and change.is_listed.has(true)
      expect statuses(people)
        == change.is_listed.map(is_listed => if is_working and is_listed { 200 } else { 401 })
          + [if is_working { 200 } else { 503 }]
      if was_working and not is_working { expect since.was_logged("nobody can sign in") }
      was_working = is_working
    }

    expect not began.was_logged("token-that-belongs-to")
  })
}

test "a request that began before its token was removed can't write five seconds after" {
  with_server(() => {
    _ = add_reel("R-1")
    defect = flag("R-1", 0, 0).text_at("id")
    slow = inspector().with_slow_body(5100ms)
    replies = tasks.map_index(3, index => match index {
      0 => slow.post("/defects/{defect}/clear", "\{}").status()
      1 => slow.post("/reels/R-1/defects", `{"across_mm":1,"along_mm":1}`).status()
      else => {
        wait(100ms)
        write_file("staff.txt", pat)
        0
      }
    })

    // The library signs a slow request in again, and drops it with 503 if that fails.
    expect replies[..2] == [503, 503]
    defects = signed_in("pat").get("/reels/R-1/defects")
    expect defects.int_at("items.size") == 1 and defects.json_at("items.0.cleared") == "null"
  })
}

test "no token is taken on trust while the staff file's disk has hung" {
  with_server(() => {
    set_disk_fault(:stalled("staff.txt"))
    write_file("staff.txt", pat)
    wait(5s)

    // A request may hang with the disk. There are several, so that they reach every core.
    ends = tasks.map_index(8, _ => inspector().with_timeout(2s).get("/reels").end)
    expect not ends.any(end => end is :status(200))

    set_disk_fault(:ok)
    wait(5s)
    expect statuses(["pat", "ida"]) == [200, 401, 200]
  })
}

test "a mistake or a warning is logged once, and not at every reading" {
  with_server(() => {
    (file, logged) = each(
      ("noor 2\n", "line 1"),
      ("noor 2 short\n", "under 16 bytes"),
      ("noor 2 token-that-belongs-to-nöör\n", "non-ASCII"),
    )
    since = checkpoint()
    write_file("staff.txt", file)
    wait(1m)
    expect since.log_lines().count(line => line.contains(logged)) == 1
  })
}

test "the server doesn't start on an invalid staff file" {
  with_server(() => {
    kill()
    write_file("staff.txt", each("{pat}noor 2\n", ""))
    expect run_command("").exit_code == 2
  })
}

test "the server starts on a staff file that lists nobody, and works once it lists someone" {
  with_server(() => {
    kill()
    write_file("staff.txt", "# nobody\n")
    start([])
    expect statuses(["pat"]) == [401, 503]

    write_file("staff.txt", "# nobody\n{pat}")
    wait(5s)
    expect statuses(["pat"]) == [200, 200]
  })
}

test "no token works while two people share one" {
  with_server(() => {
    since = checkpoint()
    write_file("staff.txt", "{mill.staff_file}\nnoor 2 token-that-belongs-to-pat\n")
    wait(5s)
    expect statuses(["pat", "cleo"]) == [401, 401, 503]
    expect since.was_logged("staff file:") and not since.was_logged("token-that-belongs-to")

    write_file("staff.txt", mill.staff_file)
    wait(5s)
    expect statuses(["pat"]) == [200, 200]
  })
}

fn status_with(token: Str) -> Int {
  anonymous().with_header("authorization", "Bearer {token}").get("/reels").status()
}

const hex_token = "5f1c9a07e3b2486dd0a4c7e19b3f8265"

test "a line in the wrong order, or with a 15-byte token, makes the staff file invalid" {
  (name, token) = each((hex_token, "noor"), ("noor", hex_token[..15]))
  with_server(() => {
    since = checkpoint()
    write_file("staff.txt", "{pat}{name} 2 {token}\n")
    for _ in 0..10 {
      wait(500ms)
      expect status_with(token) == 401
    }

    expect statuses(["pat"]) == [401, 503]
    expect since.log_lines().any(line => {
      line.contains("staff file:") and line.contains("line 2 has a token of under 16 bytes")
    })

    kill()
    expect run_command("").exit_code == 2
    expect not since.was_logged(name) and not since.was_logged(token)
  })
}

// Ways to write the same line.
table Spacing | before: Str                  | between: Str | after: Str {
  plain       | ""                           | " "          | "\n"
  unended     | ""                           | " "          | ""
  padded      | "\n \t"                      | " \t "       | " \t\u{c}\r \n\n"
  windows     | "\u{feff}"                   | "\t"         | "\r\n"
  commented   | "\u{feff}# 2 x\n #ian 2 x\n" | " "          | "\n# the end"
}

type TokenSize = Int where 1 <= it <= 32

test "a token that's spelled out works just if it has 16 bytes, however its line is written" (
  drawn: TokenSize,
  spacing: Spacing,
  is_hashed: Bool,
  has_accent: Bool,
) {
  with_server(() => {
    for size in [15, 16, Int(drawn)] {
      token = if has_accent and size >= 2 {
        "é{hex_token[2..size]}"
      } else {
        Text(hex_token[..size])
      }

      written = if is_hashed { "sha256:{codec.hex(sha256.sha256(token))}" } else { copy token }
      line = ["noor", "2", written[..]].join(spacing.between)
      write_file("staff.txt", "{spacing.before}{line}{spacing.after}")
      wait(5s)
      expect (status_with(token), anonymous().get("/healthz").status())
        == if is_hashed or size >= 16 { (200, 200) } else { (401, 503) }
    }
  })
}

test "a short token isn't loaded even if an edit adds or removes it between two reads" {
  (valid, invalid) = (copy pat.bytes, concat([pat, "noor 2 short\n"]))
  (earlier, later) = each((valid, invalid), (invalid, valid))
  io.save("staff.txt", later)
  for _ in 0..each(0..=3) { Fs.read.answer_next(:ok(earlier)) }
  found = read_valid("staff.txt") catch e {
    expect "{e}".contains("under 16 bytes")
    return
  }

  expect found.names() == ["pat"]
}
