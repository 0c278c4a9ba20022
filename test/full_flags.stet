// Fills the built server's memory with cuts, to see that inspectors can still stop a bad roll.
import json { Json }
import web
import ./full_memory {
  characters, cut_reel, description_sizes, fill, layout_for, memory_limit, post, roll_count, start,
  status_of,
}
import ./harness { client, ensure, stop, NewDefect, NewRelease, NewSize, Reel, Roll }

data Defect is Json { id: Text, description: Text, cleared: Stamp? }
data Stamp { by: Text }

const long_description = "ж".repeat(1000)

fn flag_at_length(inspector: web.Client, across_mm: Int, key: Str) -> Defect {
  body = json.encode(NewDefect { across_mm, description: long_description })
  response = post(inspector, "/reels/LONG/defects", body, key)
  ensure(response.status == 201, "a long flag is accepted, but it got {response.status}")
  response.parse_json<Defect>()
}

fn check_description_is_whole(inspector: web.Client) {
  ensure(
    flag_at_length(inspector, 1, "early").description == long_description,
    "a description is kept whole while there's room",
  )
}

// A cut needs more room than a flag, so the first few may still be kept whole.
fn flag_until_shortened(inspector: web.Client, clerk: web.Client, roll: Roll) {
  for count in 1..=2000 {
    defect = flag_at_length(inspector, 0, "long-{count}")
    if defect.description == long_description { continue }

    ensure(defect.description == "ж".repeat(30), "the first 30 characters are kept")
    ensure(clerk.get_json<Defect>("/defects/{defect.id}") == defect, "the reply shows what's kept")
    ensure(status_of(clerk, "/rolls/{roll.id}/ship", "\{}") == 409, "the roll is held")
    ensure(flag_at_length(inspector, 0, "long-{count}") == defect, "a repeat gets the same defect")
    ensure(clerk.get_json<Roll>("/rolls/{roll.id}").hold_count == count, "each is saved once")
    return
  }

  panic("expected that the room for long descriptions would run out")
}

const longest_reel_id = "W".repeat(40)

// On this reel, a patch's four measurements take the most room.
const largest_reel = Reel { id: "X".repeat(40), width_mm: 1_000_000_000, length_mm: 1_000_000_000 }
const half = 500_000_000

// A flag's size also depends on who sends it, its key and its description.
const inspectors = ["inspector", "inspector-with-the-longest-name"]
const key_sizes = [0, 36, 255]

data Sender { name: Text, key_size: Size }
data Flag { sender: Sender, character: Text, size: Size, is_patch: Bool = false }

// Every mix of those, first as patches and then as points.
fn flags_of_every_size() -> List<Flag> {
  senders = key_sizes.flat_map(key_size => inspectors.map(name => Sender { name, key_size }))
  points = description_sizes.flat_map(size => {
    characters.flat_map(character => senders.map(sender => Flag { sender, character, size }))
  })

  points.map(point => Flag { ..point, is_patch: true }) + points
}

// `count` makes each flag's key new, and moves a point across its reel.
fn Flag.key(self, count: Int) -> Text? {
  if @sender.key_size == 0 { none } else { "{count}".pad_end(@sender.key_size, 'k') }
}

fn Flag.send(self, count: Int) -> web.Response {
  description = @character.repeat(@size)
  point = NewDefect { across_mm: count % roll_count, description }
  patch = NewDefect {
    across_mm: half,
    along_mm: half,
    width_mm: half,
    length_mm: half,
    description,
  }

  (reel, sent) = if @is_patch { (largest_reel.id, patch) } else { (longest_reel_id, point) }
  post(client(@sender.name), "/reels/{reel}/defects", json.encode(sent), @key(count))
}

// Sends those flags in turn until one is refused, and by then no roll may ship. After each, it
// ships without a key and with the flag's.
fn flag_until_refused(clerk: web.Client, edit free_rolls: List<Roll>) {
  flags = flags_of_every_size()
  var count = 0
  loop {
    flag = flags[count % flags.size]
    count += 1
    flagged = flag.send(count)
    has_shipped =
      [none, flag.key(count)].map(key => ship_one(clerk, edit free_rolls, key: key)).has(true)
    if flagged.status != 201 {
      ensure(flagged.status >= 500, "flags run out of memory, and not into another limit")
      ensure(not has_shipped, "shipping stops first, but flag {count} got {flagged.status}")
      return
    }

    kept = flagged.parse_json<Defect>().description
    ensure(
      [flag.size, min(flag.size, 30)].any(size => kept == flag.character.repeat(size)),
      "all of a description is kept, or else its first 30 characters",
    )
  }
}

fn ship_one(
  clerk: web.Client,
  edit free_rolls: List<Roll>,
  padding: Size = 0,
  key: Str? = none,
) -> Bool {
  roll = free_rolls.last() else panic("expected that shipping would have stopped by now")
  status = post(clerk, "/rolls/{roll.id}/ship", "\{}" + " ".repeat(padding), key).status
  ensure(status is 200 | 507, "a free roll ships if there's room, but it got {status}")
  if status == 200 { _ = free_rolls.pop() }
  status == 200
}

fn check_too_long_description(inspector: web.Client) {
  too_long = json.encode(NewDefect { across_mm: 0, description: "x".repeat(1001) })
  ensure(
    status_of(inspector, "/reels/LONG/defects", too_long) == 400,
    "1,001 characters are refused",
  )
}

// `rolls` are those of reel FIRST.
fn hold_each(inspector: web.Client, clerk: web.Client, rolls: [Roll]) {
  for across_mm, roll in rolls {
    hole = json.encode(NewDefect { across_mm, description: "hole" })
    flagged = status_of(inspector, "/reels/FIRST/defects", hole)
    shipped = status_of(clerk, "/rolls/{roll.id}/ship", "\{}")
    ensure(
      flagged == 201 and shipped == 409,
      "a defect holds its roll, but flagging got {flagged} and shipping {shipped}",
    )
  }
}

fn check_release_is_refused(inspector: web.Client, held: Roll) {
  defect = inspector.get_json<Roll>("/rolls/{held.id}").held_by[0]
  release = json.encode(NewRelease { roll: held.id })
  ensure(
    status_of(inspector, "/defects/{defect}/releases", release) == 507,
    "a release can't use the room that's kept for flags",
  )
}

fn check_correction_is_refused(planner: web.Client) {
  smallest = json.encode(NewSize { width_mm: 1, length_mm: 1 })
  ensure(
    status_of(planner, "/reels/{largest_reel.id}/corrections", smallest) == 507,
    "a correction can't use the room that's kept for flags",
  )

  ensure(
    planner.get_json<Reel>("/reels/{largest_reel.id}") == largest_reel,
    "the reel keeps its size",
  )
}

// Large requests are the first that the runtime would stop at the very end of the reserve.
fn ship_with_large_bodies(clerk: web.Client, edit free_rolls: List<Roll>) {
  for padding in 0..65_000 by 250 { _ = ship_one(clerk, edit free_rolls, padding) }
}

fn check_in_stock_after_restart(clerk: web.Client, refused: Roll) {
  server = start("256M")
  ensure(
    clerk.get_json<Roll>("/rolls/{refused.id}").status == "in_stock",
    "a roll whose shipment was refused stays in stock",
  )
  stop(server)
}

fn main() {
  server = start(memory_limit)
  (planner, inspector, clerk) = (client("planner"), client("inspector"), client("clerk"))
  layout = layout_for("x".repeat(100))
  rolls = cut_reel(planner, "FIRST", layout)
  _ = cut_reel(planner, longest_reel_id, layout)
  _ = planner.post("/reels", :json(json.encode(largest_reel)))
  var free_rolls = List.filled_by(20, index => cut_reel(planner, "FREE-{index}", layout)).join([])
  described = cut_reel(planner, "LONG", layout)[0]
  check_description_is_whole(inspector)

  fill(planner, layout)
  flag_until_shortened(inspector, clerk, described)
  check_too_long_description(inspector)
  hold_each(inspector, clerk, rolls)
  check_release_is_refused(inspector, rolls[0])
  check_correction_is_refused(planner)
  flag_until_refused(clerk, edit free_rolls)
  ship_with_large_bodies(clerk, edit free_rolls)
  stop(server)

  refused = free_rolls.last() else panic("expected that a shipment was refused")
  check_in_stock_after_restart(clerk, refused)
}
