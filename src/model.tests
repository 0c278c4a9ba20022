// Runs generated work on both the server and a plain model of the spec. The model works out no
// positions: a roll is a grid of named squares of paper, and a cut turns the grid and slices it.
import json
import server/scenarios { kill, start }
import ./mill {
  add_reel, clear, clerk, cut_from, listed_ids, refusal, release, roll_ids, section, ship,
  with_server,
}
import ./slitting

const side = 6
const reels = ["A", "B"]

type Small = Int where 0 <= it < side
type Side = Int where 1 <= it <= side
type TrueSide = Int where 3 <= it <= side + 2
type ReelIndex = Int where 0 <= it < 2

// Where to cut a line of squares, as a bit for each gap. It's the same for the strips that are
// trim. The paper may go under the knives end first, or back edge first.
data Knives { along: u8, across: u8, trim: u8, from_end: Bool = false, from_back: Bool = false }

type Step =
  | correct(reel: ReelIndex, width: TrueSide, length: TrueSide)
  | cut(pick: u8, knives: Knives)
  | flag(reel: ReelIndex, across: Small, along: Small)
  | flag_patch(reel: ReelIndex, across: Small, along: Small, width: Side, length: Side)
  | clear(pick: u8)
  | release(flaw: u8, roll: u8)
  | ship(pick: u8)
  | crash

type Steps = List<Step> where it.size <= 16

type Status = in_stock | cut | shipped

// A request for a list of rolls. `held_by` picks one of the defects, open or cleared.
data Filters { reel: ReelIndex?, status: Status?, is_held: Bool?, can_ship: Bool?, held_by: u8? }

type Limit = Int where 1 <= it <= 8
type Searches = List<(Filters, Limit)> where it.size <= 3

data Sheet {
  path: Text,
  reel: Text,
  is_roll: Bool,
  rows: List<List<Text>>,
  status: Text = "in_stock",
  released_from: List<Text> = [],
  old_sizes: List<Text> = [],
}

data Flaw {
  id: Text,
  reel: Text,
  squares: List<Text>,
  is_open: Bool = true,
  releases: List<Text> = [],
}

data Model { sheets: List<Sheet> = [], flaws: List<Flaw> = [] }

fn square(reel: Str, across: Int, along: Int) -> Text { "{reel} {across} {along}" }

fn whole_grid(reel: Str, width: Int, length: Int) -> List<List<Text>> {
  List.filled_by(length, along => List.filled_by(width, across => square(reel, across, along)))
}

fn has_bit(bits: u8, index: Int) -> Bool { ((bits >> (index % 8)) & 1) == 1 }

fn runs(size: Int, gaps: u8) -> List<(Int, Int)> {
  var found = List<(Int, Int)>(), first = 0
  for end in 1..=size {
    if end == size or has_bit(gaps, end - 1) {
      found.push((first, end))
      first = end
    }
  }

  found
}

// The grid as these knives meet it. Turning it again puts it back.
fn Knives.turn(self, rows: List<List<Text>>) -> List<List<Text>> {
  ordered = if @from_end { rows.reversed() } else { copy rows }
  ordered.map(row => if @from_back { row.reversed() } else { copy row })
}

// The squares within the bounds that the server gives a roll, a piece of trim or an overlap.
fn squares_at(reel: Str, reply: scenarios.Reply, piece: Str) -> List<List<Text>> {
  (left, right) = (reply.int_at("{piece}.across_mm.from"), reply.int_at("{piece}.across_mm.to"))
  (top, bottom) = (reply.int_at("{piece}.along_mm.from"), reply.int_at("{piece}.along_mm.to"))
  List.filled_by(bottom - top, along => {
    List.filled_by(right - left, across => square(reel, left + across, top + along))
  })
}

fn Model.held_by(self, sheet: Sheet) -> List<Text> {
  holding = @flaws.filter(
    flaw => flaw.is_open and sheet.rows.any(row => row.any(name => flaw.squares.has(name)))
  )
  holding.map(flaw => flaw.id).filter(id => not sheet.released_from.has(id))
}

fn Model.can_ship(self, sheet: Sheet) -> Bool {
  sheet.status == "in_stock" and @held_by(sheet).is_empty()
}

fn Sheet.size(self) -> Text { "{@rows[0].size}x{@rows.size}" }

// The reel gets a new grid, unless that lacks a square of an open flaw.
fn Model.correct(edit self, index: ReelIndex, width: Int, length: Int) {
  edit sheet = @sheets[index]
  rows = whole_grid(sheet.reel, width, length)
  flagged =
    @flaws.filter(flaw => flaw.is_open and flaw.reel == sheet.reel).flat_map(flaw => flaw.squares)
  defects = clerk().get("{sheet.path}/defects").body
  reply = mill.correct(sheet.reel, width, length)
  expect clerk().get("{sheet.path}/defects").body == defects
  if sheet.status == "cut" {
    expect refusal(reply) == "409 already_cut"
  } else if rows == sheet.rows {
    expect refusal(reply) == "409 unchanged"
  } else if sheet.old_sizes.size == 10 {
    expect refusal(reply) == "409 too_many_corrections"
  } else if not flagged.all(name => rows.any(row => row.has(name))) {
    expect refusal(reply) == "409 defect_off_reel"
  } else {
    expect reply.status() == 201
    sheet.old_sizes.push("{sheet.size()} pat")
    sheet.rows = rows
  }
}

fn Model.expect_same_reels(self) {
  for sheet in @sheets[..reels.size] {
    expect mill.sizes(clerk().get(sheet.path)) == sheet.old_sizes + [sheet.size()]
  }
}

fn Model.cut(edit self, index: Int, knives: Knives) {
  sheet = copy @sheets[index]
  rows = knives.turn(sheet.rows)
  var sections = List<slitting.Section>()
  var grids = List<List<List<Text>>>(), scraps = List<List<List<Text>>>()
  for (top, bottom) in runs(rows.size, knives.along) {
    var strips = List<slitting.Strip>()
    for (left, right) in runs(rows[0].size, knives.across >> top) {
      grid = knives.turn(rows[top..bottom].map(row => copy row[left..right]))
      if has_bit(knives.trim, top + left) {
        strips.push(mill.trim(right - left))
        scraps.push(grid)
      } else {
        strips.push(mill.roll(right - left))
        grids.push(grid)
      }
    }

    sections.push(section(bottom - top, strips))
  }

  sections_from = if knives.from_end { "end" } else { "start" }
  strips_from = if knives.from_back { "back" } else { "front" }
  reply = cut_from(sheet.path, sections_from, strips_from, sections)
  expect reply.status() == if sheet.status == "in_stock" { 201 } else { 409 }
  if reply.status() != 201 { return }

  ids = roll_ids(reply)
  expect ids.size == grids.size and reply.int_at("trim.size") == scraps.size
  for at, grid in grids { expect squares_at(sheet.reel, reply, "rolls.{at}") == grid }
  for at, scrap in scraps { expect squares_at(sheet.reel, reply, "trim.{at}") == scrap }

  @sheets[index].status = "cut"
  for at, id in ids {
    @sheets.push(Sheet {
      path: "/rolls/{id}",
      reel: sheet.reel,
      is_roll: true,
      rows: grids[at],
      released_from: sheet.released_from,
    })
  }
}

// The server has answered a flag of these squares. It's on the reel if the reel has each of them.
fn Model.add_flaw(edit self, index: ReelIndex, squares: List<Text>, reply: scenarios.Reply) {
  if squares.all(name => @sheets[index].rows.any(row => row.has(name))) {
    expect reply.status() == 201
    @flaws.push(Flaw { id: reply.text_at("id"), reel: reels[index], squares })
  } else {
    expect refusal(reply) == "422 off_reel"
  }
}

// This sends no size, so the server has to take it for one square.
fn Model.flag(edit self, index: ReelIndex, across: Int, along: Int) {
  reel = reels[index]
  @add_flaw(index, [square(reel, across, along)], mill.flag(reel, across, along))
}

fn Model.flag_patch(edit self, index: ReelIndex, across: Int, along: Int, width: Int, length: Int) {
  reel = reels[index]
  squares =
    List.filled_by(width * length, at => square(reel, across + at % width, along + at / width))
  @add_flaw(index, squares, mill.flag_patch(reel, across, along, width, length))
}

fn Model.release(edit self, flaw_pick: u8, roll_pick: u8) {
  if @flaws.is_empty() or @sheets.size == reels.size { return }
  flaw_at = Int(flaw_pick) % @flaws.size
  roll_at = reels.size + Int(roll_pick) % (@sheets.size - reels.size)
  (flaw, sheet) = (copy @flaws[flaw_at], copy @sheets[roll_at])
  roll_id = sheet.path.trim_prefix("/rolls/")
  reply = release(flaw.id, roll_id)
  if not flaw.is_open {
    expect refusal(reply) == "409 already_cleared"
  } else if sheet.status == "cut" {
    expect refusal(reply) == "409 already_cut"
  } else if not @held_by(sheet).has(flaw.id) {
    expect refusal(reply) == "409 not_held"
  } else {
    expect reply.status() == 201
    @sheets[roll_at].released_from.push(flaw.id)
    @flaws[flaw_at].releases.push(roll_id)
  }
}

fn Model.take_step(edit self, step: Step) {
  match step {
    :correct(reel, width, length) => @correct(reel, width, length)
    :cut(pick, knives) => @cut(Int(pick) % @sheets.size, knives)
    :flag(reel, across, along) => @flag(reel, across, along)
    :flag_patch(reel, across, along, width, length) =>
      @flag_patch(reel, across, along, width, length)
    :clear(pick) => if not @flaws.is_empty() {
      edit flaw = @flaws[Int(pick) % @flaws.size]
      expect clear(flaw.id).status() == if flaw.is_open { 200 } else { 409 }
      flaw.is_open = false
    }
    :release(flaw, roll) => @release(flaw, roll)
    :ship(pick) => {
      index = Int(pick) % @sheets.size
      if not @sheets[index].is_roll { return }
      is_free = @can_ship(@sheets[index])
      expect ship(@sheets[index].path.trim_prefix("/rolls/")).status()
        == if is_free { 200 } else { 409 }
      if is_free { @sheets[index].status = "shipped" }
    }
    :crash => {
      kill()
      start([])
    }
  }
}

data Listed {
  id: Text,
  width_mm: Int,
  length_mm: Int,
  status: Text,
  held_by: List<Text>,
  hold_count: Int,
  can_ship: Bool,
}

data Listing is json.Json { items: List<Listed> }

fn Model.expect_same_rolls(self) {
  expected = @sheets.filter(sheet => sheet.is_roll).map(sheet => Listed {
    id: sheet.path.trim_prefix("/rolls/"),
    width_mm: sheet.rows[0].size,
    length_mm: sheet.rows.size,
    status: sheet.status,
    held_by: copy @held_by(sheet).first_items(20),
    hold_count: @held_by(sheet).size,
    can_ship: @can_ship(sheet),
  })

  expect json.decode<Listing>(clerk().get("/rolls?limit=200").body).items == expected
  expect listed_ids(clerk().get("/rolls?limit=200&can_ship=true"))
    == expected.filter(roll => roll.can_ship).map(roll => roll.id)
}

// Follows `next` to the end of a list. Each page but the last has to be full.
fn expect_pages(path: Str, limit: Int, ids: [Text]) {
  var from = "", seen = 0
  loop {
    page = clerk().get("{path}limit={limit}&from={from}")
    wanted = ids[seen..].first_items(limit)
    expect listed_ids(page) == wanted
    seen += wanted.size
    expect (page.json_at("next") == "null") == (seen == ids.size)
    if seen == ids.size { return }
    from = page.text_at("next")
  }
}

// Each filter narrows the list of all the rolls.
fn Model.expect_same_search(self, filters: Filters, limit: Int) {
  var path = "/rolls?", found = @sheets.filter(sheet => sheet.is_roll)
  if filters.reel is some(reel) {
    path.add("reel={reels[reel]}&")
    found.retain(sheet => sheet.reel == reels[reel])
  }

  if filters.status is some(status) {
    path.add("status={status}&")
    found.retain(sheet => sheet.status == status.name)
  }

  if filters.is_held is some(is_held) {
    path.add("is_held={is_held}&")
    found.retain(sheet => @held_by(sheet).is_empty() != is_held)
  }

  if filters.can_ship is some(can_ship) {
    path.add("can_ship={can_ship}&")
    found.retain(sheet => @can_ship(sheet) == can_ship)
  }

  if filters.held_by is some(pick) and not @flaws.is_empty() {
    flaw = @flaws[Int(pick) % @flaws.size]
    path.add("held_by={flaw.id}&")
    found.retain(sheet => @held_by(sheet).has(flaw.id))
  }

  expect_pages(path, limit, found.map(sheet => Text(sheet.path.trim_prefix("/rolls/"))))
}

fn Model.expect_same_defects(self, limit: Int) {
  for reel in reels {
    ids = @flaws.filter(flaw => flaw.reel == reel).map(flaw => flaw.id)
    expect_pages("/reels/{reel}/defects?", limit, ids)
  }

  for flaw in @flaws {
    listed = clerk().get("/defects/{flaw.id}/releases")
    expect List.filled_by(listed.int_at("items.size"), at => listed.text_at("items.{at}.roll"))
      == flaw.releases
  }

  for sheet in @sheets.filter(sheet => sheet.is_roll) {
    ids = @held_by(sheet)
    expect_pages("{sheet.path}/defects?", limit, ids)
    listed = clerk().get("{sheet.path}/defects")
    for at, flaw in @flaws.filter(flaw => ids.has(flaw.id)) {
      expect squares_at(sheet.reel, listed, "items.{at}.overlap").join([])
        == sheet.rows.join([]).filter(name => flaw.squares.has(name))
    }
  }
}

fn register_reels() -> Model {
  var model = Model {}
  for reel in reels {
    _ = add_reel(reel, side, side)
    rows = whole_grid(reel, side, side)
    model.sheets.push(Sheet { path: "/reels/{reel}", reel, is_roll: false, rows })
  }

  model
}

test "the server agrees with a grid of paper squares" (
  first: Knives,
  steps: Steps,
  searches: Searches,
) with scenarios {
  set_time_limit(120s)
  with_server(() => {
    var model = register_reels()
    model.cut(0, first)  // so that even a short run has rolls to work on
    for step in steps {
      model.take_step(step)
      model.expect_same_rolls()
      for (filters, limit) in searches { model.expect_same_search(filters, limit) }
    }

    model.expect_same_reels()
    model.expect_same_defects(2)
  })
}

// `mistake` is a point that's flagged and cleared before the reels are measured.
data Measuring {
  first: Step?,
  mistake: (ReelIndex, Small, Small)?,
  width: TrueSide,
  length: TrueSide,
}

type Measurings = List<Measuring> where it.size <= 14

// Work that's drawn freely seldom corrects a reel more than once before it cuts it.
test "the server agrees with the grid when a reel is corrected again and again" (
  rounds: Measurings,
  last: Knives,
) with scenarios {
  set_time_limit(120s)
  with_server(() => {
    var model = register_reels()
    for round in rounds {
      if round.first is some(step) { model.take_step(step) }
      if round.mistake is some((reel, across, along)) {
        earlier = model.flaws.size
        model.take_step(:flag(reel, across, along))
        if model.flaws.size > earlier { model.take_step(:clear(u8(earlier))) }
      }

      for reel in 0..2 { model.correct(reel, round.width, round.length) }
      model.expect_same_reels()
    }

    for reel in 0..2 { model.cut(reel, last) }
    model.expect_same_rolls()
    model.expect_same_defects(2)
  })
}

// It picks one of the newest rolls, which may be released before it's cut.
data Round { roll: Small, released_from: Small?, knives: Knives, then: Step }
type Rounds = List<Round> where it.size <= 8

// Work that's drawn freely seldom cuts a roll that it has released, so this does it in most rounds.
test "the server agrees with the grid when rolls are released and cut again" (
  first: Knives,
  rounds: Rounds,
) with scenarios {
  set_time_limit(120s)
  with_server(() => {
    var model = register_reels()
    for inset in 0..3 { model.flag_patch(0, inset, 0, side - inset, side - inset) }
    model.cut(0, Knives { ..first, trim: 0 })
    for round in rounds {
      roll_count = model.sheets.size - reels.size
      pick = roll_count - 1 - round.roll % roll_count
      if round.released_from is some(flaw) { model.release(u8(flaw), u8(pick)) }
      model.cut(reels.size + pick, round.knives)
      model.take_step(round.then)
      model.expect_same_rolls()
    }

    for pick in 0..model.flaws.size {
      model.expect_same_search(
        Filters { reel: none, status: none, is_held: none, can_ship: none, held_by: u8(pick) },
        3,
      )
    }

    model.expect_same_defects(2)
  })
}

// Both reels get rolls of each status, held and free, and the two reels' rolls alternate in age.
fn busy_mill() -> Model {
  var model = register_reels()
  for reel in 0..2 {
    model.cut(reel, Knives { along: 0, across: 0b11111, trim: 0 })
  }

  for reel in 0..2 {
    first = 2 + reel * side
    for roll in [0, 1] {
      model.cut(first + roll, Knives { along: 0b100, across: 0, trim: 0 })
      model.take_step(:ship(u8(first + 2 + roll)))
    }

    // These are in a roll that was cut, one that has shipped and one in stock. The last is cleared.
    for across in [0, 2, 4, 5] { model.take_step(:flag(reel, across, 0)) }
    model.take_step(:clear(u8(model.flaws.size - 1)))
  }

  model.cut(2 + 4, Knives { along: 0b1, across: 0, trim: 0 })

  // A band crosses reel B's last three rolls. One is released, and so is another that's then cut.
  model.flag_patch(1, 3, 2, 3, 2)
  for roll in [side + 3, side + 5] { model.release(8, u8(roll)) }
  model.cut(2 + side + 5, Knives { along: 0b100, across: 0, trim: 0 })
  model
}

// Generated searches mostly find nothing once they have a few filters, so this tries them all.
test "every combination of filters agrees with the grid, page by page" with scenarios {
  set_time_limit(120s)
  with_server(() => {
    model = busy_mill()
    model.expect_same_rolls()
    model.expect_same_defects(3)

    either: List<Bool?> = [none, true, false]
    picks: List<u8?> = [none, 0, 1, 2, 3, 6, 8]
    reel_choices: List<ReelIndex?> = [none, 0, 1]
    statuses: List<Status?> = [none, :in_stock, :cut, :shipped]
    for reel in reel_choices {
      for status in statuses {
        for is_held in either {
          for can_ship in either {
            for held_by in picks {
              filters = Filters { reel, status, is_held, can_ship, held_by }
              for limit in [1, 3] { model.expect_same_search(filters, limit) }
            }
          }
        }
      }
    }
  })
}
