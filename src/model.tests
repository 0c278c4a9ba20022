// Runs generated work on both the server and a plain model of the spec. The model has no positions
// to compare: a roll is a grid of named squares of paper, and a cut slices the grid.
import json
import server/scenarios { kill, start }
import ./mill { add_reel, clear, clerk, cut, flag, roll_ids, section, ship, with_server }
import ./slitting

const side = 6
const reels = ["A", "B"]

type Small = Int where 0 <= it < side
type ReelIndex = Int where 0 <= it < 2

// Where to cut a line of squares, as a bit for each gap. It's the same for the strips that are
// trim.
data Knives { along: u8, across: u8, trim: u8 }

type Step =
  | cut(pick: u8, knives: Knives)
  | flag(reel: ReelIndex, across: Small, along: Small)
  | clear(pick: u8)
  | ship(pick: u8)
  | crash

type Steps = List<Step> where it.size <= 16

data Sheet { path: Text, is_roll: Bool, rows: List<List<Text>>, status: Text = "in_stock" }
data Flaw { id: Text, square: Text, is_open: Bool = true }
data Model { sheets: List<Sheet> = [], flaws: List<Flaw> = [] }

fn square(reel: Str, across: Int, along: Int) -> Text { "{reel} {across} {along}" }
fn has_bit(bits: u8, index: Int) -> Bool { ((bits >> (index % 8)) & 1) == 1 }

fn runs(size: Int, gaps: u8) -> List<(Int, Int)> {
  var found = List<(Int, Int)>(), first = 0
  for end in 1..=size {
    if end == size or has_bit(gaps, end - 1) {
      found.push((first, end))
      first = end
    }
  }

  found
}

fn Model.held_by(self, sheet: Sheet) -> List<Text> {
  holding = @flaws.filter(flaw => flaw.is_open and sheet.rows.any(row => row.has(flaw.square)))
  holding.map(flaw => flaw.id)
}

fn Model.can_ship(self, sheet: Sheet) -> Bool {
  sheet.status == "in_stock" and @held_by(sheet).is_empty()
}

fn Model.cut(edit self, index: Int, knives: Knives) {
  sheet = copy @sheets[index]
  var sections = List<slitting.Section>(), grids = List<List<List<Text>>>()
  for (top, bottom) in runs(sheet.rows.size, knives.along) {
    var strips = List<slitting.Strip>()
    for (left, right) in runs(sheet.rows[0].size, knives.across >> top) {
      if has_bit(knives.trim, top + left) {
        strips.push(mill.trim(right - left))
      } else {
        strips.push(mill.roll(right - left))
        grids.push(sheet.rows[top..bottom].map(row => copy row[left..right]))
      }
    }

    sections.push(section(bottom - top, strips))
  }

  reply = cut(sheet.path, sections)
  expect reply.status() == if sheet.status == "in_stock" { 201 } else { 409 }
  if reply.status() != 201 { return }

  ids = roll_ids(reply)
  expect ids.size == grids.size
  @sheets[index].status = "cut"
  for at, id in ids {
    @sheets.push(Sheet { path: "/rolls/{id}", is_roll: true, rows: grids[at] })
  }
}

fn Model.take_step(edit self, step: Step) {
  match step {
    :cut(pick, knives) => @cut(Int(pick) % @sheets.size, knives)
    :flag(reel, across, along) => {
      id = flag(reels[reel], across, along).text_at("id")
      @flaws.push(Flaw { id, square: square(reels[reel], across, along) })
    }
    :clear(pick) => if not @flaws.is_empty() {
      edit flaw = @flaws[Int(pick) % @flaws.size]
      expect clear(flaw.id).status() == if flaw.is_open { 200 } else { 409 }
      flaw.is_open = false
    }
    :ship(pick) => {
      index = Int(pick) % @sheets.size
      if not @sheets[index].is_roll { return }
      is_free = @can_ship(@sheets[index])
      expect ship(@sheets[index].path.trim_prefix("/rolls/")).status()
        == if is_free { 200 } else { 409 }
      if is_free { @sheets[index].status = "shipped" }
    }
    :crash => {
      kill()
      start([])
    }
  }
}

data Listed {
  id: Text,
  width_mm: Int,
  length_mm: Int,
  status: Text,
  held_by: List<Text>,
  can_ship: Bool,
}

data Listing is json.Json { items: List<Listed> }

fn Model.expect_same_rolls(self) {
  expected = @sheets.filter(sheet => sheet.is_roll).map(sheet => Listed {
    id: sheet.path.trim_prefix("/rolls/"),
    width_mm: sheet.rows[0].size,
    length_mm: sheet.rows.size,
    status: sheet.status,
    held_by: @held_by(sheet),
    can_ship: @can_ship(sheet),
  })

  expect json.decode<Listing>(clerk().get("/rolls?limit=200").body).items == expected
  expect roll_ids(clerk().get("/rolls?limit=200&can_ship=true"), "items")
    == expected.filter(roll => roll.can_ship).map(roll => roll.id)
}

test "the server agrees with a grid of paper squares" (first: Knives, steps: Steps) with scenarios {
  set_time_limit(120s)
  with_server(() => {
    var model = Model {}
    for reel in reels {
      _ = add_reel(reel, side, side)
      rows =
        List.filled_by(side, along => List.filled_by(side, across => square(reel, across, along)))
      model.sheets.push(Sheet { path: "/reels/{reel}", is_roll: false, rows })
    }

    model.cut(0, first)  // so that even a short run has rolls to work on
    for step in steps {
      model.take_step(step)
      model.expect_same_rolls()
    }
  })
}
