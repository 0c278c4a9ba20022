// These break each rule in `State.rules` on purpose. The routes never do, so nothing else would
// notice if a rule were weakened.

const signed = Stamp { by: "pat", at: Moment.epoch() }
const reel = Reel { width_mm: 100, length_mm: 1000, registered: signed }
const cut = Cut { trim: [], recorded: signed }
const roll = Roll { source: Source { reel: "CUT", roll: "OLD" }, area: reel.area(), customer: none }

const defect = Defect {
  reel: "A",
  position: Position { across: 5, along: 5 },
  description: "",
  flagged: signed,
}

const release = Release { order: "1", reason: "sound", released: signed }

// Reel A is whole, and reel CUT has become roll OLD and then roll 1.
fn sample() -> State {
  var state = State {}
  state.reels.put("A", reel)
  state.reels.put("CUT", Reel { ..reel, cut })
  state.rolls.put("OLD", Roll { ..roll, source: Source { reel: "CUT" }, fate: :cut(cut) })
  state.rolls.put("1", roll)
  state.defects.put("open", defect)
  state.defects.put("cleared", Defect { ..defect, cleared: signed })
  state
}

// The first rule that someone in this job breaks by editing the sample, or "" if there's none.
fn broken_by(job: Job, change: fn(edit State)) -> Text { broken_in(sample(), job, change) }

fn broken_in(before: State, job: Job, change: fn(edit State)) -> Text {
  var after = copy before, tx = saved_state.fake_tx("pat", Moment.epoch(), job.role)
  change(edit after)
  saved_state.run_rules(before, after, edit tx)
  if tx.broken_rule is some(broken) { "{broken.text()}" } else { "" }
}

fn expect_only(allowed: Job, change: fn(edit State)) {
  for job in Job.all {
    expected = if job == allowed { "" } else { "each change is made by someone whose job it is" }
    expect broken_by(job, change) == expected
  }
}

test "a reel's record is never rewritten" {
  rule = "a reel's record is never rewritten"
  expect broken_by(:planner, state => state.reels.remove("A")) == rule
  expect broken_by(:planner, state => state.reels.put("A", Reel { ..reel, width_mm: 99 })) == rule
  expect broken_by(:planner, state => state.reels.put("CUT", reel)) == rule
}

const correction = Correction { was_width_mm: 100, was_length_mm: 1000, corrected: signed }

// Gives a reel of the sample a new size, and records the one that it had.
fn resize(edit state: State, id: Str, width_mm: Extent, length_mm: Extent) {
  state.reels.put(id, Reel { ..state.reel(id), width_mm, length_mm })
  state.corrections.put((id, 0), correction)
}

test "a correction changes just the size of an uncut reel" {
  rule = "a reel's record is never rewritten"
  expect broken_by(:planner, state => resize(edit state, "A", 99, 1001)) == ""
  expect broken_by(:planner, state => resize(edit state, "CUT", 99, 1001)) == rule
  for changed in [
    Reel { ..reel, cut },
    Reel { ..reel, registered: Stamp { ..signed, by: "pia" } },
  ] {
    expect broken_by(:planner, state => {
      state.reels.put("A", changed)
      resize(edit state, "A", 99, 1001)
    }) == rule
  }
}

test "a correction records the size that it replaced, and is never rewritten" {
  rule = "a correction records the size that it replaced, and is never rewritten"
  for (number, wrong) in [
    (0, Correction { ..correction, was_width_mm: 99 }),
    (0, Correction { ..correction, was_length_mm: 1001 }),
    (0, Correction { ..correction, corrected: Stamp { ..signed, by: "pia" } }),
    (0, Correction { ..correction, corrected: Stamp { ..signed, at: signed.at + 1s } }),
    (1, correction),
  ] {
    expect broken_by(:planner, state => {
      resize(edit state, "A", 99, 1001)
      state.corrections.put(("A", number), wrong)
    }) == rule
  }

  for id in ["A", "CUT", "MISSING"] {
    expect broken_by(:planner, state => state.corrections.put((id, 0), correction)) == rule
  }

  var before = sample()
  resize(edit before, "A", 99, 1001)
  expect broken_in(before, :planner, state => state.corrections.remove(("A", 0))) == rule
  expect broken_in(before, :planner, state => {
    state.corrections.put(("A", 0), Correction { ..correction, was_width_mm: 98 })
  }) == rule
}

test "a corrected reel still has all of its open defects" {
  rule = "a corrected reel still has all of its open defects"
  var before = sample()
  expect broken_in(before, :planner, state => resize(edit state, "A", 6, 6)) == ""
  expect broken_in(before, :planner, state => resize(edit state, "A", 5, 6)) == rule
  expect broken_in(before, :planner, state => resize(edit state, "A", 6, 5)) == rule

  before.defects.remove("open")
  expect broken_in(before, :planner, state => resize(edit state, "A", 1, 1)) == ""
}

test "a roll only changes by leaving stock" {
  rule = "a roll only changes by leaving stock"
  expect broken_by(:planner, state => state.rolls.put("OLD", roll)) == rule
  expect broken_by(:planner, state => state.rolls.put("2", Roll { ..roll, fate: :cut(cut) }))
    == rule
  expect broken_by(:planner, state => state.rolls.remove("1")) == rule
  expect broken_by(:planner, state => state.rolls.put("1", Roll { ..roll, customer: "Bo" })) == rule
}

test "a defect only changes by being cleared" {
  rule = "a defect only changes by being cleared"
  expect broken_by(:inspector, state => state.defects.put("cleared", defect)) == rule
  expect broken_by(:inspector, state => state.defects.remove("open")) == rule
  expect broken_by(:inspector, state => state.defects.put("open", Defect { ..defect, reel: "CUT" }))
    == rule
  expect broken_by(:inspector, state => state.defects.put("open", Defect { ..defect, width_mm: 2 }))
    == rule
}

test "a new defect is open, and lies on its reel" {
  rule = "a new defect is open, and lies on its reel"
  for new in [
    Defect { ..defect, cleared: signed },
    Defect { ..defect, reel: "MISSING" },
    Defect { ..defect, position: Position { across: 100, along: 0 } },
    Defect { ..defect, position: Position { across: 0, along: 1000 } },
    Defect { ..defect, width_mm: 96 },
    Defect { ..defect, length_mm: 996 },
  ] {
    expect broken_by(:inspector, state => state.defects.put("new", new)) == rule
  }

  corner = Defect { ..defect, position: Position { across: 99, along: 999 } }
  expect broken_by(:inspector, state => state.defects.put("new", corner)) == ""
  to_the_corner = Defect { ..defect, width_mm: 95, length_mm: 995 }
  expect broken_by(:inspector, state => state.defects.put("new", to_the_corner)) == ""
}

// Adds two defects in roll 1, which has been released from one of them.
fn sample_with_holds() -> State {
  var state = sample()
  for id in ["holding", "lifted"] { state.defects.put(id, Defect { ..defect, reel: "CUT" }) }
  state.releases.put(("1", "lifted"), release)
  state
}

test "a release is never rewritten" {
  (rule, before) = ("a release is never rewritten", sample_with_holds())
  expect broken_in(before, :inspector, state => state.releases.remove(("1", "lifted"))) == rule
  expect broken_in(before, :inspector, state => state.releases.put(("1", "lifted"), Release {
    ..release,
    reason: "fine",
  })) == rule
}

test "a release is of an uncut roll that its defect held" {
  (roll_id, defect_id) =
    each(("OLD", "holding"), ("missing", "holding"), ("1", "missing"), ("1", "open"))
  expect broken_in(
    sample_with_holds(),
    :inspector,
    state => state.releases.put((roll_id, defect_id), release),
  ) == "a release is of an uncut roll that its defect held"
}

test "only an inspector releases a roll" {
  job = each(Job.all)
  expect broken_in(sample_with_holds(), job, state => state.releases.put(("1", "holding"), release))
    == if job is :inspector { "" } else { "each change is made by someone whose job it is" }
}

fn mark_shipped(edit state: State) {
  state.rolls.put("1", Roll { ..roll, fate: :shipped(signed) })
}

test "a held roll doesn't ship" {
  expect broken_by(:clerk, state => {
    state.defects.put("new", Defect { ..defect, reel: "CUT" })
    mark_shipped(edit state)
  }) == "a held roll doesn't ship"
}

// Saves a cut of reel A, which is 100 wide, whose pieces each have these bounds across it.
fn save_cut(edit state: State, rolls: [(Int, Int)], trim: [(Int, Int)]) {
  state.reels.put("A", Reel {
    ..reel,
    cut: Cut { trim: trim.map(bounds => strip(bounds)), recorded: signed },
  })

  for index, bounds in rolls {
    state.rolls.put("A{index}", Roll { ..roll, source: Source { reel: "A" }, area: strip(bounds) })
  }
}

fn strip(bounds: (Int, Int)) -> Area {
  Area { ..reel.area(), across: paper.Span { from: bounds.0, to: bounds.1 } }
}

test "rolls and trim add up exactly to what was cut" {
  rule = "rolls and trim add up exactly to what was cut"
  expect broken_by(:planner, state => save_cut(edit state, [(0, 90)], [(90, 100)])) == ""
  expect broken_by(:planner, state => save_cut(edit state, [(0, 90)], [(91, 100)])) == rule
  expect broken_by(:planner, state => save_cut(edit state, [(0, 90)], [(89, 99)])) == rule
  expect broken_by(:planner, state => save_cut(edit state, [(0, 90)], [(91, 101)])) == rule
  expect broken_by(:planner, state => save_cut(edit state, [], [])) == rule

  // A roll that's cut into nothing, one added to an old cut, and one from an uncut reel.
  expect broken_by(:planner, state => state.rolls.put("1", Roll { ..roll, fate: :cut(cut) }))
    == rule
  expect broken_by(:planner, state => state.rolls.put("2", roll)) == rule
  expect broken_by(:planner, state => state.rolls.put("2", Roll {
    ..roll,
    source: Source { reel: "A" },
  })) == rule
}

test "a roll can't come from a roll that's missing, in stock or on another reel" {
  (reel_id, parent) = each(("CUT", "missing"), ("CUT", ""), ("CUT", "1"), ("A", "OLD"))
  stray = Roll { ..roll, source: Source { reel: reel_id, roll: parent } }
  expect broken_by(:planner, state => state.rolls.put("2", stray))
    == "rolls and trim add up exactly to what was cut"
}

test "each change is made by someone whose job it is" {
  expect_only(:planner, state => state.reels.put("B", reel))
  expect_only(:planner, state => resize(edit state, "A", 99, 1001))
  expect_only(:planner, state => save_cut(edit state, [(0, 100)], []))
  expect_only(:clerk, state => mark_shipped(edit state))
  expect_only(:inspector, state => state.defects.put("new", defect))
  expect_only(:inspector, state => state.defects.put("open", Defect { ..defect, cleared: signed }))
}

test "a reel has at most 10,000 open defects" {
  var state = sample(), tx = saved_state.fake_tx("ida", Moment.epoch())
  for _ in 0..10_000 {
    _ = state.flag_defect(edit tx, "CUT", defect.position, 1, 1, "")
  }

  expect state.flag_defect(edit tx, "CUT", defect.position, 1, 1, "") fails error.Error {
    status: 409,
    ..,
  }

  _ = state.flag_defect(edit tx, "A", defect.position, 1, 1, "")
}
