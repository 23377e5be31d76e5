// These tests break each rule in `State.rules` on purpose. The routes never do, so nothing else
// would notice if a rule were weakened or removed.

// Returns whether the rules let `press` make this edit, when Ann has one volume, whose id is "0".
fn is_allowed(press: Str, make_edit: fn(edit State)) -> Bool {
  var before = State {}
  add_volume(edit before, "ann", 0)
  is_allowed_after(before, press, make_edit)
}

fn is_allowed_after(before: State, press: Str, make_edit: fn(edit State)) -> Bool {
  var after = copy before, tx = saved_state.fake_tx(press, Moment.epoch())
  make_edit(edit after)
  saved_state.run_rules(before, after, edit tx)
  tx.broken_rule is none
}

fn add_volume(edit state: State, press: Str, number: Int) {
  state.volumes.put((press, "{number}"), Private(press, Volume { title: "Cairo" }))
}

fn add_chapter(edit state: State, press: Str) {
  chapter = Chapter { title: "One", author: "", text: "", references: [], bytes: 0, version: 1 }
  state.chapters.put((press, "0", 1), Private(press, chapter))
}

test "a press can change only its own rows" {
  expect is_allowed("ann", state => state.volumes.remove(("ann", "0")))
  expect not is_allowed("bo", state => state.volumes.remove(("ann", "0")))
  expect not is_allowed("bo", state => add_volume(edit state, "ann", 1))
  expect not is_allowed("bo", state => state.sheets.put("ann", Private("bo", SavedSheet {})))
  expect not is_allowed("bo", state => add_chapter(edit state, "ann"))

  planted = Private("ann", Volume { title: "Cairo" })
  expect not is_allowed("bo", state => state.volumes.insert(("bo", "1"), planted))
}

fn add_merge(edit state: State, revision: Int) {
  committed = Committed { revision, committed_at: Moment.epoch(), chapters: [1], bibliography: [] }
  state.merges.put(("ann", "0"), Private("ann", committed))
  add_revised(edit state, "{revision}")
}

fn add_revised(edit state: State, text: Str) {
  state.revised.put(("ann", "0", 1), Private("ann", Revised {
    title: "One",
    author: "",
    text,
    citations: [],
  }))
}

test "nothing in a volume changes while it stays committed" {
  expect is_allowed("ann", state => add_merge(edit state, 1))
  expect not is_allowed("bo", state => add_merge(edit state, 1))

  var before = State {}
  add_volume(edit before, "ann", 0)
  add_merge(edit before, 1)
  expect is_allowed_after(before, "ann", state => state.remove_merge(("ann", "0")))
  expect not is_allowed_after(before, "ann", state => add_merge(edit state, 2))
  expect not is_allowed_after(before, "ann", state => add_revised(edit state, "other"))
  expect not is_allowed_after(before, "ann", state => add_chapter(edit state, "ann"))
  expect not is_allowed_after(before, "ann", state => state.volumes.remove(("ann", "0")))
}

test "a press has at most 500 volumes" {
  expect is_allowed("ann", state => for i in 1..500 { add_volume(edit state, "ann", i) })
  expect not is_allowed("ann", state => for i in 1..501 { add_volume(edit state, "ann", i) })
}

test "a removed member's rows are deleted, and nobody else's are" {
  var state = State {}, tx = saved_state.fake_tx("ann", Moment.epoch())
  for press in ["ann", "bo"] { add_volume(edit state, press, 0) }
  state.sheets.put("ann", Private("ann", SavedSheet {}))
  add_chapter(edit state, "ann")
  add_merge(edit state, 1)
  state.remove_member(edit tx, "ann")
  expect state.volumes.size() == 1 and state.volumes.has(("bo", "0"))
  expect state.sheets.size() == 0 and state.chapters.size() == 0
  expect state.merges.size() == 0 and state.revised.size() == 0
}
