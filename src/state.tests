// These tests break each rule in `State.rules` on purpose. The routes never do, so nothing else
// would notice if a rule were weakened or removed.

// Returns whether the rules let `press` make this edit, when Ann has one volume, whose id is "0".
fn is_allowed(press: Str, make_edit: fn(edit State)) -> Bool {
  var before = State {}
  add_volume(edit before, "ann", 0)
  is_allowed_after(before, press, make_edit)
}

fn is_allowed_after(before: State, press: Str, make_edit: fn(edit State)) -> Bool {
  broken(before, press, make_edit) is none
}

// Returns the first rule that the edit breaks.
fn broken(before: State, press: Str, make_edit: fn(edit State)) -> Text? {
  var after = copy before, tx = saved_state.fake_tx(press, Moment.epoch())
  make_edit(edit after)
  saved_state.run_rules(before, after, edit tx)
  tx.broken_rule.map(rule => "{rule}")
}

fn add_volume(edit state: State, press: Str, number: Int) {
  state.volumes.put((press, "{number}"), Private(press, Volume { title: "Cairo" }))
}

fn set_changes(edit state: State, changes: Int) {
  state.volumes.put(("ann", "0"), Private("ann", Volume { title: "Cairo", changes }))
}

fn set_style_changes(edit state: State, changes: Int) {
  state.sheets.put("ann", Private("ann", SavedSheet { changes }))
}

fn add_chapter(edit state: State, press: Str) {
  chapter = Chapter { title: "One", author: "", text: "", references: [], bytes: 0, version: 1 }
  state.chapters.put((press, "0", 1), Private(press, chapter))
}

fn add_roster(edit state: State, press: Str) {
  state.rosters.put((press, "0"), Private(press, Roster { people: [] }))
}

test "a press can change only its own rows" {
  expect is_allowed("ann", state => state.volumes.remove(("ann", "0")))
  expect not is_allowed("bo", state => state.volumes.remove(("ann", "0")))
  expect not is_allowed("bo", state => add_volume(edit state, "ann", 1))
  expect not is_allowed("bo", state => state.sheets.put("ann", Private("bo", SavedSheet {})))
  expect not is_allowed("bo", state => add_chapter(edit state, "ann"))
  expect not is_allowed("bo", state => add_roster(edit state, "ann"))

  planted = Private("ann", Volume { title: "Cairo" })
  expect not is_allowed("bo", state => state.volumes.insert(("bo", "1"), planted))
}

fn add_merge(edit state: State, revision: Int) {
  committed = Committed { revision, committed_at: Moment.epoch(), chapters: [1], bibliography: [] }
  state.merges.put(("ann", "0"), Private("ann", committed))
  add_revised(edit state, "{revision}")
}

fn add_revised(edit state: State, text: Str) {
  state.revised.put(("ann", "0", 1), Private("ann", Revised {
    title: "One",
    author: "",
    text,
    citations: [],
  }))
}

test "nothing in a volume changes while it stays committed" {
  expect is_allowed("ann", state => add_merge(edit state, 0))
  expect not is_allowed("bo", state => add_merge(edit state, 0))

  var before = State {}
  add_volume(edit before, "ann", 0)
  add_merge(edit before, 0)
  expect is_allowed_after(before, "ann", state => {
    state.remove_merge(("ann", "0"))
    set_changes(edit state, 1)
  })

  rule = "nothing in a volume changes while it stays committed"
  expect broken(before, "ann", state => add_merge(edit state, 2)) == rule
  expect broken(before, "ann", state => add_revised(edit state, "other")) == rule
  expect broken(before, "ann", state => add_chapter(edit state, "ann")) == rule
  expect broken(before, "ann", state => add_roster(edit state, "ann")) == rule
  expect broken(before, "ann", state => state.volumes.remove(("ann", "0"))) == rule
}

// Ann's volume is at revision 5.
fn edited_state() -> State {
  var state = State {}
  set_changes(edit state, 3)
  set_style_changes(edit state, 2)
  state
}

test "each edit or reopening raises the revision" {
  var before = edited_state()
  expect is_allowed_after(before, "ann", state => set_style_changes(edit state, 3))
  expect is_allowed_after(before, "ann", state => {
    add_chapter(edit state, "ann")
    set_changes(edit state, 4)
  })

  rule = "each edit or reopening raises the revision"
  renamed = Private("ann", Volume { title: "Giza", changes: 3 })
  restyled = Private("ann", SavedSheet { sheet: Sheet { ignored_prefixes: ["al-"] }, changes: 2 })
  expect broken(before, "ann", state => add_chapter(edit state, "ann")) == rule
  expect broken(before, "ann", state => add_roster(edit state, "ann")) == rule
  expect broken(before, "ann", state => state.volumes.put(("ann", "0"), renamed)) == rule
  expect broken(before, "ann", state => set_changes(edit state, 2)) == rule
  expect broken(before, "ann", state => state.sheets.put("ann", restyled)) == rule
  expect broken(before, "ann", state => state.sheets.remove("ann")) == rule

  add_chapter(edit before, "ann")
  expect broken(before, "ann", state => state.chapters.remove(("ann", "0", 1))) == rule
  add_merge(edit before, 5)
  expect broken(before, "ann", state => state.remove_merge(("ann", "0"))) == rule
}

test "a merge is saved only at the volume's revision" {
  expect is_allowed_after(edited_state(), "ann", state => add_merge(edit state, 5))

  rule = "a merge is saved only at the volume's revision"
  expect broken(edited_state(), "ann", state => add_merge(edit state, each(3, 4, 6))) == rule
  expect broken(State {}, "ann", state => add_merge(edit state, 0)) == rule
  expect broken(edited_state(), "ann", state => {
    set_changes(edit state, 4)
    add_merge(edit state, each(5, 6))
  }) == rule
}

test "a press has at most 500 volumes" {
  expect is_allowed("ann", state => for i in 1..500 { add_volume(edit state, "ann", i) })
  expect not is_allowed("ann", state => for i in 1..501 { add_volume(edit state, "ann", i) })
}

test "a removed member's rows are deleted, and nobody else's are" {
  var state = State {}, tx = saved_state.fake_tx("ann", Moment.epoch())
  for press in ["ann", "bo"] { add_volume(edit state, press, 0) }
  state.sheets.put("ann", Private("ann", SavedSheet {}))
  add_chapter(edit state, "ann")
  add_merge(edit state, 1)
  add_roster(edit state, "ann")
  state.remove_member(edit tx, "ann")
  expect state.volumes.size() == 1 and state.volumes.has(("bo", "0"))
  expect state.sheets.size() == 0 and state.chapters.size() == 0
  expect state.merges.size() == 0 and state.revised.size() == 0 and state.rosters.size() == 0
}
