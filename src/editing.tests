// Follows a volume through drawn edits on the real server, beside a plain model of it, and reads
// each book that it commits.
import json
import server/scenarios { Reply, TestClient, kill, start }
import ./books { Sent, expect_labels_lead_to_entries, expect_revised }
import ./review { Review, ShownCitation }
import ./rewrite { Revised }
import ./samples { ordering_json, roster_of, sheet_json }
import ./scenes { add_volume, approval_of, review_of, sign_up, with_server }
import ./state { Committed }
import ./writer { Plan, Team, Works }

type Number = Int where 1 <= it <= 3

// The last one takes two names for one by mistake, which changes the citations' candidates.
table Sheet | body: Text {
  house     | sheet_json
  ordering  | ordering_json
  sparse    | `{"equivalents": [{"print": "Hussein", "spellings": ["Husayn"]}]}`
  mistaken  | `{"equivalents": [{"spellings": ["Husayn", "Hussein", "Mahfouz", "Mahfuz"]}]}`
}

const people: [Str] = ["Mahfouz, Naguib = Mahfuz, N.", "Husayn, Ahmad = Hussein, A. @2"]

type Step =
  | send(Number, Plan)
  | imitate(Number, Number)  // The second chapter cites what the first does, in other spellings.
  | relist(Number, Works)    // The text stays, and the uncited references change.
  | withdraw(Number)
  | merge_team(Team)
  | split_team(Team)
  | answer
  | restyle(Sheet)
  | list_people(Bool)  // or else an empty list
  | review
  | commit  // the last review, however old it is
  | finish  // Rule on and answer all that's open, review, and commit.
  | reopen
  | crash

type Steps = List<Step> where it.size <= 12

data Held { plan: Plan, sent: Sent }

type Model {
  press: TestClient,
  volume: Text,
  chapters: Map<Int, Held> = Map(),
  marks: Map<Int, Text> = Map(),       // of every reference that has had an id
  merged_into: Map<Int, Int> = Map(),  // of those that are in the volume now
  reviewed: Review,
  is_stale: Bool = false,
  orders_years: Bool = false,
  book: List<Text>? = none,  // what was served when it was committed
}

fn Model.apply(edit self, step: Step) {
  match step {
    :send(number, plan) => @send(number, plan)
    :imitate(from, to) => if @chapters.get(from)?.plan is some(plan) {
      @send(to, Plan { ..plan, has_other_spellings: not plan.has_other_spellings })
    }
    :relist(number, uncited) => if @chapters.get(number)?.plan is some(plan) {
      @send(number, Plan { ..plan, uncited })
    }
    :withdraw(number) => if @chapters.has(number) and @took(@press.delete(@path(number))) {
      _ = @chapters.swap_remove(number)
      @forget_unlisted()
    }
    :merge_team(team) => @rule(@same_works(@ids_of(team)))
    :split_team(team) => @rule(@ids_of(team).map(id => [id]))
    :answer => if @review().queries.last() is some(query) { @answer(query) }
    :restyle(sheet) => {
      expect @press.put("/style", sheet.body).status() == 204
      @orders_years = sheet is :ordering
      @is_stale = true
    }
    :list_people(has_any) => {
      list = roster_of(people.first_items(if has_any { people.size } else { 0 }))
      _ = @took(@press.put("{@volume}/people", json.encode(list)))
    }
    :review => @read_review()
    :commit => @commit()
    :finish => @finish()
    :reopen => @reopen()
    :crash => {
      kill()
      start([])
    }
  }
}

fn Model.path(self, number: Int) -> Text { "{@volume}/chapters/{number}" }

// Whether the server took this change, as it has to unless the volume is committed.
fn Model.took(edit self, reply: Reply) -> Bool {
  if @book is not none {
    expect reply.text_at("error") == "committed"
    return false
  }

  expect reply.status() is 200 | 204
  @is_stale = true
  true
}

fn Model.send(edit self, number: Int, take plan: Plan) {
  // If the words are the same, then so is what the author meant by them.
  earlier = @chapters.get(number)
  if earlier is some(held) and held.sent.written.manuscript.text == plan.write().manuscript.text {
    plan = Plan { ..held.plan, uncited: plan.uncited }
  }

  written = plan.write()
  reply = @press.put(@path(number), json.encode(written.manuscript))
  if not @took(reply) { return }

  ids = json.decode<List<Int>>(reply.json_at("reference_ids"))
  for at, reference in written.manuscript.references {
    if earlier?.sent is some(was)
        and was.written.manuscript.references.find(reference) is some(same) {
      expect ids[at] == was.ids[same]
    } else {
      expect not @marks.has(ids[at])
      @marks[ids[at]] = written.works[at].mark()
      @merged_into[ids[at]] = ids[at]
    }
  }

  @chapters[number] = Held { plan, sent: Sent { written, ids } }
  @forget_unlisted()
}

// References that were merged into one that's gone stand alone again.
fn Model.forget_unlisted(edit self) {
  listed = @chapters.values().flat_map(held => held.sent.ids)
  @merged_into = Map.of(listed, id => {
    kept = @merged_into.get(id) else panic("each reference is in the model")
    (id, if listed.has(kept) { kept } else { id })
  })
}

fn Model.ids_of(self, team: Team) -> List<Int> {
  @merged_into.keys().filter(id => @mark(id).starts_with("<{team.name} "))
}

fn Model.mark(self, id: Int) -> Text { @marks.get(id) else panic("each reference has a mark") }

fn Model.same_works(self, ids: [Int]) -> List<List<Int>> { ids.group_by(id => @mark(id)).values() }

fn Model.rule(edit self, works: [List<Int>]) {
  ruling = json.object().put("works", works).finish()
  if not @took(@press.post("{@volume}/rulings", ruling)) { return }
  for work in works {
    for id in work { @merged_into[id] = work[0] }
  }
}

fn Model.answer(edit self, query: ShownCitation) {
  held = @chapters.get(query.chapter) else panic("a query is in a chapter")
  answer = if held.sent.answer(query) is some(id) {
    "\"cites\": [\{\"at\": {query.at}, \"reference\": {id}}]"
  } else {
    "\"not_citations\": [{query.at}]"
  }

  _ = @took(
    @press.post("{@path(query.chapter)}/answers", "\{\"version\": {query.version}, {answer}}")
  )
}

fn Model.review(self) -> Review { review_of(@press, @volume) }

fn Model.read_review(edit self) {
  @reviewed = @review()
  @is_stale = false
}

fn Model.finish(edit self) {
  if @book is not none { @reopen() }

  open = @review()
  for proposal in open.proposals.filter(each => not each.is_ruled) {
    marks = proposal.references.map(each => @mark(each.id))
    @rule(@same_works(@merged_into.keys().filter(id => marks.has(@mark(id)))))
  }

  // Dismissing a page may raise a query about the number after it.
  var queries = open.queries
  while not queries.is_empty() {
    for query in queries { @answer(query) }
    queries = @review().queries
  }

  @read_review()
  @commit()
  expect @book is not none
}

fn Model.commit(edit self) {
  reply = @press.post("{@volume}/merge", approval_of(@reviewed.revision))
  if @book is not none {
    expect reply.text_at("error") == "committed"
  } else if @is_stale {
    expect reply.text_at("error") == "stale_revision"
  } else if not @reviewed.proposals.all(proposal => proposal.is_ruled) {
    expect reply.text_at("error") == "open_proposal" and not @reviewed.is_ready
  } else if not @reviewed.queries.is_empty() {
    expect reply.text_at("error") == "open_query" and not @reviewed.is_ready
  } else {
    expect reply.status() == 201 and @reviewed.is_ready
    @read_book()
    @book = @served()
  }
}

fn Model.read_book(self) {
  committed = json.decode<Committed>(@press.get("{@volume}/merge").body)
  expect committed.revision == @reviewed.revision
    and committed.bibliography == @reviewed.bibliography
  expect committed.chapters == @chapters.keys().sorted()
  expect_labels_lead_to_entries(committed.bibliography)
  for number in 1..=3 {
    reply = @press.get("{@volume}/merge/chapters/{number}")
    if @chapters.get(number) is some(held) {
      revised = json.decode<Revised>(reply.body)
      expect_revised(held.sent, revised, committed.bibliography, @orders_years)
    } else {
      expect reply.status() == 404
    }
  }
}

// All of the book that can be fetched.
fn Model.served(self) -> List<Text> {
  replies = ["", "/chapters/1", "/chapters/2", "/chapters/3"].map(
    part => @press.get("{@volume}/merge{part}")
  )
  replies.filter(reply => reply.status() != 404).map(reply => copy reply.body)
}

// Her rulings and answers outlast it.
fn Model.reopen(edit self) {
  before = @review()
  expect @press.delete("{@volume}/merge").status() == if @book is none { 404 } else { 204 }
  if @book is none { return }

  @is_stale = true
  @book = none
  expect Review { ..@review(), revision: before.revision } == before
  @commit()  // a late repeat, which mustn't undo this
}

fn Model.expect_agreement(self) {
  expect @served() == (@book else [])

  // The entries have each reference once, and together only as she has ruled.
  entries = @review().bibliography.map(entry => entry.references.sorted())
  works = @merged_into.keys().sorted().group_by(id => @merged_into.get(id)).values()
  expect entries.sorted() == works.sorted()
}

fn expect_edits(first: Plan, steps: [Step]) {
  with_server(() => {
    press = sign_up("ann")
    volume = add_volume(press)
    var model = Model { press, volume, reviewed: review_of(press, volume) }
    opening: List<Step> = [:restyle(:house), :send(1, first), :imitate(1, 2)]
    for step in opening + steps + [:finish] {
      model.apply(step)
      model.expect_agreement()
    }
  })
}

test "however a volume is edited, its book is the one that was reviewed, and cites what was meant" (
  first: Plan,
  steps: Steps,
) with scenarios {
  set_time_limit(120s)
  expect_edits(first, steps)
}
