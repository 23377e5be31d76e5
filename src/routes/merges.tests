import tasks
import server/scenarios { TestClient, kill, power_loss, start }
import /src/samples { book, manuscript, sheet_json }
import /src/scenes { add_volume, approval, review_and_commit, sign_up, with_server }

with scenarios

// Returns the path of a volume whose references 1 and 2 are one work.
fn with_chapters(press: TestClient) -> Text {
  volume = add_volume(press)
  _ = press.put("/style", sheet_json)
  first = manuscript("(Mahfuz 1956, 12)", [book("Mahfuz", "1956", "Palace Walk")])
  works = [book("Mahfoudh", "1956a", "Palace Walk"), book("Mahfoudh", "1956b", "Essays")]
  _ = press.put("{volume}/chapters/1", first)
  _ = press.put("{volume}/chapters/2", manuscript("Mahfoudh (1956a: 3; 1956b)", works))
  volume
}

fn ready_volume(press: TestClient) -> Text {
  volume = with_chapters(press)
  expect press.post("{volume}/rulings", `{"works":[[1,2]]}`).status() == 204
  volume
}

fn expect_merged(press: TestClient, volume: Str) {
  merged = press.get("{volume}/merge")
  expect merged.int_at("bibliography.size") == 2
  expect merged.text_at("bibliography.1.text") == "Mahfouz. 1956b. Palace Walk."
  expect press.get("{volume}/merge/chapters/1").text_at("text") == "(Mahfouz 1956b, 12)"
  expect press.get("{volume}/merge/chapters/2").text_at("text") == "Mahfouz (1956b: 3; 1956a)"
}

test "a committed merge outlasts a power failure and a change of style" {
  with_server(() => {
    ann = sign_up("ann")
    volume = ready_volume(ann)
    expect ann.get("{volume}/merge").status() == 404
    expect review_and_commit(ann, volume).status() == 201
    expect ann.put("/style", "\{}").status() == 204

    power_loss()
    start([])
    expect_merged(ann, volume)
  })
}

test "a merge waits for every ruling and answer" {
  with_server(() => {
    ann = sign_up("ann")
    volume = with_chapters(ann)
    expect review_and_commit(ann, volume).text_at("error") == "open_proposal"

    _ = ann.post("{volume}/rulings", `{"works":[[1],[2]]}`)
    _ = ann.put("{volume}/chapters/3", manuscript("(Smith 1990)", []))
    expect ann.get("{volume}/review").json_at("is_ready") == "false"
    expect review_and_commit(ann, volume).text_at("error") == "open_query"

    _ = ann.delete("{volume}/chapters/3")
    expect ann.get("{volume}/review").json_at("is_ready") == "true"
    expect review_and_commit(ann, volume).int_at("entry_count") == 3
  })
}

// Makes one of the changes that a merge depends on.
fn change(press: TestClient, volume: Str, which: Int) -> scenarios.Reply {
  match which {
    0 => press.put("{volume}/chapters/3", manuscript("", []))
    1 => press.delete("{volume}/chapters/2")
    2 => press.post("{volume}/rulings", `{"works":[[1],[2]]}`)
    3 => press.post("{volume}/chapters/1/answers", `{"version":1,"not_citations":[8]}`)
    4 => press.put("{volume}/people", `{"people":[]}`)
    _ => press.put("/style", "\{}")
  }
}

test "any change since the review stops a commit" {
  which = each(0..6)
  with_server(() => {
    ann = sign_up("ann")
    volume = ready_volume(ann)
    approved = approval(ann, volume)
    expect change(ann, volume, which).status() is 200 | 204
    expect ann.post("{volume}/merge", approved).text_at("error") == "stale_revision"
  })
}

test "a committed volume takes no changes until it's reopened, with its rulings" {
  with_server(() => {
    ann = sign_up("ann")
    volume = ready_volume(ann)
    approved = approval(ann, volume)
    expect ann.post("{volume}/merge", approved).status() == 201
    for which in 0..5 {
      expect change(ann, volume, which).text_at("error") == "committed"
    }

    expect review_and_commit(ann, volume).text_at("error") == "committed"

    expect ann.delete("{volume}/merge").status() == 204
    expect ann.get("{volume}/merge/chapters/1").status() == 404
    expect ann.post("{volume}/merge", approved).text_at("error") == "stale_revision"
    expect review_and_commit(ann, volume).status() == 201
    expect_merged(ann, volume)

    expect ann.delete(volume).status() == 204
    expect ann.get("{volume}/merge").status() == 404
      and ann.get("{volume}/merge/chapters/1").status() == 404
  })
}

test "of two commits and a new ruling at once, just one succeeds" {
  with_server(() => {
    ann = sign_up("ann")
    volume = ready_volume(ann)
    approved = approval(ann, volume)
    statuses = simulate(only: [], () => tasks.map_index(3, i => {
      if i == 2 {
        change(ann, volume, 2).status()
      } else {
        ann.post("{volume}/merge", approved).status()
      }
    }))

    expect statuses.count(status => status == 409) == 2
    if statuses.has(201) {
      expect_merged(ann, volume)
    } else {
      expect ann.get("{volume}/merge").status() == 404
    }
  })
}

test "a change that races with a commit is never in the book" {
  which = each(0..6)
  with_server(() => {
    ann = sign_up("ann")
    volume = ready_volume(ann)
    approved = approval(ann, volume)
    replies = simulate(only: [], () => tasks.map_index(2, i => {
      if i == 0 { ann.post("{volume}/merge", approved) } else { change(ann, volume, which) }
    }))

    if replies[0].status() == 201 {
      expect_merged(ann, volume)
      expect ann.get("{volume}/merge").json_at("chapters") == "[1,2]"

      // Only the style can still change, since it's the whole press's.
      expect replies[1].status() == if which == 5 { 204 } else { 409 }
    } else {
      expect replies[0].text_at("error") == "stale_revision" and replies[1].status() is 200 | 204
      expect ann.get("{volume}/merge").status() == 404
    }
  })
}

test "whatever fails, a merge is saved whole or not at all, and a retry finishes it" {
  with_server(() => {
    ann = sign_up("ann")
    volume = ready_volume(ann)
    (approved, retrying) = (approval(ann, volume), ann.with_header("idempotency-key", "once"))
    reply = simulate(() => retrying.post("{volume}/merge", approved))

    if reply.end is :status(201) or ann.get("{volume}/merge").status() == 200 {
      expect_merged(ann, volume)
    } else {
      expect ann.get("{volume}/merge/chapters/1").status() == 404
    }

    expect retrying.post("{volume}/merge", approved).status() == 201
    expect_merged(ann, volume)
  })
}

test "turning order_years on takes a new review, and turning it off leaves the book as it is" {
  with_server(() => {
    ann = sign_up("ann")
    volume = add_volume(ann)
    sheet = `{"equivalents":[{"print":"Mahfouz","spellings":["Mahfuz"]}],"order_years":false}`
    works = [
      book("Mahfuz, Naguib", "1957a", "Sugar Street"),
      book("Mahfuz, Naguib", "1957b", "Palace of Desire"),
    ]
    _ = ann.put("/style", sheet)
    _ = ann.put("{volume}/chapters/1", manuscript("It is so (Mahfuz 1957a, b).", works))
    (approved, stored) = (approval(ann, volume), ann.get("{volume}/chapters/1"))

    expect ann.put("/style", sheet.replace("false", "true")).status() == 204
    expect ann.post("{volume}/merge", approved).status() == 409
    expect review_and_commit(ann, volume).status() == 201
    expect ann.get("{volume}/chapters/1").body == stored.body

    expect ann.put("/style", sheet).status() == 204
    kill()
    start([])
    expect ann.get("{volume}/merge/chapters/1").text_at("text")
      == "It is so (Mahfouz 1957a, 1957b)."
  })
}
