// A merge that was of one edition when it was ruled may not stay so.
import json
import server/scenarios { Reply, TestClient, kill, start }
import ./reference { Reference }
import ./review { Review }
import ./samples { book, manuscript, people }
import ./scenes { add_volume, sign_up, with_server }

with scenarios

const one_translator = `{"equivalents": [{"spellings": ["Stewart", "Stuart"]}]}`

fn translated_by(name: Str) -> Text {
  novel = book("Mahfouz, Naguib", "1981", "Children of Gebelawi")
  manuscript("", [Reference { ..novel, translators: people(name) }])
}

// Returns a volume that had this `ruling` while the style took its two translators for one.
fn restyled(press: TestClient, ruling: Str) -> Text {
  volume = add_volume(press)
  _ = press.put("/style", one_translator)
  _ = press.put("{volume}/chapters/1", translated_by("Stewart, Philip"))
  _ = press.put("{volume}/chapters/2", translated_by("Stuart, Philip"))
  expect press.post("{volume}/rulings", ruling).status() == 204
  expect press.put("/style", "\{}").status() == 204
  volume
}

fn review_of(press: TestClient, volume: Str) -> Review {
  json.decode<Review>(press.get("{volume}/review").body)
}

fn commit(press: TestClient, volume: Str) -> Reply {
  revision = review_of(press, volume).revision
  press.post("{volume}/merge", json.object().put("revision", revision).finish())
}

type Remedy = restore_style | merge_across | split

test "a merge is proposed again once the style tells its translators apart" {
  remedy = each(Remedy.all)
  with_server(() => {
    ann = sign_up("ann")
    volume = restyled(ann, `{"works":[[1,2]]}`)
    review = review_of(ann, volume)
    expect not review.is_ready and review.bibliography.map(entry => entry.references) == [[1, 2]]
    [proposal] = review.proposals else panic("there's one proposal")
    expect not proposal.is_ruled and proposal.references.map(each => each.id) == [1, 2]
    expect "{proposal.differences}" == "[translators]"
    expect commit(ann, volume).text_at("error") == "open_proposal"

    kill()
    start([])
    expect commit(ann, volume).text_at("error") == "open_proposal"

    reply = match remedy {
      :restore_style => ann.put("/style", one_translator)
      :merge_across => ann.post("{volume}/rulings", `{"works":[[1,2]],"across_editions":true}`)
      :split => ann.post("{volume}/rulings", `{"works":[[1],[2]]}`)
    }

    expect reply.status() == 204 and review_of(ann, volume).is_ready
    expect review_of(ann, volume).bibliography.map(entry => entry.label).join("; ")
      == if remedy is :split { "Mahfouz 1981a; Mahfouz 1981b" } else { "Mahfouz 1981" }
    expect commit(ann, volume).status() == 201
  })
}

test "a merge across editions outlasts a change of style and a restart" {
  with_server(() => {
    ann = sign_up("ann")
    volume = restyled(ann, `{"works":[[1,2]],"across_editions":true}`)
    kill()
    start([])
    expect review_of(ann, volume).is_ready
    expect commit(ann, volume).int_at("entry_count") == 1
  })
}
