import server/scenarios { TestClient }
import /src/samples { book, manuscript }
import /src/scenes { add_volume, review_and_commit, sign_up, with_server }

with scenarios

const text = "It rained (Mahfuz 1956, 4) at Suez (1956)."

// Returns the volume's path. Its chapter has queries at 18 and 36.
fn with_queries(press: TestClient) -> Text {
  volume = add_volume(press)
  works = [book("Mahfuz", "1956a", "Palace Walk"), book("Mahfuz", "1956b", "Stories")]
  expect press.put("{volume}/chapters/1", manuscript(text, works)).status() == 200
  volume
}

test "a query stays in the review until it's answered" {
  with_server(() => {
    ann = sign_up("ann")
    volume = with_queries(ann)
    review = ann.get("{volume}/review")
    expect review.int_at("queries.size") == 2 and review.int_at("queries.0.at") == 18
    expect review.text_at("queries.0.written") == "Mahfuz 1956"
      and review.text_at("queries.0.context") == text
    expect review.text_at("queries.0.doubt") == "ambiguous"
      and review.json_at("queries.0.candidates") == "[1,2]"
    expect review.json_at("uncited") == "[1,2]"

    answers = `{"version":1,"cites":[{"at":18,"reference":2}],"not_citations":[36]}`
    expect ann.post("{volume}/chapters/1/answers", answers).status() == 204
    expect ann.get("{volume}/review").int_at("queries.size") == 0
    expect ann.get("{volume}/review").json_at("uncited") == "[1]"
    expect ann.get("{volume}/chapters/1/citations").int_at("citations.0.reference") == 2
  })
}

test "an answer has to fit the citation, and a bad one saves none of the others" {
  with_server(() => {
    ann = sign_up("ann")
    volume = with_queries(ann)
    for (answers, code) in [
      (`{"version":0,"not_citations":[36]}`, "stale_version"),
      (`{"version":1,"not_citations":[36,5]}`, "unknown_citation"),
      (`{"version":1,"cites":[{"at":18,"reference":1}],"not_citations":[18]}`, "unknown_citation"),
      (`{"version":1,"cites":[{"at":18,"reference":3}]}`, "not_a_candidate"),
    ] {
      expect ann.post("{volume}/chapters/1/answers", answers).text_at("error") == code
    }

    expect ann.get("{volume}/review").int_at("queries.size") == 2
  })
}

test "answers last until the text or their candidates change" {
  with_server(() => {
    ann = sign_up("ann")
    volume = with_queries(ann)
    _ = ann.post(
      "{volume}/chapters/1/answers",
      `{"version":1,"cites":[{"at":18,"reference":2}],"not_citations":[36]}`,
    )

    works = [
      book("Mahfuz", "1956a", "Palace Walk"),
      book("Mahfuz", "1956b", "Stories"),
      book("Amin", "1956", "Suez"),
    ]
    _ = ann.put("{volume}/chapters/1", manuscript(text, works))
    review = ann.get("{volume}/review")
    expect review.int_at("queries.size") == 1 and review.int_at("queries.0.at") == 36

    _ = ann.put("{volume}/chapters/1", manuscript(text.replace("rained", "poured"), works))
    expect ann.get("{volume}/review").int_at("queries.size") == 2
  })
}

test "an answer lapses when another chapter's namesake puts a word at stake" {
  with_server(() => {
    ann = sign_up("ann")
    volume = add_volume(ann)
    chapter = manuscript("Taha Husayn's 1926 book", [book("Husayn, T.", "1926", "Poetry")])
    answer = `{"version":1,"cites":[{"at":14,"reference":1}]}`
    _ = ann.put("{volume}/chapters/1", chapter)
    _ = ann.post("{volume}/chapters/1/answers", answer)
    expect ann.get("{volume}/review").json_at("is_ready") == "true"

    _ = ann.put("{volume}/chapters/2", manuscript("", [book("Husayn, Ahmad", "1926", "Faith")]))
    expect ann.get("{volume}/review").text_at("queries.0.doubt") == "more_names"
    expect ann.get("{volume}/chapters/1/citations").text_at("citations.0.doubt") == "more_names"

    _ = ann.post("{volume}/chapters/1/answers", answer)
    _ = review_and_commit(ann, volume)
    expect ann.get("{volume}/merge/chapters/1").text_at("text") == "T. Husayn's 1926 book"
  })
}
