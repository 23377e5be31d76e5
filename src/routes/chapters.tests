import server/saved_state
import server/scenarios
import /src/samples { book, manuscript, sheet_json }
import /src/scenes { add_volume, sign_up, with_server }

with scenarios

test "a chapter that's sent again keeps the ids of just its unchanged references" {
  with_server(() => {
    ann = sign_up("ann")
    path = "{add_volume(ann)}/chapters/1"
    (walk, street) = (book("Mahfuz", "1956", "Palace Walk"), book("Mahfuz", "1957", "Sugar Street"))
    expect ann.put(path, manuscript("", [walk, street])).json_at("reference_ids") == "[1,2]"

    again = manuscript("New.", [street, book("Mahfuz", "1990", "Palace Walk"), street])
    expect ann.put(path, again).json_at("reference_ids") == "[2,3,4]"
    expect ann.get(path).text_at("text") == "New."

    expect ann.delete(path).status() == 204 and ann.get(path).status() == 404
    expect ann.put(path, manuscript("", [walk])).json_at("reference_ids") == "[5]"
  })
}

test "a chapter shows a name as it was sent, though its entry has the prefix first" {
  with_server(() => {
    ann = sign_up("ann")
    volume = add_volume(ann)
    _ = ann.put("/style", sheet_json)
    _ = ann.put("{volume}/chapters/1", manuscript("", [book("Jabarti, A. al-", "1880", "Ajaib")]))
    expect ann.get("{volume}/review").text_at("bibliography.0.text")
      == "al-Jabarti, A. 1880. Ajaib."
    expect ann.get("{volume}/chapters/1").json_at("references.0.reference.authors")
      == `[{"family":"Jabarti","given":"A. al-"}]`
  })
}

test "a reference needs an author, a year and a title" {
  with_server(() => {
    ann = sign_up("ann")
    volume = add_volume(ann)
    good = manuscript("", [book("Mahfuz", "1956", "Palace Walk")])
    for (part, field) in [
      ("Mahfuz", "authors[0].family"),
      ("1956", "year"),
      ("Palace Walk", "title"),
    ] {
      reply = ann.put("{volume}/chapters/1", good.replace(part, " "))
      expect reply.status() == 400 and reply.text_at("field") == "references[0].{field}"
    }

    expect ann.get(volume).int_at("chapters.size") == 0
  })
}

test "a volume takes 10,000 references and no more" {
  with_server(() => {
    ann = sign_up("ann")
    volume = add_volume(ann)
    work = book("Mahfuz", "1956", "Palace Walk")
    (full, small) = (manuscript("", List.filled(2_000, work)), manuscript("", [work]))
    for number in 1..=5 {
      expect ann.put("{volume}/chapters/{number}", full).status() == 200
    }

    expect ann.put("{volume}/chapters/6", small).text_at("error") == "volume_full"
    expect ann.put("{volume}/chapters/5", small).status() == 200
    expect ann.put("{volume}/chapters/6", small).status() == 200
  })
}

test "a volume's chapters go with it" {
  with_server(() => {
    ann = sign_up("ann")
    volume = add_volume(ann)
    expect ann.put("{volume}/chapters/2", manuscript("", [])).status() == 200
    expect ann.get(volume).int_at("chapters.0.number") == 2
    expect ann.delete(volume).status() == 204
    expect ann.get("{volume}/chapters/2").status() == 404
  })
}

test "a volume and a press each have a quota of bytes" {
  viewer = access.writer_for(saved_state.fake_tx("ann", Moment.epoch()))
  var state = State {}
  full = Volume { title: "Cairo", bytes: 12_000_000 }
  for id in 0..20 { state.volumes.put(viewer.key("{id}"), Private("ann", full)) }

  check_quotas(state, viewer, full)
  expect check_quotas(state, viewer, Volume { ..full, bytes: 12_000_001 }) fails error.Error {
    code: "volume_full",
    ..,
  }

  state.volumes.put(viewer.key("20"), Private("ann", full))
  expect check_quotas(state, viewer, full) fails error.Error { code: "press_full", .. }
}
