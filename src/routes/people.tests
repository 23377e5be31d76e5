import json
import server/scenarios { Reply, TestClient, kill, start }
import /src/reference { Reference }
import /src/samples { book, manuscript, people, roster_of, sheet_json }
import /src/scenes { add_volume, approval, review_and_commit, sign_up, with_server }

with scenarios

const mahfouz = `{"people":[{"print":{"family":"Mahfouz","given":"Naguib"},"names":[`
  + `{"family":"Mahfuz","given":"N."},{"family":"Mahfuz","given":"Najib","chapter":3}]}]}`

fn save_people(press: TestClient, volume: Str, lines: [Str]) -> Reply {
  press.put("{volume}/people", json.encode(roster_of(lines)))
}

test "a list starts empty, is returned as it was sent, and is private" {
  sent = each(
    mahfouz[..],
    `{"people":[{"print":{"family":"Adonis"}},{"print":{"family":"Said","given":""},"names":[]}]}`,
  )

  with_server(() => {
    (ann, bo) = (sign_up("ann"), sign_up("bo"))
    (volume, other) = (add_volume(ann), add_volume(ann))
    expect ann.get("{volume}/people").body == `{"people":[]}`
    expect ann.put("{volume}/people", sent).status() == 204
    expect bo.get("{volume}/people").status() == 404
    expect bo.put("{volume}/people", sent).status() == 404

    kill()
    start([])
    expect ann.get("{volume}/people").body == sent
    expect ann.get("{other}/people").body == `{"people":[]}`

    expect ann.delete(volume).status() == 204
    expect ann.get("{volume}/people").status() == 404
  })
}

test "a list that gives two people one name is refused, and the old one stays" {
  with_server(() => {
    ann = sign_up("ann")
    volume = add_volume(ann)
    _ = ann.put("/style", sheet_json)
    _ = ann.put("{volume}/people", mahfouz)
    for (first, second) in [
      ("Husayn, Taha = Husayn, T.", "Husayn, Tawfiq = Hussein, Ṭ"),
      ("Husayn, Taha = Husayn, T. @2", "Husayn, Tawfiq = Husayn, T. @2"),
      ("Husayn, T.", "Husayn, Tawfiq = Husayn, T."),
      ("al-Jabarti, A.", "Gabarti, A. al-"),
    ] {
      reply = save_people(ann, volume, [first, second])
      expect reply.status() == 400 and reply.text_at("error") == "name_clash"
    }

    expect ann.put("{volume}/people", "\{}").status() == 400
    expect ann.get("{volume}/people").body == mahfouz

    for (first, second) in [
      ("Husayn, Taha = Husayn, T.", "Husayn, Tawfiq = Husayn, T. @2"),
      ("Husayn, Taha = Husayn, T. @1", "Husayn, Tawfiq = Husayn, T. @2"),
      ("Husayn, Taha = Husayn, Taha; Hussein, Taha", "Husayn, T."),
    ] {
      expect save_people(ann, volume, [first, second]).status() == 204
    }
  })
}

// The first person has `count` names besides his `print`.
fn crowd(size: Int, count: Int) -> Text {
  names = List.filled(count, `{"family":"Said"}`).join(",")
  members = List.filled_by(size, at => {
    "\{\"print\":\{\"family\":\"Said {at}\"},\"names\":[{if at == 0 { names[..] } else { "" }}]}"
  })

  "\{\"people\":[{members.join(",")}]}"
}

test "a list has at most 2,000 people and 10,000 names" {
  with_server(() => {
    ann = sign_up("ann")
    path = "{add_volume(ann)}/people"
    expect ann.put(path, crowd(2_000, 8_000)).status() == 204
    expect ann.put(path, crowd(2_000, 8_001)).status() == 400
    expect ann.put(path, crowd(2_001, 0)).status() == 400
    expect ann.get(path).int_at("people.0.names.size") == 8_000
  })
}

test "a list raises the revision, and outlasts resending, a restart, a commit and reopening" {
  with_server(() => {
    ann = sign_up("ann")
    volume = add_volume(ann)
    walk = book("Mahfuz, N.", "1956", "Palace Walk")
    _ = ann.put("/style", sheet_json)
    _ = ann.put("{volume}/chapters/1", manuscript("(Mahfuz 1956, 12)", [walk]))
    earlier = approval(ann, volume)
    expect ann.put("{volume}/people", mahfouz).status() == 204
    expect ann.post("{volume}/merge", earlier).text_at("error") == "stale_revision"

    list = [walk, book("Mahfuz, N.", "1961", "The Thief")]
    expect ann.put("{volume}/chapters/1", manuscript("(Mahfuz 1956, 12)", list))
        .json_at("reference_ids")
      == "[1,2]"
    kill()
    start([])
    expect review_and_commit(ann, volume).status() == 201
    expect ann.get("{volume}/merge").text_at("bibliography.1.text")
      == "Mahfouz, Naguib. 1961. The Thief."
    expect ann.get("{volume}/chapters/1").json_at("references.1.reference.authors")
      == `[{"family":"Mahfuz","given":"N."}]`

    expect save_people(ann, volume, []).status() == 409
    expect ann.get("{volume}/people").body == mahfouz
    expect ann.delete("{volume}/merge").status() == 204
    expect ann.get("{volume}/people").body == mahfouz
  })
}

test "two translators are one edition for as long as the list makes them one person" {
  with_server(() => {
    ann = sign_up("ann")
    volume = add_volume(ann)
    novel = book("Mahfouz, Naguib", "1981", "Children of Gebelawi")
    for at, name in ["Stewart, Philip", "Stuart, P."] {
      translated = Reference { ..novel, translators: people(name) }
      _ = ann.put("{volume}/chapters/{at + 1}", manuscript("", [translated]))
    }

    listed = ann.get("{volume}/review")
    expect listed.int_at("kept_apart.size") == 1
    expect listed.json_at("similar_names")
      == `[{"names":[{"family":"Stewart","given":"Philip","references":[1]},`
        + `{"family":"Stuart","given":"P.","references":[2]}]}]`

    _ = save_people(ann, volume, ["Stewart, Philip = Stuart, P."])
    one = ann.get("{volume}/review")
    expect one.int_at("kept_apart.size") == 0 and one.json_at("proposals.0.differences") == "[]"
    expect one.text_at("proposals.0.references.1.reference.translators.0.family") == "Stuart"

    expect ann.post("{volume}/rulings", `{"works":[[2,1]]}`).status() == 204
    expect ann.get("{volume}/review").text_at("bibliography.0.text")
      == "Mahfouz, Naguib. 1981. Children of Gebelawi. Translated by Philip Stewart."

    _ = save_people(ann, volume, [])
    two = ann.get("{volume}/review")
    expect two.json_at("proposals.0.is_ruled") == "false"
    expect two.json_at("proposals.0.differences") == `["translators"]`
    expect review_and_commit(ann, volume).text_at("error") == "open_proposal"
  })
}

test "a name that a later style gives to two people is nobody's, and holds up the commit" {
  with_server(() => {
    ann = sign_up("ann")
    volume = add_volume(ann)
    list = [book("Said, E.", "1978", "Orientalism"), book("Saeed, E.", "1990", "Rivers")]
    _ = ann.put("{volume}/chapters/1", manuscript("", list))
    _ = save_people(ann, volume, ["Said, Edward = Said, E.", "Saeed, Ehsan = Saeed, E."])
    apart = ann.get("{volume}/review")
    expect apart.json_at("is_ready") == "true" and apart.json_at("name_clashes") == "[]"
    expect apart.text_at("bibliography.0.text") == "Saeed, Ehsan. 1990. Rivers."
    expect apart.text_at("bibliography.1.text") == "Said, Edward. 1978. Orientalism."

    _ = ann.put("/style", `{"equivalents": [{"spellings": ["Said", "Saeed"]}]}`)
    clashing = ann.get("{volume}/review")
    expect clashing.json_at("name_clashes") == `[{"family":"Said","given":"E.","people":[0,1]}]`
    expect clashing.json_at("is_ready") == "false"
    expect clashing.text_at("bibliography.0.text") == "Said, E. 1978. Orientalism."
    expect clashing.text_at("bibliography.1.text") == "Said, E. 1990. Rivers."
    refused = review_and_commit(ann, volume)
    expect refused.status() == 409 and refused.text_at("error") == "name_clash"

    _ = ann.put("/style", "\{}")
    expect ann.get("{volume}/review").json_at("bibliography") == apart.json_at("bibliography")
    expect review_and_commit(ann, volume).status() == 201
  })
}
