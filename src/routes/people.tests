import json
import server/scenarios { Reply, TestClient, kill, start }
import /src/samples { roster_of, sheet_json }
import /src/scenes { add_volume, sign_up, with_server }

with scenarios

const mahfouz = `{"people":[{"print":{"family":"Mahfouz","given":"Naguib"},"names":[`
  + `{"family":"Mahfuz","given":"N."},{"family":"Mahfuz","given":"Najib","chapter":3}]}]}`

fn save_people(press: TestClient, volume: Str, lines: [Str]) -> Reply {
  press.put("{volume}/people", json.encode(roster_of(lines)))
}

test "a list starts empty, is returned as it was sent, and is private" {
  sent = each(
    mahfouz[..],
    `{"people":[{"print":{"family":"Adonis"}},{"print":{"family":"Said","given":""},"names":[]}]}`,
  )

  with_server(() => {
    (ann, bo) = (sign_up("ann"), sign_up("bo"))
    (volume, other) = (add_volume(ann), add_volume(ann))
    expect ann.get("{volume}/people").body == `{"people":[]}`
    expect ann.put("{volume}/people", sent).status() == 204
    expect bo.get("{volume}/people").status() == 404
    expect bo.put("{volume}/people", sent).status() == 404

    kill()
    start([])
    expect ann.get("{volume}/people").body == sent
    expect ann.get("{other}/people").body == `{"people":[]}`

    expect ann.delete(volume).status() == 204
    expect ann.get("{volume}/people").status() == 404
  })
}

test "a list that gives two people one name is refused, and the old one stays" {
  with_server(() => {
    ann = sign_up("ann")
    volume = add_volume(ann)
    _ = ann.put("/style", sheet_json)
    _ = ann.put("{volume}/people", mahfouz)
    for (first, second) in [
      ("Husayn, Taha = Husayn, T.", "Husayn, Tawfiq = Hussein, Ṭ"),
      ("Husayn, Taha = Husayn, T. @2", "Husayn, Tawfiq = Husayn, T. @2"),
      ("Husayn, T.", "Husayn, Tawfiq = Husayn, T."),
      ("al-Jabarti, A.", "Gabarti, A. al-"),
    ] {
      reply = save_people(ann, volume, [first, second])
      expect reply.status() == 400 and reply.text_at("error") == "name_clash"
    }

    expect ann.put("{volume}/people", "\{}").status() == 400
    expect ann.get("{volume}/people").body == mahfouz

    for (first, second) in [
      ("Husayn, Taha = Husayn, T.", "Husayn, Tawfiq = Husayn, T. @2"),
      ("Husayn, Taha = Husayn, T. @1", "Husayn, Tawfiq = Husayn, T. @2"),
      ("Husayn, Taha = Husayn, Taha; Hussein, Taha", "Husayn, T."),
    ] {
      expect save_people(ann, volume, [first, second]).status() == 204
    }
  })
}

// The first person has `count` names besides his `print`.
fn crowd(people: Int, count: Int) -> Text {
  names = List.filled(count, `{"family":"Said"}`).join(",")
  members = List.filled_by(people, at => {
    "\{\"print\":\{\"family\":\"Said {at}\"},\"names\":[{if at == 0 { names[..] } else { "" }}]}"
  })

  "\{\"people\":[{members.join(",")}]}"
}

test "a list has at most 2,000 people and 10,000 names" {
  with_server(() => {
    ann = sign_up("ann")
    path = "{add_volume(ann)}/people"
    expect ann.put(path, crowd(2_000, 8_000)).status() == 204
    expect ann.put(path, crowd(2_000, 8_001)).status() == 400
    expect ann.put(path, crowd(2_001, 0)).status() == 400
    expect ann.get(path).int_at("people.0.names.size") == 8_000
  })
}
