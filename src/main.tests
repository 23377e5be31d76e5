// These tests run the real server on a simulated network, disk and clock.
import json
import tasks
import server/access_test { Customer }
import server/request_search
import server/scenarios { Reply, TestClient, anonymous, day, kill, start, wait }
import server/two_worlds
import ./samples { book, manuscript, roster_of }
import ./scenes { add_volume, log_in, review_and_commit, sign_up, with_server }

test "a volume survives a crash" with scenarios {
  with_server(() => {
    ann = sign_up("ann")
    _ = add_volume(ann)
    kill()
    start([])
    expect ann.get("/volumes").text_at("volumes.0.title") == "Writing Cairo"
  })
}

test "when two requests delete the same volume, only one succeeds" with scenarios {
  with_server(() => {
    ann = sign_up("ann")
    volume = add_volume(ann)
    statuses = simulate(only: [], () => tasks.map_index(2, _ => ann.delete(volume).status()))
    expect statuses.has(204) and statuses.has(404)
  })
}

fn add_once(client: TestClient, i: Int) -> Reply {
  client.with_header("idempotency-key", "key-{i}").post("/volumes", `{"title":"a"}`)
}

test "whatever fails, an acknowledged volume is kept and a retry doesn't save it twice"
    with scenarios {
  with_server(() => {
    ann = sign_up("ann")
    replies = simulate(() => tasks.map_index(3, i => add_once(ann, i)))

    saved = ann.get("/volumes")
    for reply in replies {
      if reply.end is :status(201) { expect saved.contains(reply.text_at("id")) }
    }

    retries = tasks.map_index(3, i => add_once(ann, i))
    expect retries.all(reply => reply.status() == 201)
    expect ann.get("/volumes").int_at("volumes.size") == 3
  })
}

fn add_ruled_volume(owner: TestClient, name: Str) -> Text {
  chapter =
    manuscript("(Mahfuz 1956) {name} (1952) (1953)", [book("Mahfuz", "1956", "Walks of {name}")])
  volume = add_volume(owner)
  expect owner.put("{volume}/chapters/1", chapter).status() == 200
  expect owner.put("{volume}/chapters/2", chapter.replace("(1952) (1953)", "")).status() == 200

  people = json.encode(roster_of(["Mahfouz, {name} = Mahfuz; Mahfoudh, N. @2"]))
  expect owner.put("{volume}/people", people).status() == 204

  answers =
    json.object().put("version", 1).put("not_citations", [16 + name.size, 23 + name.size]).finish()
  for (path, body) in [
    ("rulings", `{"works":[[1],[2]],"across_editions":true}`),
    ("chapters/1/answers", `{"version":1,"cites":[{"at":8,"reference":1}]}`),
    ("chapters/1/answers", answers[..]),
  ] {
    expect owner.post("{volume}/{path}", body).status() == 204
  }

  volume
}

// The next three tests find each route by themselves. If one of them can't make a request work,
// send that route one here.
fn set_up_customer(name: Str) -> Customer {
  (owner, spare) = (sign_up(name), log_in(name))
  sheet = `{"equivalents":[{"spellings":["Friend of NAME"]}],"order_years":true}`
  expect owner.put("/style", sheet.replace("NAME", name)).status() == 204

  _ = add_ruled_volume(owner, name)
  volume = add_ruled_volume(owner, name)
  expect review_and_commit(owner, volume).status() == 201
  Customer { people: [owner], leavers: [(spare, spare.new_request("POST", "/logout", ""))] }
}

test "each route keeps presses apart" with scenarios {
  set_time_limit(5m)
  access_test.run(with_server, set_up_customer)
}

test "no sequence of requests breaks a rule" (seed: request_search.Seed) with scenarios {
  set_time_limit(5m)
  request_search.run(with_server, seed, set_up_customer)
}

test "nobody else can tell that Ann has a volume" with scenarios {
  two_worlds.run(with_server, worlds => {
    (ann, bo) = (set_up_customer("ann").people[0], set_up_customer("bo").people[0])
    _ = worlds.secretly(
      owner: ann,
      outsiders: [bo, anonymous()],
      () => ann.post("/volumes", `{"title":"Writing Cairo"}`),
    )
  })
}

test "an old session needs the password to delete the account" with scenarios {
  with_server(() => {
    ann = sign_up("ann")
    wait(day)
    expect ann.delete("/me").status() == 403
    expect ann.call("DELETE", "/me", `{"password":"ann password"}`).status() == 204
  })
}
