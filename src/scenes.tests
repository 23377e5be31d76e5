// Helpers for the tests that run the real server on a simulated network, disk and clock.
import json
import server/scenarios { Reply, TestClient, anonymous, as_user }
import ./main
import ./review { Review }

pub fn with_server(scene: fn()) { scenarios.run(main.main, scene) }

pub fn sign_up(name: Str) -> TestClient { enter("/join", name) }

pub fn log_in(name: Str) -> TestClient { enter("/login", name) }

fn enter(path: Str, name: Str) -> TestClient {
  as_user(name).with_login(anonymous().post(path, "name={name}&password={name}+password", :form))
}

// Returns the new volume's path.
pub fn add_volume(press: TestClient) -> Text {
  id = press.post("/volumes", `{"title":"Writing Cairo"}`).text_at("id")
  "/volumes/{id}"
}

pub fn review_of(press: TestClient, volume: Str) -> Review {
  json.decode<Review>(press.get("{volume}/review").body)
}

// The body of a request to commit this revision.
pub fn approval_of(revision: Int) -> Text { json.object().put("revision", revision).finish() }

// The same, for the volume as it's reviewed now.
pub fn approval(press: TestClient, volume: Str) -> Text {
  approval_of(review_of(press, volume).revision)
}

pub fn review_and_commit(press: TestClient, volume: Str) -> Reply {
  press.post("{volume}/merge", approval(press, volume))
}
