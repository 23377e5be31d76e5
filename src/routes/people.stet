// The routes for a volume's list of people.
import error
import server/http { Request, Response, SignedIn }
import server/private_rows { Private }
import server/verbs { Verbs }
import /src/access
import /src/roster { Holding, Roster }
import /src/state { database }

pub fn add_routes(edit router: http.Router<Text>) {
  // The longest list takes 4 MB, and three times that if its letters are sent as escapes.
  router.with(http.Options { max_body: 13_000_000, cpu: 2s }, group => {
    group.read("GET /volumes/:id/people", show)

    // allow(mass-assignment): every field of a list is the editor's to set.
    group.write("PUT /volumes/:id/people", save)
  })
}

fn show(caller: SignedIn<Text>, request: Request, id: Str) -> Roster {
  database.read(request, state => access.viewer_for(caller).roster(state, id))
}

fn save(caller: SignedIn<Text>, request: Request, id: Str, roster: Roster) -> Response {
  // Comparing the names takes too long to make other writers wait for it. If the style changes
  // before the write, the review shows any new clash, as it would if that happened after it.
  clashes: List<Holding> =
    database.read(request, state => roster.clashes(access.viewer_for(caller).style(state)))

  database.write(request, caller, (state, tx) => {
    viewer = access.writer_for(tx)
    var volume = viewer.volume_to_edit(state, id)
    if clashes.first() is some(clash) {
      fail error.bad_request(
        "people[{clash.people[0]}] and people[{clash.people[1]}] share a name",
        code: "name_clash",
      )
    }

    volume.changes += 1
    state.rosters.put(viewer.key(id), Private(viewer.press(), roster))
    state.volumes.put(viewer.key(id), Private(viewer.press(), volume))
    http.empty(204)
  })
}
