// The routes by which the copy editor reviews a volume and rules on it.
import error
import server/http { Request, Response, SignedIn }
import server/private_rows { Private }
import server/verbs { Verbs }
import /src/access
import /src/editions { editions_of }
import /src/review { Review }
import /src/rulings { Refusal, Ruling }
import /src/state { database }

pub fn add_routes(edit router: http.Router<Text>) {
  router.with(http.Options { max_body: 500_000, cpu: 2s, memory: review.memory }, group => {
    group.read("GET /volumes/:id/review", show)
    group.write("POST /volumes/:id/rulings", rule_on_duplicates)
  })
}

fn show(caller: SignedIn<Text>, request: Request, id: Str) -> Review {
  database.read(request, state => access.viewer_for(caller).draft(state, id).review())
}

fn rule_on_duplicates(
  caller: SignedIn<Text>,
  request: Request,
  id: Str,
  ruling: Ruling,
) -> Response {
  database.write(request, caller, (state, tx) => {
    viewer = access.writer_for(tx)
    draft = viewer.draft(state, id)
    editions = editions_of(draft.printed_references(), draft.style)
    var volume = viewer.volume_to_edit(state, id)
    volume.rulings.record(ruling, editions) catch refusal { fail explain(refusal) }
    volume.changes += 1
    state.volumes.put(viewer.key(id), Private(viewer.press(), volume))
    http.empty(204)
  })
}

fn explain(refusal: Refusal) -> error.Error {
  match refusal {
    :unknown(id) => error.conflict("the volume has no reference {id}", code: "unknown_reference")
    :repeated(id) => error.bad_request("reference {id} is named twice", code: "repeated_reference")
    :other_edition(id) => error.conflict(
      "reference {id} is another edition or translation, so merging it takes across_editions",
      code: "other_edition",
    )
    :left_out(id) => error.conflict(
      "reference {id} is merged with one that the ruling names, so name it too",
      code: "reference_left_out",
    )
  }
}
