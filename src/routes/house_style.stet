// The routes for a press's house style.
import error
import server/http { Request, Response, SignedIn }
import server/private_rows { Private }
import server/verbs { Verbs }
import /src/access
import /src/state { SavedSheet, database }
import /src/style { Sheet, Style }

pub fn add_routes(edit router: http.Router<Text>) {
  router.read("GET /style", show)
  router.with(http.Options { max_body: 500_000 }, group => group.write("PUT /style", save))
}

fn show(caller: SignedIn<Text>, request: Request) -> Sheet {
  database.read(request, state => access.viewer_for(caller).saved_sheet(state).sheet)
}

fn save(caller: SignedIn<Text>, request: Request, sheet: Sheet) -> Response {
  _ = Style(sheet) catch overlap {
    fail error.bad_request(
      "equivalents[{overlap.first}] and equivalents[{overlap.second}] share a spelling",
      code: "overlapping_equivalents",
    )
  }

  database.write(request, caller, (state, tx) => {
    viewer = access.writer_for(tx)
    changes = viewer.saved_sheet(state).changes + 1
    state.sheets.put(viewer.press(), Private(viewer.press(), SavedSheet { sheet, changes }))
    http.empty(204)
  })
}
