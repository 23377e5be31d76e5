// The routes that add, list and remove a press's volumes.
import json { Json }
import server/http { Created, Reply, Request, Response, SignedIn }
import server/private_rows { Private }
import server/verbs { Verbs }
import /src/access
import /src/reference { Title }
import /src/state { database }
import /src/volume { Volume }

pub fn add_routes(edit router: http.Router<Text>) {
  router.read("GET /volumes", list)
  router.write("POST /volumes", create)
  router.read("GET /volumes/:id", show)
  router.write("DELETE /volumes/:id", delete)
}

data Listed is Json { id: Text, title: Text }
data Listing is Json { volumes: List<Listed> }

fn list(caller: SignedIn<Text>, request: Request) -> Listing {
  database.read(request, state => {
    viewer = access.viewer_for(caller)
    var volumes = List<Listed>()
    for row in state.volumes.all().under(viewer.press()) {
      volumes.push(Listed { id: row.key().1, title: viewer.open(row.value()).title })
    }

    Listing { volumes }
  })
}

data Heading { number: Int, title: Text, author: Text, reference_count: Int }
data Contents is Json { title: Text, is_committed: Bool, chapters: List<Heading> }

fn show(caller: SignedIn<Text>, request: Request, id: Str) -> Contents {
  database.read(request, state => {
    viewer = access.viewer_for(caller)
    chapters = viewer.chapters(state, id).map((number, chapter) => Heading {
      number,
      title: chapter.title,
      author: chapter.author,
      reference_count: chapter.references.size,
    })

    Contents {
      title: viewer.volume(state, id).title,
      is_committed: viewer.is_committed(state, id),
      chapters,
    }
  })
}

data NewVolume is Json { title: Title }

fn create(caller: SignedIn<Text>, request: Request, new: NewVolume) -> Response {
  database.write(request, caller, (state, tx) => {
    viewer = access.writer_for(tx)
    id = tx.new_id()
    state.volumes.insert(viewer.key(id), Private(viewer.press(), Volume { title: new.title }))
    Created(Listed { id, title: new.title }).respond()
  })
}

fn delete(caller: SignedIn<Text>, request: Request, id: Str) -> Response {
  database.write(request, caller, (state, tx) => {
    viewer = access.writer_for(tx)
    _ = viewer.volume(state, id)
    state.volumes.remove(viewer.key(id))
    _ = state.chapters.remove_range(:under(viewer.key(id)))
    state.rosters.remove(viewer.key(id))
    state.remove_merge(viewer.key(id))
    http.empty(204)
  })
}
