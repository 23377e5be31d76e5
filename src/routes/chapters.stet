// The routes that take in a volume's chapters.
import error
import json { Json }
import server/http { Request, Response, SignedIn }
import server/private_rows { Private }
import server/verbs { Verbs }
import /src/access { Viewer }
import /src/reference { Listed }
import /src/state { State, database }
import /src/volume { ChapterNumber, Manuscript, Volume }

const max_references = 10_000
const max_volume_bytes = 12_000_000
const max_press_bytes = 250_000_000

pub fn add_routes(edit router: http.Router<Text>) {
  router.read("GET /volumes/:id/chapters/:number", show)
  router.write("DELETE /volumes/:id/chapters/:number", delete)
  router.with(http.Options { max_body: 4_000_000, cpu: 2s }, group => {
    group.write("PUT /volumes/:id/chapters/:number", save)
  })
}

data Shown is Json { title: Text, author: Text, text: Text, references: List<Listed> }

fn show(caller: SignedIn<Text>, request: Request, id: Str, number: ChapterNumber) -> Shown {
  database.read(request, state => {
    chapter = access.viewer_for(caller).chapter(state, id, number)
    Shown {
      title: chapter.title,
      author: chapter.author,
      text: chapter.text,
      references: chapter.references,
    }
  })
}

data Saved is Json { reference_ids: List<Int> }

fn save(
  caller: SignedIn<Text>,
  request: Request,
  id: Str,
  number: ChapterNumber,
  manuscript: Manuscript,
) -> Response {
  database.write(request, caller, (state, tx) => {
    viewer = access.writer_for(tx)
    var volume = viewer.volume_to_edit(state, id)
    chapter = volume.receive(manuscript, viewer.find_chapter(state, id, number))
    saved = Saved { reference_ids: chapter.references.map(listed => listed.id) }
    state.chapters.put(viewer.chapter_key(id, number), Private(viewer.press(), chapter))
    state.volumes.put(viewer.key(id), Private(viewer.press(), volume))
    check_quotas(state, viewer, volume)
    http.json_of(200, saved)
  })
}

fn check_quotas(state: State, viewer: Viewer, volume: Volume) {
  if volume.reference_count > max_references or volume.bytes > max_volume_bytes {
    fail error.conflict(
      "a volume may have {max_references} references and {max_volume_bytes} bytes",
      code: "volume_full",
    )
  }

  stored = state.volumes.all().under(viewer.press()).values()
  if stored.sum(row => viewer.open(row).bytes) > max_press_bytes {
    fail error.conflict("a press may store {max_press_bytes} bytes of chapters", code: "press_full")
  }
}

fn delete(caller: SignedIn<Text>, request: Request, id: Str, number: ChapterNumber) -> Response {
  database.write(request, caller, (state, tx) => {
    viewer = access.writer_for(tx)
    var volume = viewer.volume_to_edit(state, id)
    volume.withdraw(viewer.chapter(state, id, number))
    state.chapters.remove(viewer.chapter_key(id, number))
    state.volumes.put(viewer.key(id), Private(viewer.press(), volume))
    http.empty(204)
  })
}
