// The routes that commit a volume's merge, give out its results, and reopen the volume.
import error
import json { Json }
import server/http { Created, Reply, Request, Response, SignedIn }
import server/private_rows { Private }
import server/verbs { Verbs }
import /src/access { Viewer }
import /src/merge { Merge, Unfinished }
import /src/review
import /src/rewrite { Revised }
import /src/state { Committed, State, database }
import /src/volume { ChapterNumber }

pub fn add_routes(edit router: http.Router<Text>) {
  router.with(http.Options { cpu: 2s, memory: review.memory }, group => {
    group.write("POST /volumes/:id/merge", commit)
    group.read("GET /volumes/:id/merge", show)
    group.read("GET /volumes/:id/merge/chapters/:number", show_chapter)
    group.write("DELETE /volumes/:id/merge", reopen)
  })
}

// `revision` is that of the review which the editor approves.
data Approval is Json { revision: Int }

data Receipt is Json { revision: Int, entry_count: Int, chapters: List<Int> }

fn commit(caller: SignedIn<Text>, request: Request, id: Str, approval: Approval) -> Response {
  // A merge takes too long to make other writers wait for it. So it's worked out first, and saved
  // only if the volume is still at the revision that it was worked out from.
  prepared: Merge? = database.read(request, state => {
    viewer = access.viewer_for(caller)
    if viewer.is_committed(state, id) or viewer.revision(state, id) != approval.revision {
      return none
    }

    draft = viewer.draft(state, id)
    merge.merge(draft) catch unfinished { fail explain(unfinished) }
  })

  database.write(request, caller, (state, tx) => {
    Created(save(edit state, access.writer_for(tx), id, approval, prepared, tx.now)).respond()
  })
}

fn save(
  edit state: State,
  viewer: Viewer,
  id: Str,
  approval: Approval,
  prepared: Merge?,
  now: Moment,
) -> Receipt {
  // What she approved, what was merged and what's stored are all one revision.
  claim if succeeds {
    prepared?.revision == approval.revision and viewer.revision(old state, id) == approval.revision
  }

  claim if succeeds {
    prepared is some(merged)
      and viewer.peek(state.merges.row(viewer.key(id)), committed => committed.bibliography)
        == merged.bibliography
      and every number, chapter in merged.chapters {
        viewer.peek(state.revised.row(viewer.chapter_key(id, number)), revised => revised)
          == chapter
      }
  }

  _ = viewer.volume_to_edit(state, id)
  merged = prepared else fail stale()
  if merged.revision != approval.revision or viewer.revision(state, id) != approval.revision {
    fail stale()
  }

  for number, chapter in merged.chapters {
    state.revised.put(viewer.chapter_key(id, number), Private(viewer.press(), chapter))
  }

  committed = Committed {
    revision: merged.revision,
    committed_at: now,
    chapters: merged.chapters.keys(),
    bibliography: merged.bibliography,
  }

  receipt = Receipt {
    revision: merged.revision,
    entry_count: merged.bibliography.size,
    chapters: committed.chapters,
  }

  state.merges.insert(viewer.key(id), Private(viewer.press(), committed))
  receipt
}

fn stale() -> error.Error {
  error.conflict("the volume or the style has changed since that review", code: "stale_revision")
}

fn explain(unfinished: Unfinished) -> error.Error {
  match unfinished {
    :name_clash => error.conflict("two people in the list share a name", code: "name_clash")
    :proposal(id) =>
      error.conflict("the proposal with reference {id} needs a ruling", code: "open_proposal")
    :query_in_chapter(number) =>
      error.conflict("chapter {number} has a query to answer", code: "open_query")
  }
}

fn show(caller: SignedIn<Text>, request: Request, id: Str) -> Committed {
  database.read(request, state => {
    viewer = access.viewer_for(caller)
    viewer.open(error.found(state.merges.get(viewer.key(id))))
  })
}

fn show_chapter(
  caller: SignedIn<Text>,
  request: Request,
  id: Str,
  number: ChapterNumber,
) -> Revised {
  database.read(request, state => {
    viewer = access.viewer_for(caller)
    viewer.open(error.found(state.revised.get(viewer.chapter_key(id, number))))
  })
}

fn reopen(caller: SignedIn<Text>, request: Request, id: Str) -> Response {
  database.write(request, caller, (state, tx) => {
    viewer = access.writer_for(tx)
    if not viewer.is_committed(state, id) { fail error.not_found() }

    var volume = viewer.volume(state, id)
    volume.changes += 1  // so that a late repeat of the commit can't undo this
    state.volumes.put(viewer.key(id), Private(viewer.press(), volume))
    state.remove_merge(viewer.key(id))
    http.empty(204)
  })
}
