// The routes by which the copy editor sees a chapter's citations, and answers queries about them.
import error
import json { Json }
import server/http { Request, Response, SignedIn }
import server/private_rows { Private }
import server/verbs { Verbs }
import /src/access
import /src/answers { Answer }
import /src/citations { Citation }
import /src/review { ShownCitation }
import /src/state { database }
import /src/volume { ChapterNumber }

pub fn add_routes(edit router: http.Router<Text>) {
  router.with(http.Options { max_body: 500_000, cpu: 2s, memory: review.memory }, group => {
    group.read("GET /volumes/:id/chapters/:number/citations", list)
    group.write("POST /volumes/:id/chapters/:number/answers", answer)
  })
}

data Listing is Json { citations: List<ShownCitation> }

fn list(caller: SignedIn<Text>, request: Request, id: Str, number: ChapterNumber) -> Listing {
  database.read(request, state => {
    viewer = access.viewer_for(caller)
    chapter = viewer.chapter(state, id, number)
    found = viewer.draft(state, id).citations_of(chapter)
    Listing { citations: review.shown_in(number, chapter, found) }
  })
}

data Choice { at: Int, reference: Int }

// `version` is that of the chapter's text, without which an offset could name another citation.
data Answers is Json { version: Int, cites: List<Choice> = [], not_citations: List<Int> = [] }

fn answer(
  caller: SignedIn<Text>,
  request: Request,
  id: Str,
  number: ChapterNumber,
  sent: Answers,
) -> Response {
  // Finding the citations takes too long to make other writers wait for it. If their candidates
  // change before the write, the answers lapse, as they would if that happened after it.
  (version, citations): (Int, Map<Int, Citation>) = database.read(request, state => {
    viewer = access.viewer_for(caller)
    chapter = viewer.chapter(state, id, number)
    found = viewer.draft(state, id).citations_of(chapter)
    (chapter.version, Map.of(found, each => (Int(each.date.start), each)))
  })

  database.write(request, caller, (state, tx) => {
    viewer = access.writer_for(tx)
    var volume = viewer.volume_to_edit(state, id), chapter = viewer.chapter(state, id, number)
    if sent.version != version or sent.version != chapter.version {
      fail error.conflict("the chapter's text has changed", code: "stale_version")
    }

    var unanswered = copy citations
    for choice in sent.cites {
      chapter.answers[choice.at] = checked(edit unanswered, choice.at, choice.reference)
    }

    for at in sent.not_citations { chapter.answers[at] = checked(edit unanswered, at, none) }

    volume.changes += 1
    state.chapters.put(viewer.chapter_key(id, number), Private(viewer.press(), chapter))
    state.volumes.put(viewer.key(id), Private(viewer.press(), volume))
    http.empty(204)
  })
}

// `unanswered` has each citation that this request hasn't yet answered.
fn checked(edit unanswered: Map<Int, Citation>, at: Int, reference: Int?) -> Answer {
  citation = unanswered.swap_remove(at) else fail error.conflict(
    "there's no citation at {at}, or it's answered twice",
    code: "unknown_citation",
  )

  if reference is some(chosen) and not citation.candidates.has(chosen) {
    fail error.conflict(
      "the citation at {at} can't be to reference {chosen}",
      code: "not_a_candidate",
    )
  }

  Answer.to(citation, reference)
}
