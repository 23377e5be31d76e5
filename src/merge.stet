// Turns a volume that the editor has finished ruling on into its bibliography and revised chapters.
import ./bibliography { Entry }
import ./duplicates
import ./editions { editions_of }
import ./review { Draft }
import ./rewrite { Revised }

// `revision` is that of the draft which it was made from.
pub data Merge { revision: Int, bibliography: List<Entry>, chapters: Map<Int, Revised> }

// What's still waiting for the editor.
pub type Unfinished = name_clash | proposal(Int) | query_in_chapter(Int)

pub fn merge(draft: Draft) -> Merge {
  claim succeeds == draft.is_settled()
  claim if succeeds {
    result.revision == draft.revision and result.bibliography == draft.bibliography().entries
  }

  claim if succeeds {
    every number: Int { result.chapters.has(number) == draft.chapters.has(number) }
  }

  claim if succeeds {
    every number, chapter in draft.chapters {
      rewrite.revise(chapter, draft.bibliography(), draft.style) returns revised
        and result.chapters.get(number) == revised
    }
  }

  // Whoever looks a citation's label up finds one entry, and it's for the reference that was cited.
  claim if succeeds {
    every _, chapter in result.chapters {
      every citation in chapter.citations {
        any entry in result.bibliography { entry.label == citation.label }
          and every entry in result.bibliography {
            (entry.label == citation.label) == entry.references.has(citation.reference)
          }
      }
    }
  }

  // No entry has two editions or translations, unless the editor merged them across editions.
  claim if succeeds {
    every entry in result.bibliography {
      every a in entry.references {
        every b in entry.references {
          draft.rulings.is_across_editions(a)
            or draft.rulings.is_across_editions(b)
            or editions_of(draft.printed_references(), draft.style).get(a)
              == editions_of(draft.printed_references(), draft.style).get(b)
        }
      }
    }
  }

  if not draft.roster.clashes(draft.style).is_empty() { fail Unfinished.name_clash }

  references = draft.printed_references()
  findings = duplicates.find(references, draft.style)
  for ids in findings.proposals {
    if not draft.rulings.has_ruled_on(ids) { fail Unfinished.proposal(ids[0]) }
  }

  if draft.rulings.lapsed(references.map(listed => listed.id), findings.editions).first()
      is some(ids) {
    fail Unfinished.proposal(ids[0])
  }

  bibliography = draft.bibliography()
  var chapters = Map<Int, Revised>()
  for number, chapter in draft.chapters {
    invariant every done, was in draft.chapters {
      _rest.has(done)
        or (rewrite.revise(was, bibliography, draft.style) returns revised
          and chapters.get(done) == revised)
    }

    invariant every _, revised in chapters {
      every citation in revised.citations {
        any entry in bibliography.entries {
          entry.references.has(citation.reference) and entry.label == citation.label
        }
      }
    }

    chapters[number] = rewrite.revise(chapter, bibliography, draft.style) catch _ {
      fail Unfinished.query_in_chapter(number)
    }
  }

  Merge { revision: draft.revision, bibliography: bibliography.entries, chapters }
}
