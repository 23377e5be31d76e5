// Turns a volume that the editor has finished ruling on into its bibliography and revised chapters.
import ./bibliography { Entry }
import ./duplicates
import ./review { Draft }
import ./rewrite { Revised }

pub data Merge { bibliography: List<Entry>, chapters: Map<Int, Revised> }

// What's still waiting for the editor.
pub type Unfinished = proposal(Int) | query_in_chapter(Int)

pub fn merge(draft: Draft) -> Merge {
  claim if succeeds {
    every ids in duplicates.find(draft.references(), draft.style).proposals {
      draft.rulings.cover(ids)
    }
  }

  claim if succeeds {
    every number, _ in draft.chapters { result.chapters.has(number) }
  }

  for ids in duplicates.find(draft.references(), draft.style).proposals {
    if not draft.rulings.cover(ids) { fail Unfinished.proposal(ids[0]) }
  }

  bibliography = draft.bibliography()
  var chapters = Map<Int, Revised>()
  for number, chapter in draft.chapters {
    chapters[number] = rewrite.revise(chapter, bibliography, draft.style) catch _ {
      fail Unfinished.query_in_chapter(number)
    }
  }

  Merge { bibliography: bibliography.entries, chapters }
}
