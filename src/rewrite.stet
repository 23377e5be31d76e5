// Rewrites a chapter's citations with the bibliography's labels.
import json { Json }
import ./bibliography { Bibliography }
import ./changes { Change }
import ./splice { Replacement }
import ./style { Style }
import ./volume { Chapter }
import ./words { between }
import ./year_order

// `at` is the offset of its year in the author's text, and `label` is that of its entry.
pub data Rewritten { at: Int, was: Text, reference: Int, label: Text }

pub data Revised { title: Text, author: Text, text: Text, citations: List<Rewritten> }
pub Revised is Json

pub fn revise(chapter: Chapter, bibliography: Bibliography, style: Style) -> Revised {
  claim succeeds == chapter.is_answered(bibliography, style)

  // Unless years are put in order, the text has the planned changes, and no others.
  claim if succeeds and not style.orders_years {
    changes.plan(
      chapter,
      chapter.citations(bibliography, style),
      bibliography,
      style,
    ) returns planned
      and splice.is_spliced(
        result.text.bytes,
        chapter.text.bytes,
        planned.flat_map(change => replacements(change)),
      )
  }

  // If they are, it has the same changes but for that.
  claim if succeeds and style.orders_years {
    changes.plan(
      chapter,
      chapter.citations(bibliography, style),
      bibliography,
      style,
    ) returns planned
      and splice.is_spliced(
        result.text.bytes,
        chapter.text.bytes,
        year_order.in_order(
          year_order.slots_in(chapter.text, chapter.citations(bibliography, style), planned),
          chapter.text,
          bibliography,
          style,
        ).flat_map(change => replacements(change)),
      )
  }

  // The list has each citation, with the label of its reference's entry.
  claim if succeeds {
    every citation in chapter.citations(bibliography, style) {
      if chapter.reading(citation) is :cites(id) {
        any listed in result.citations {
          listed.at == citation.date.start and listed.reference == id
        }
      }
    }
  }

  claim if succeeds {
    every listed in result.citations {
      any entry in bibliography.entries {
        entry.references.has(listed.reference) and entry.label == listed.label
      }
    }
  }

  found = chapter.citations(bibliography, style)
  planned = changes.plan(chapter, found, bibliography, style)
  var rewritten = List<Rewritten>()
  for at, citation in found {
    id = planned[at]?.reference else continue
    rewritten.push(Rewritten {
      at: citation.date.start,
      was: between(chapter.text, citation.start(), citation.date.end),
      reference: id,
      label: bibliography.label_for(id).text(),
    })
  }

  replaced = if style.orders_years {
    slots = year_order.slots_in(chapter.text, found, planned)
    year_order.in_order(slots, chapter.text, bibliography, style)
      .flat_map(change => replacements(change))
  } else {
    planned.flat_map(change => replacements(change))
  }

  text = splice.splice(chapter.text, replaced)
  Revised { title: chapter.title, author: chapter.author, text, citations: rewritten }
}

fn replacements(planned: Change?) -> List<Replacement> {
  claim every each in result { each == planned?.year or each == planned?.names }
  claim if planned is some(change) {
    result.has(change.year) and result.has(change.names else change.year)
  }

  change = planned else return []
  if change.names is some(names) { [names, change.year] } else { [change.year] }
}
