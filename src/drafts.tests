// Helpers for the tests that take a small volume from its manuscripts to its revised text.
import ./answers { Answer }
import ./editions { editions_of }
import ./merge { merge }
import ./reference { Reference }
import ./review { Draft, ShownCitation }
import ./rulings { Ruling }
import ./samples { style_of }
import ./volume { Chapter, Manuscript, Volume }

pub const plain_sheet = `
  {"ignored_prefixes": ["al-", "el-"],
   "equivalents": [{"print": "Jabarti", "spellings": ["Gabarti"]}]}
  `

// Chapter 1 has `text` and its `list`, and chapter 2 has just the `other_list`. References have ids
// from 1, and the editor has ruled that each of `works` is one work.
pub fn draft_of(
  text: Str,
  list: [Reference],
  other_list: [Reference] = [],
  works: [List<Int>] = [],
  sheet: Str = plain_sheet,
) -> Draft {
  var volume = Volume { title: "A Book" }, chapters = Map<Int, Chapter>()
  chapters[1] = volume.receive(Manuscript { title: "One", text, references: list }, none)
  chapters[2] = volume.receive(Manuscript { title: "Two", text: "", references: other_list }, none)

  var draft = Draft { revision: 1, chapters, rulings: volume.rulings, style: style_of(sheet) }
  editions = editions_of(draft.references(), draft.style)
  draft.rulings.record(Ruling { works }, editions)
  draft
}

// Answers the open queries in order, with a reference or with none for what's no citation.
pub fn answered(take draft: Draft, choices: [Int?]) -> Draft {
  open = draft.review().queries
  for at, reference in choices { give_answer(edit draft, open[at], reference) }

  draft
}

pub fn give_answer(edit draft: Draft, query: ShownCitation, reference: Int?) {
  found =
    draft.citations_of(draft.chapters.get(query.chapter) else panic("a query is in a chapter"))
  citation = found.first_where(each => each.date.start == query.at) else panic("a query is found")
  edit chapter = draft.chapters.get(query.chapter) else panic("a query is in a chapter")
  chapter.answers[query.at] = Answer.to(citation, reference)
}

// Gives each open query's doubt and candidates.
pub fn queries(draft: Draft) -> Text {
  draft.review().queries.map(query => "{query.doubt?.name else ""} {query.candidates}").join("; ")
}

pub fn revised_text(draft: Draft) -> Text {
  merge(draft).chapters.get(1)?.text else panic("a draft has a first chapter")
}

pub fn entries(draft: Draft) -> Text {
  draft.bibliography().entries.map(entry => entry.text).join("\n")
}
