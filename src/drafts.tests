// Helpers for the tests that take a small volume from its manuscripts to its revised text.
import ./answers { Answer }
import ./editions { editions_of }
import ./merge { merge }
import ./reference { Reference }
import ./review { Draft, ShownCitation }
import ./rulings { Ruling }
import ./samples { roster_of, style_of }
import ./volume { Chapter, Manuscript, Volume }

pub const plain_sheet = `
  {"ignored_prefixes": ["al-", "el-"],
   "equivalents": [{"print": "Jabarti", "spellings": ["Gabarti"]}]}
  `

// Chapter 1 has `text` and its `list`, and chapter 2 has just the `other_list`. References have ids
// from 1, and the editor has ruled that each of `works` is one work.
pub fn draft_of(
  text: Str,
  list: [Reference],
  other_list: [Reference] = [],
  works: [List<Int>] = [],
  sheet: Str = plain_sheet,
) -> Draft {
  ruled(volume_of([(text, copy list), ("", copy other_list)], sheet), works)
}

// Each of `chapters` is a text and its list. They're numbered from 1, and so are their references.
pub fn volume_of(chapters: [(Str, List<Reference>)], sheet: Str = plain_sheet) -> Draft {
  var volume = Volume { title: "A Book" }, received = Map<Int, Chapter>()
  for at, (text, references) in chapters {
    received[at + 1] = volume.receive(Manuscript { title: "A Chapter", text, references }, none)
  }

  Draft { revision: 1, chapters: received, rulings: volume.rulings, style: style_of(sheet) }
}

// `lines` are as `roster_of` reads them.
pub fn with_list(draft: Draft, lines: [Str]) -> Draft {
  Draft { ..draft, roster: roster_of(lines) }
}

pub fn ruled(take draft: Draft, works: [List<Int>]) -> Draft {
  editions = editions_of(draft.printed_references(), draft.style)
  draft.rulings.record(Ruling { works }, editions)
  draft
}

// Merges the references that have one publisher, by which a drawn book marks each true work.
pub fn ruled_by_marks(take draft: Draft) -> Draft {
  by_mark = draft.sent_references().group_by(listed => listed.reference.publisher)
  works = by_mark.map((_, same) => same.map(listed => listed.id))
  ruled(draft, works)
}

pub fn proposed(draft: Draft) -> List<List<Int>> {
  draft.review().proposals.map(proposal => proposal.references.map(each => each.id))
}

// Gives each group of similar names on a line.
pub fn groups(draft: Draft) -> Text {
  draft.review().similar_names
    .map(
      group => group.names.map(name => "{name.family}, {name.given} {name.references}").join("; ")
    )
    .join("\n")
}

// Answers the open queries in order, with a reference or with none for what's no citation.
pub fn answered(take draft: Draft, choices: [Int?]) -> Draft {
  open = draft.review().queries
  for at, reference in choices { give_answer(edit draft, open[at], reference) }

  draft
}

// Answers the first open query until there's none, since an answer may raise or settle another.
// `choose` is given the draft as it then stands.
pub fn all_answered(take draft: Draft, choose: fn(Draft, ShownCitation) -> Int?) -> Draft {
  while draft.review().queries.first() is some(query) {
    choice = choose(draft, query)
    give_answer(edit draft, query, choice)
  }

  draft
}

// The editor takes each query's first candidate, and dismisses one that has none.
pub fn with_first_choices(take draft: Draft) -> Draft {
  all_answered(draft, (_, query) => query.candidates.first())
}

fn give_answer(edit draft: Draft, query: ShownCitation, reference: Int?) {
  found =
    draft.citations_of(draft.chapters.get(query.chapter) else panic("a query is in a chapter"))
  citation = found.first_where(each => each.date.start == query.at) else panic("a query is found")
  edit chapter = draft.chapters.get(query.chapter) else panic("a query is in a chapter")
  chapter.answers[query.at] = Answer.to(citation, reference)
}

// Gives each open query's doubt and candidates.
pub fn queries(draft: Draft) -> Text {
  draft.review().queries.map(query => "{query.doubt?.name else ""} {query.candidates}").join("; ")
}

pub fn revised_text(draft: Draft) -> Text {
  merge(draft).chapters.get(1)?.text else panic("a draft has a first chapter")
}

pub fn revised_texts(draft: Draft) -> List<Text> {
  merge(draft).chapters.map((_, each) => each.text)
}

pub fn entries(draft: Draft) -> Text {
  draft.bibliography().entries.map(entry => entry.text).join("\n")
}
