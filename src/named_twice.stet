// A year by itself gets its names when it's rewritten. This says where that would name its author
// twice. Such a year is left with no candidates, so the editor has to correct the chapter.
//
// There are two ways, which are seen at different times:
// - His family name stands earlier in its brackets, as in "(Said, Orientalism, 1978)". A `Lookout`
//   sees that while the chapter is read.
// - He's named right before it or its bracket, as in "Said, E. (1978)". That may be by the name
//   that the book prints. So the lookout only notes the year's `leads`, and an `AuthorIndex` reads
//   them once the labels are known.
import ./bibliography { Bibliography }
import ./citations { Citation, Span }
import ./gaps
import ./labels
import ./mentions { NameIndex }
import ./prose
import ./reference { Listed }
import ./style { FiledName, Style, Word, words_in, words_of }
import ./words { Token, between }

const lead_tokens = 60  // about 20 names and initials

// It's told of each token and each citation that the reader passes, in order.
pub type Lookout {
  clause: Clause = Clause { unread: 0 },
  leads_from: Size = 0,  // the token after the last citation that had names
}

// What has been in brackets since they opened, or since the last semicolon or citation. `named` has
// the references whose first family name stands there, before the token `unread`.
data Clause { unread: Size, named: Set<Int> = Set() }

pub fn Lookout.new() -> Lookout { Lookout {} }

pub fn Lookout.pass_token(edit self, token: Token, at: Size, is_in_brackets: Bool) {
  if token.text == ";" or (prose.is_opening(token) and not is_in_brackets) {
    @clause = Clause { unread: at + 1 }
  }
}

// `end` is the token after it. One that the editor has dismissed doesn't count.
pub fn Lookout.pass_citation(edit self, citation: Citation, end: Size) {
  @clause = Clause { unread: end }
  if citation.names is :written(_) { @leads_from = end }
}

// `before` is all the tokens before its year, and `openings` has the positions of the innermost two
// brackets that are open there. A further year `follows_names` that were read, so it needs no
// leads.
pub fn Lookout.check(
  edit self,
  edit citation: Citation,
  before: [Token],
  openings: [Size],
  follows_names: Bool,
  index: NameIndex,
) {
  if citation.names is :written(_) or citation.candidates.is_empty() { return }

  if not openings.is_empty() and @is_named_in_clause(citation.candidates, before, index) {
    citation = citation.without_candidates()
  } else if not follows_names {
    citation.leads = @leads(before, openings)
  }
}

fn Lookout.is_named_in_clause(
  edit self,
  candidates: [Int],
  before: [Token],
  index: NameIndex,
) -> Bool {
  @clause.named.extend(index.first_authors_in(before[@clause.unread..]).map(each => each.id))
  @clause.unread = before.size
  candidates.any(id => @clause.named.has(id))
}

// A year may be in inner brackets, as in "Said (Orientalism [1978])".
fn Lookout.leads(self, before: [Token], openings: [Size]) -> List<Span> {
  (openings + [before.size]).filter(end => end > @leads_from).filter_map(end => {
    lead = gaps.up_to_names(before[@leads_from..end].last_items(lead_tokens))
    some(Span { start: (try lead.first()).start, end: (try lead.last()).end })
  })
}

// An equivalent may make one word of several, as "Abdurrahman" does.
const max_family_words = 4

// These may stand among a work's names.
const connectors = prose.word_set("and et al others ed eds trans jr ibn bin bint")

// One of a reference's authors, as the chapter lists him or as its label prints him.
data IndexedAuthor { id: Int, name: FiledName, title: Text }

// Each is found by his family name, its last word, or all its letters closed up.
pub type AuthorIndex { by_key: Map<Text, List<IndexedAuthor>> = Map() }

pub fn AuthorIndex.new(
  references: [Listed],
  bibliography: Bibliography,
  style: Style,
) -> AuthorIndex {
  var authors = AuthorIndex {}
  for listed in references {
    var names = Set.of(listed.reference.authors.map(author => author.filed(style)))
    for family in bibliography.label_for(listed.id).families {
      names.add(FiledName { family, given: bibliography.given_name_for(listed.id) })
    }

    for name in names {
      family = words_of(name.family)
      keys = [
        style.key_of_words(family),
        style.key_of_words(family.last_items(1)),
        words.fold(name.family),
      ]
      for key in Set.of(keys) {
        authors.by_key.get_or_insert(key, [])
          .push(IndexedAuthor { id: listed.id, name, title: listed.reference.title })
      }
    }
  }

  authors
}

// `text` is the chapter's, in which a `Lookout` has noted the citation's leads.
pub fn AuthorIndex.check(self, edit citation: Citation, text: Str, style: Style) {
  is_named = citation.leads.any(
    lead => @is_named_in(between(text, lead.start, lead.end), citation.candidates, style)
  )
  if is_named { citation = citation.without_candidates() }
}

// Whether `lead` ends with the family name of an author of one of the `candidates`, and then with
// nothing but what may be more of their names.
fn AuthorIndex.is_named_in(self, lead: Str, candidates: [Int], style: Style) -> Bool {
  tokens = words.tokens(lead)
  name = words_in(tokens[(tokens.find_last_where(ends_names) else -1) + 1..])
  for last, word in reverse name {
    for first in max(last + 1 - max_family_words, 0)..=last {
      family = name[first..=last]
      for author in @by_key.get(style.key_of_words(family)) else continue {
        if candidates.has(author.id)
            and (has_capital(lead, family) or not prose.has_capital(author.name.family))
            and author.may_have(lead, name[last + 1..], style) {
          return true
        }
      }
    }

    if not is_among_names(lead, word, style) and not has_capital(lead, [word]) { break }
  }

  false
}

fn ends_names(token: Token) -> Bool {
  prose.is_opening(token)
    or prose.is_closing(token)
    or token.text is ";" | "?" | "!"
    or prose.ends_paragraph(token)
}

// Whether the words `after` his family name may be his given name and coauthors, and no title.
fn IndexedAuthor.may_have(self, lead: Str, after: [Word], style: Style) -> Bool {
  initials = words_of(@name.given).filter_map(word => labels.initial(word.letters))
  title = words_of(@title).map(word => word.letters)
  for at, word in after {
    if is_among_names(lead, word, style) { continue }

    may_be_name = initials.is_empty()
      or initials.any(initial => labels.initial(word.letters) == initial)
      or after[..at].any(earlier => earlier.letters == "and")
    if not may_be_name or title.has(word.letters) { return false }
  }

  true
}

// Whether it's like "E.", "al-" or "ed.".
fn is_among_names(lead: Str, word: Word, style: Style) -> Bool {
  connectors.has(word.letters)
    or style.looks_like_prefix(word)
    or (word.letters.char_count() == 1 and (has_capital(lead, [word]) or word.letters == "b"))
}

fn has_capital(lead: Str, name: [Word]) -> Bool {
  name.any(word => prose.has_capital(between(lead, word.start, word.end)))
}
