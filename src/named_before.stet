// Tells whether the author of a year by itself is named right before it, as in "Said, E. (1978)".
// Giving that year its names would name him twice.
import ./bibliography { Bibliography }
import ./citations { Citation }
import ./labels
import ./prose
import ./reference { Listed }
import ./style { FiledName, Style, Word, words_in, words_of }
import ./words { Token, between }

// An equivalent may make one word of several, as "Abdurrahman" does.
const max_family_words = 4

// These may stand among a work's names.
const connectors = prose.word_set("and et al others ed eds trans jr ibn bin bint")

// One of a reference's authors, as the chapter lists him or as its label prints him.
data IndexedAuthor { id: Int, name: FiledName, title: Text }

// Each is found by his family name, its last word, or all its letters closed up.
pub type AuthorIndex { by_key: Map<Text, List<IndexedAuthor>> = Map() }

pub fn AuthorIndex.new(
  references: [Listed],
  bibliography: Bibliography,
  style: Style,
) -> AuthorIndex {
  var authors = AuthorIndex {}
  for listed in references {
    var names = Set.of(listed.reference.authors.map(author => author.filed(style)))
    for family in bibliography.label_for(listed.id).families {
      names.add(FiledName { family, given: bibliography.given_name_for(listed.id) })
    }

    for name in names {
      family = words_of(name.family)
      keys = [
        style.key_of_words(family),
        style.key_of_words(family.last_items(1)),
        words.fold(name.family),
      ]
      for key in Set.of(keys) {
        authors.by_key.get_or_insert(key, [])
          .push(IndexedAuthor { id: listed.id, name, title: listed.reference.title })
      }
    }
  }

  authors
}

pub fn AuthorIndex.is_named_before(self, citation: Citation, text: Str, style: Style) -> Bool {
  citation.leads.any(lead => @end(between(text, lead.start, lead.end), citation.candidates, style))
}

// Whether `lead` ends with the family name of an author of one of the `candidates`, and then with
// nothing but what may be more of their names.
fn AuthorIndex.end(self, lead: Str, candidates: [Int], style: Style) -> Bool {
  tokens = words.tokens(lead)
  name = words_in(tokens[(tokens.find_last_where(ends_names) else -1) + 1..])
  for last, word in reverse name {
    for first in max(last + 1 - max_family_words, 0)..=last {
      family = name[first..=last]
      for author in @by_key.get(style.key_of_words(family)) else continue {
        if candidates.has(author.id)
            and (has_capital(lead, family) or not prose.has_capital(author.name.family))
            and author.may_have(lead, name[last + 1..], style) {
          return true
        }
      }
    }

    if not is_among_names(lead, word, style) and not has_capital(lead, [word]) { break }
  }

  false
}

fn ends_names(token: Token) -> Bool {
  prose.is_opening(token)
    or prose.is_closing(token)
    or token.text is ";" | "?" | "!"
    or prose.ends_paragraph(token)
}

// Whether the words `after` his family name may be his given name and coauthors, and no title.
fn IndexedAuthor.may_have(self, lead: Str, after: [Word], style: Style) -> Bool {
  initials = words_of(@name.given).filter_map(word => labels.initial(word.letters))
  title = words_of(@title).map(word => word.letters)
  for at, word in after {
    if is_among_names(lead, word, style) { continue }

    may_be_name = initials.is_empty()
      or initials.any(initial => labels.initial(word.letters) == initial)
      or after[..at].any(earlier => earlier.letters == "and")
    if not may_be_name or title.has(word.letters) { return false }
  }

  true
}

// Whether it's like "E.", "al-" or "ed.".
fn is_among_names(lead: Str, word: Word, style: Style) -> Bool {
  connectors.has(word.letters)
    or style.looks_like_prefix(word)
    or (word.letters.char_count() == 1 and (has_capital(lead, [word]) or word.letters == "b"))
}

fn has_capital(lead: Str, name: [Word]) -> Bool {
  name.any(word => prose.has_capital(between(lead, word.start, word.end)))
}
