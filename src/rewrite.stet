// Rewrites a chapter's citations with the bibliography's labels.
import json { Json }
import unicode
import ./bibliography { Bibliography }
import ./citations { Citation, Written }
import ./labels { Label }
import ./prefixes
import ./prose
import ./sentences
import ./splice { Replacement, splice }
import ./style { FiledName, Style }
import ./volume { Chapter }
import ./words { between }

// `at` is the offset of its year in the author's text, and `label` is that of its entry.
pub data Rewritten { at: Int, was: Text, reference: Int, label: Text }

pub data Revised { title: Text, author: Text, text: Text, citations: List<Rewritten> }
pub Revised is Json

pub data OpenQuery {}

pub fn revise(chapter: Chapter, bibliography: Bibliography, style: Style) -> Revised {
  authors_by_id = Map.of(chapter.references, listed => (listed.id, listed.reference.authors))
  var replacements = List<Replacement>(), rewritten = List<Rewritten>()

  // The names that a reader would take a year without any to belong to.
  var names_in_force = ""
  var families = ""  // as they were last written
  for citation in chapter.citations(style) {
    if citation.names is not :continued {
      names_in_force = ""
      families = ""
    }

    id = match chapter.reading(citation) {
      :cites(cited) => cited
      :not_a_citation => continue
      :open(_) => fail OpenQuery {}
    }

    label = bibliography.label_for(id)
    authors = authors_by_id.get(id) else panic("a chapter cites its own references")
    cited_names = citation.names_for(id)
    if cited_names is :written(written) {
      families = written_name(chapter.text, written, style).family
    }

    printed = prefixes.kept_in(label, families, authors, style)
    if cited_names is :written(written) {
      is_same_author = written.given is not none and label.has_first_author(authors, style)
      var names = new_names(chapter.text, written, printed, is_same_author, style)
      keep_capital(edit names, chapter.text, replacements.last()?.start else 0)
      replacements.push(names)
      names_in_force = label.names()
    }

    date = if names_in_force == label.names() { label.date.text() } else { printed.text() }
    replacements.push(Replacement {
      start: citation.date.start,
      end: citation.date.end,
      text: date,
    })

    names_in_force = label.names()

    was = between(chapter.text, citation.start(), citation.date.end)
    rewritten.push(Rewritten { at: citation.date.start, was, reference: id, label: label.text() })
  }

  text = splice(chapter.text, replacements)
  Revised { title: chapter.title, author: chapter.author, text, citations: rewritten }
}

// The family names as they were written, with the prefix of "(Jabarti, A. al- 1880)".
fn written_name(text: Str, written: Written, style: Style) -> FiledName {
  given = if written.given_after is some(span) { between(text, span.start, span.end) } else { "" }
  style.filed(between(text, written.families.start, written.families.end), given)
}

// A given name before the family names stays, unless the label has its own or begins with another
// author. One after them always gives way.
fn new_names(
  text: Str,
  written: Written,
  take label: Label,
  is_same_author: Bool,
  style: Style,
) -> Replacement {
  var start = written.families.start, replaced_given = written_name(text, written, style).given
  if written.given is some(given) and not (is_same_author and label.given.is_empty()) {
    name = between(text, given.start, start)
    is_repeated = words.fold(label.given).starts_with(words.fold(name))
    if is_repeated or not given.may_be_prose {
      start = given.start
      replaced_given = name
    }
  }

  if style.key(label.given).starts_with(style.key(replaced_given)) {
    label.given = style.with_prefix_of(replaced_given, label.given)
  }

  after = written.given_after
    else return Replacement { start, end: written.families.end, text: label.names() }

  // In "(Said, E.1978)", only the initial's full stop kept the name apart from its year.
  is_closed_up = not words.fold(between(text, after.end, text.size).first_bytes(1)).is_empty()
  Replacement { start, end: after.end, text: label.names() + if is_closed_up { " " } else { "" } }
}

// "Al-Jabarti" keeps its capital at the start of a sentence, though the bibliography has
// "al-Jabarti". `since` is the start of the text, or of the last year that was rewritten.
fn keep_capital(edit names: Replacement, text: Str, since: Size) {
  (ayn, letter) = first_letter(names.text)
  was = first_letter(between(text, names.start, names.end)).1
  if prose.has_capital(was)
      and not prose.has_capital(letter)
      and sentences.starts_after(words.tokens(between(text, since, names.start))) {
    names.text = ayn + unicode.upper(letter) + names.text.trim_prefix(ayn + letter)
  }
}

// Returns it with any ayn that comes before it.
fn first_letter(names: Str) -> (Str, Str) {
  (ayn, rest) = unicode.split_prefix_where(names, words.is_ayn)
  (ayn, unicode.first_graphemes(rest, 1))
}
