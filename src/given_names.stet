// Decides which words before a citation's family names give way to its label.
import ./citations { Citation, Doubled, Written }
import ./bibliography { Bibliography }
import ./labels { Label }
import ./lineage
import ./named_before { AuthorIndex }
import ./persons
import ./citation_prefixes
import ./reference { Listed, Person }
import ./style { Style, Word, words_of }
import ./words { between }

// Returns where the label goes without asking. A given name stays, unless the label has its own or
// begins with another author. `authors` are those of the chapter's own reference, and `printed` is
// the given name of the entry's first.
pub fn replaced_from(
  text: Str,
  written: Written,
  label: Label,
  printed: Str,
  authors: [Person],
  style: Style,
) -> Size {
  claim result == written.families.start
    or result == written.given?.start
    or written.name_starts.has(result)
    or written.inner_starts.has(result)

  end = written.families.start
  if not written.has_words_before() { return end }

  own = own_given(label, authors, style)
  if written.name_starts.first_where(start => repeats(between(text, start, end), own))
      is some(start) {
    return start
  }

  if written.given is some(given)
      and not (own.is_empty() and label.has_first_author(authors, style)) {
    if is_entrys_own(text, written, label, printed, authors, style) {
      for start in [given.start] + written.inner_starts {
        if is_in_family(between(text, start, end), label, printed, authors) { return start }
      }
    } else if not given.may_be_prose
        or words.fold(own).starts_with(words.fold(between(text, given.start, end))) {
      return given.start
    }
  }

  // A "b." gives way to the label's "Ibn".
  last = written.inner_starts.last() else written.name_starts.last() else return end
  has_link = lineage.starts_with_link(label.names())
  if has_link and lineage.starts_with_link(between(text, last, end)) { last } else { end }
}

// Whether the given name is that of the entry's first author, however the label spells his
// family's.
fn is_entrys_own(
  text: Str,
  written: Written,
  label: Label,
  printed: Str,
  authors: [Person],
  style: Style,
) -> Bool {
  given = written.given else return false
  if given.may_be_prose or not label.given.is_empty() or words.fold(printed).is_empty() {
    return false
  }

  families = label.families.map(family => style.key(family))
  (labels.listed_as(0, families, authors.map(author => author.family_key(style))) else 0) == 0
    and persons.are_like(between(text, given.start, written.families.start), printed, style)
}

// Whether the label's family name has taken in this `end` of a given name, as "Abu Zayd" has from
// "Zayd, Nasr Abu", or "Abd al-Nasir" from "Nasser, Gamal Abdel".
fn is_in_family(end: Str, label: Label, printed: Str, authors: [Person]) -> Bool {
  family = label.families[0]
  first = words_of(end).first_where(word => word.joint is not :hyphen) else return false
  (has_word_like(family, first) and not has_word_like(printed, first))
    or words.are_alike(words.fold(end + authors[0].family), words.fold(family))
}

fn has_word_like(name: Str, word: Word) -> Bool {
  words_of(name)
    .any(each => each.joint is not :hyphen and words.are_alike(each.letters, word.letters))
}

// Returns `start`, or the offset after a quotation mark that stands there. As before a family name,
// it's an ayn only if the name has none of its own, and the list or the label has one.
pub fn past_quotation(text: Str, start: Size, label: Label, authors: [Person]) -> Size {
  claim is_start_of(result, text, start)

  (mark, size) = text.decode_char(start) else return start
  is_ayn = not starts_with_ayn(text, start + size)
    and (starts_with_ayn(label.names(), 0) or starts_with_ayn(authors[0].given, 0))
  if words.is_quote(mark) and not is_ayn { start + size } else { start }
}

// `at` is `start`, or else it leaves out a quote that stands there.
pub spec fn is_start_of(at: Size, text: Str, start: Size) -> Bool {
  at == start
    or (text.decode_char(start) is some((mark, size))
      and words.is_quote(mark)
      and at == start + size)
}

fn starts_with_ayn(text: Str, at: Int) -> Bool {
  text.decode_char(at) is some((first, _)) and words.is_ayn(first)
}

// The label's given name, which may be part of a name that's listed whole, as in "Taha Husayn".
fn own_given(label: Label, authors: [Person], style: Style) -> Text {
  if not label.given.is_empty() { return label.given }

  first = label.families[0]
  if style.family_start(first, authors[0].filed(style).family) is some(start) {
    return words.tidy(between(first, 0, start))
  }

  if label.has_first_author(authors, style) { return "" }

  // It's another spelling or another name, so any word but its last may be a given name. So may its
  // only word, if the chapter's list has the two names the wrong way round.
  name = words_of(first)
  last = name.find_last_where(word => not style.is_prefix(word)) else return ""
  before = name[..last].last_where(word => not style.is_prefix(word)) else return first
  between(first, 0, before.end)
}

// Whether a `name` that the chapter's list doesn't have is the label's `given` one, in any
// spelling.
fn repeats(as_written: Str, given: Str) -> Bool {
  // A link is no initial, though it's written "b.".
  name = lineage.spelled_like(lineage.spelled_like(as_written, "ibn"), given)
  (written, printed) = (words.fold(name), words.fold(given))
  not printed.is_empty()
    and (printed.starts_with(written)
      or words.are_alike(written, printed)
      or name.starts_with("{given} "))
}

// Whether the labels could change what `with_doubts` makes of this citation.
pub fn depends_on_labels(citation: Citation) -> Bool {
  citation.candidates.any(id => {
    :written(names) = citation.names_for(id) else return not citation.leads.is_empty()
    names.has_words_before() or names.may_have_rival_prefix
  })
}

// Adds a doubt to each of `found` whose label might double a given name, or read as another's after
// one. "Taha" can't be told from "Tellingly", so only the editor can let it give way to "T.". A
// year by itself loses its candidates if one's author is named right before it. She's also asked if
// a label would replace a prefix.
pub fn with_doubts(
  take found: List<Citation>,
  text: Str,
  references: [Listed],
  bibliography: Bibliography,
  style: Style,
) -> List<Citation> {
  claim (old found).any(citation => depends_on_labels(citation)) or result == old found

  authors_by_id = Map.of(references, listed => (listed.id, listed.reference.authors))
  has_leads = found.any(citation => not citation.leads.is_empty())
  all_authors = AuthorIndex(if has_leads { references } else { [] }, bibliography, style)
  for edit citation in found {
    if not depends_on_labels(citation) { continue }

    if citation.leads.any(
      lead => all_authors.end(between(text, lead.start, lead.end), citation.candidates, style)
    ) {
      citation = citation.without_candidates()
      continue
    }

    doubled = citation.candidates.filter_map(id => {
      :written(written) = citation.names_for(id) else return none
      authors = authors_by_id.get(id) else panic("a chapter cites its own references")
      (label, printed) = (bibliography.label_for(id), bibliography.given_name_for(id))
      start = try (doubled_from(text, written, label, printed, authors, style)
        else misleading_from(text, written, label, printed, authors, bibliography, style))
      some(Doubled { reference: id, start })
    })

    has_rival = citation.doubt is none and citation.candidates.any(id => {
      :written(written) = citation.names_for(id) else return false
      authors = authors_by_id.get(id) else panic("a chapter cites its own references")
      citation_prefixes.would_replace(
        between(text, written.families.start, written.families.end),
        bibliography.label_for(id),
        authors,
        style,
      )
    })

    if has_rival or not doubled.is_empty() {
      citation = Citation { ..citation, doubt: :more_names, doubled }
    }
  }

  found
}

// Returns the start of the nearest word that would stay, though it may be the label's given name.
fn doubled_from(
  text: Str,
  written: Written,
  label: Label,
  printed: Str,
  authors: [Person],
  style: Style,
) -> Size? {
  end = written.families.start
  if replaced_from(text, written, label, printed, authors, style) != end
      or is_entrys_own(text, written, label, printed, authors, style) {
    return none
  }

  own = own_given(label, authors, style)
  first = (try style.stem(words_of(own)).first()).letters
  var starts = written.name_starts
  if written.given is some(given) {
    // The "Abu" of "Nasr Abu Zayd" may be the label's, though "Nasr Abu" fits the listed "N.".
    inner = words_of(between(text, given.start, end))
    starts.extend(inner.map(word => given.start + word.start))
  }

  var at = try starts.find_last_where(start => {
    name = between(text, start, end)
    repeats(name, own) or (first.char_count() == 1 and words.fold(name).starts_with(first))
  })

  // The "al-" of "al-Tayyib" goes with it, and so does the "ʿAbd" of "ʿAbd Allah".
  while at > 0
      and words_of(between(text, starts[at - 1], starts[at])) is [word]
      and (word.joint is :hyphen or style.is_prefix(word) or word.letters is "abd" | "abu") {
    at -= 1
  }

  starts[at]
}

// Returns the start of any words that would stay, though they'd lead a reader to another entry.
fn misleading_from(
  text: Str,
  written: Written,
  label: Label,
  printed: Str,
  authors: [Person],
  bibliography: Bibliography,
  style: Style,
) -> Size? {
  end = replaced_from(text, written, label, printed, authors, style)
  var starts = written.name_starts
  if written.given is some(given) { starts.push(given.start) }

  starts.first_where(
    start => start < end and bibliography.is_mistakable(between(text, start, end), label, style)
  )
}
