// Works out what replaces each citation's names and year.
import unicode
import ./bibliography { Bibliography }
import ./citations { Citation, Span, Written }
import ./given_names { Renaming, is_start_of }
import ./labels { Label }
import ./citation_prefixes
import ./prose
import ./sentences
import ./splice { Replacement }
import ./style { FiledName, Style }
import ./volume { Chapter }
import ./words { between }

// `printed` is the label of the reference's entry, with any prefixes that the chapter's author
// wrote. `names` is none if he wrote no names, and then `year` may bring them, unless they have to
// go before an original date.
pub data Change { reference: Int, printed: Label, names: Replacement?, year: Replacement }

pub data OpenQuery {}

// Returns a change for each of `found`, or none for one that the editor has dismissed.
pub fn plan(
  chapter: Chapter,
  found: [Citation],
  bibliography: Bibliography,
  style: Style,
) -> List<Change?> {
  claim succeeds == every citation in found { chapter.reading(citation) is not :open(_) }
  claim if succeeds { result.size == found.size }
  claim if succeeds {
    every at, planned in result {
      is_right(planned, chapter, found[..at], found[at], bibliography, style)
    }
  }

  authors_by_id = Map.of(chapter.references, listed => (listed.id, listed.reference.authors))
  var planned = List<Change?>(), last_year: Size = 0

  // The reference whose names a reader would take a year without any to have.
  var in_force: Int? = none
  var name = FiledName { family: "", given: "" }  // as it was last written
  for at, citation in found {
    invariant planned.size == at and in_force == cited_last(chapter, found[..at])
    invariant every i, each in planned {
      is_right(each, chapter, found[..i], found[i], bibliography, style)
    }

    if citation.names is not :continued {
      in_force = none
      name = FiledName { family: "", given: "" }
    }

    id = match chapter.reading(citation) {
      :cites(cited) => cited
      :not_a_citation => {
        planned.push(none)
        continue
      }
      :open(_) => fail OpenQuery {}
    }

    label = bibliography.label_for(id)
    authors = authors_by_id.get(id) else panic("a chapter cites its own references")
    var names: Replacement? = none, start = citation.start()
    cited_names = citation.names_for(id)
    if cited_names is :written(written) {
      entry_given = bibliography.given_name_for(id)
      renaming = Renaming { text: chapter.text, written, label, entry_given, authors, style }
      start = citation.doubled_from(id) else renaming.replaced_from()
      if start < written.families.start {
        start = given_names.past_quotation(chapter.text, start, label, authors)
      }

      name = written_name(chapter.text, written, start, style)
    }

    var printed = citation_prefixes.kept_in(label, name, authors, style)
    if cited_names is :written(written) {
      names = new_names(chapter.text, written, start, name.given, edit printed, last_year, style)
    }

    has_names = names is not none
      or (in_force is some(last) and bibliography.label_for(last).names() == label.names())
    if not has_names and citation.original is some(before) {
      names = Replacement {
        start: before,
        end: before,
        text: spaced(printed, chapter.text, before),
      }
    }

    year = Replacement {
      start: citation.date.start,
      end: end_of_year(chapter.text, citation.date, label),
      text: if has_names or names is not none { label.date.text() } else { printed.text() },
    }

    planned.push(Change { reference: id, printed, names, year })
    in_force = id
    last_year = citation.date.start
  }

  planned
}

// What has to become of a citation that comes after the `earlier` ones.
pub spec fn is_right(
  planned: Change?,
  chapter: Chapter,
  earlier: [Citation],
  citation: Citation,
  bibliography: Bibliography,
  style: Style,
) -> Bool {
  :cites(id) = chapter.reading(citation) else return planned is none
  change = planned else return false
  label = bibliography.label_for(id)
  follows_its_names = citation.names is :continued
    and cited_last(chapter, earlier) is some(last)
    and bibliography.label_for(last).names() == label.names()

  change.reference == id
    and change.year.start == citation.date.start
    and ends_year(chapter.text, change.year.end, citation.date, label)
    and citation_prefixes.is_kept_in(change.printed, label, style)
    and if citation.names_for(id) is :written(written) {
      change.names is some(names)
        and spans_names(chapter.text, names, written, citation.doubled_from(id))
        and prints_names(names.text, change.printed)
        and change.year.text == label.date.text()
    } else if not follows_its_names and citation.original is some(before) {
      change.names is some(names)
        and (names.start, names.end) == (before, before)
        and (names.text == "{change.printed.names()} "
          or names.text == " {change.printed.names()} ")
        and change.year.text == label.date.text()
    } else {
      change.names is none
        and change.year.text
          == if follows_its_names { label.date.text() } else { change.printed.text() }
    }
}

// The same change, with the year of reference `id`, whose `label` has the same names. `year` is
// where the author's own stands.
pub fn Change.redated(self, id: Int, label: Label, text: Str, year: Span) -> Change {
  claim result.reference == id and result.is_redated(self, label, text, year)

  printed = Label { ..@printed, date: label.date }
  brings_names = @year.text == @printed.text()
  Change {
    reference: id,
    printed,
    names: @names,
    year: Replacement {
      start: year.start,
      end: end_of_year(text, year, label),
      text: if brings_names { printed.text() } else { label.date.text() },
    },
  }
}

// It prints the names that `planned` does, in the same place, and the date of `label`.
pub spec fn Change.is_redated(self, planned: Change, label: Label, text: Str, year: Span) -> Bool {
  @names == planned.names
    and @printed == Label { ..planned.printed, date: label.date }
    and @year.start == year.start
    and ends_year(text, @year.end, year, label)
    and @year.text
      == if planned.year.text == planned.printed.text() {
        @printed.text()
      } else {
        label.date.text()
      }
}

// Returns the label's names, with the spaces that they need at this offset.
fn spaced(label: Label, text: Str, at: Size) -> Text {
  follows_word =
    prose.ends_in(words.tokens(between(text, 0, at).last_bytes(4)), last => last.kind is :word)
  if follows_word { " {label.names()} " } else { "{label.names()} " }
}

// Nothing after the year is replaced, but for a full stop that the new one ends in too.
spec fn ends_year(text: Str, end: Size, year: Span, label: Label) -> Bool {
  end == year.end
    or (end == year.end + 1 and text.get(year.end) == '.' and label.date.text().ends_with("."))
}

// A sentence that now ends in "n.d." doesn't get a second full stop.
fn end_of_year(text: Str, year: Span, label: Label) -> Size {
  claim ends_year(text, result, year, label)

  shares_stop =
    label.date.text().ends_with(".") and text.get(year.end) == '.' and text.get(year.end - 1) != '.'
  if shares_stop { year.end + 1 } else { year.end }
}

// The reference that was cited last, if only further years that were dismissed have come since.
spec fn cited_last(chapter: Chapter, citations: [Citation]) -> Int? {
  last = citations.last() else return none
  if chapter.reading(last) is :cites(id) { return id }
  if last.names is :continued { cited_last(chapter, citations[..citations.size - 1]) } else { none }
}

spec fn prints_names(text: Str, label: Label) -> Bool {
  text == label.names()
    or text == label.names() + " "
    or text == capitalized(label.names())
    or text == capitalized(label.names()) + " "
}

spec fn spans_names(text: Str, names: Replacement, written: Written, doubled_from: Size?) -> Bool {
  (names.start == written.families.start
      or (written.given is some(given) and is_start_of(names.start, text, given.start))
      or (doubled_from is some(start) and is_start_of(names.start, text, start))
      or any earlier in written.name_starts { is_start_of(names.start, text, earlier) }
      or any later in written.inner_starts { is_start_of(names.start, text, later) })
    and names.end == (written.given_after?.end else written.families.end)
}

// The names that give way from `start` on, with the prefix of "(Jabarti, A. al- 1880)". A given
// name after the family name always does.
fn written_name(text: Str, written: Written, start: Size, style: Style) -> FiledName {
  after = if written.given_after is some(span) { between(text, span.start, span.end) } else { "" }
  var name = style.filed(between(text, written.families.start, written.families.end), after)
  if start < written.families.start { name.given = between(text, start, written.families.start) }
  name
}

// The label's own given name takes any prefix that was written on the one that it replaces.
fn new_names(
  text: Str,
  written: Written,
  start: Size,
  replaced_given: Str,
  edit label: Label,
  since: Size,
  style: Style,
) -> Replacement {
  claim result.start == start and result.end == (written.given_after?.end else written.families.end)
  claim prints_names(result.text, label)
  claim label == Label { ..old label, given: label.given }
  claim citation_prefixes.is_prefixed(label.given, old label.given, style)

  if style.key(label.given).starts_with(style.key(replaced_given)) {
    label.given = style.with_prefix_of(replaced_given, label.given)
  }

  end = written.given_after?.end else written.families.end
  var names = label.names()
  if needs_capital(names, text, Span { start, end }, since) { names = capitalized(names) }

  if is_closed_up(text, written, end) { names.add(" ") }

  Replacement { start, end, text: names }
}

// Whether the names that `end` here would run into their year, as in "Said1978". In
// "(Said, E.1978)", only the initial's full stop kept them apart.
fn is_closed_up(text: Str, written: Written, end: Size) -> Bool {
  (next, _) = text.decode_char(end) else return false
  (unicode.is_letter(next) or unicode.is_digit(next))
    and (written.given_after is not none
      or prose.ends_in(
        words.tokens(between(text, written.families.start, end)),
        last => last.kind is :word,
      ))
}

// "Al-Jabarti" keeps its capital at the start of a sentence, though the bibliography has
// "al-Jabarti". `since` is the start of the text, or of the last year that was rewritten.
fn needs_capital(names: Str, text: Str, replaced: Span, since: Size) -> Bool {
  prose.has_capital(first_letter(between(text, replaced.start, replaced.end)).1)
    and not prose.has_capital(first_letter(names).1)
    and sentences.starts_after(words.tokens(between(text, since, replaced.start)))
}

fn capitalized(names: Str) -> Text {
  (ayn, letter) = first_letter(names)
  ayn + unicode.upper(letter) + names.trim_prefix(ayn + letter)
}

// Returns it with any ayn that comes before it.
fn first_letter(names: Str) -> (Str, Str) {
  (ayn, rest) = unicode.split_prefix_where(names, words.is_ayn)
  (ayn, unicode.first_graphemes(rest, 1))
}
