// Finds the author and year citations in a chapter's text.
//
// A citation that's missed would keep a letter that now means another work. So any year that might
// be a citation is reported, with a doubt unless it's plain which reference it cites.
//
// This file walks the text, and keeps what's found. Each of its parts reads one kind of thing.
part cited_names, further_letters, further_years, unusual_years

import ./citations { Alternative, Citation, Doubt, Span, Written }
import ./dates { Date }
import ./gaps
import ./mentions { Citable, Inverted, Mention, NameIndex }
import ./named_twice { Lookout }
import ./original_dates
import ./prose { ends_in, is_space, without_last }
import ./reference { Listed }
import ./sentences
import ./style { Style }
import ./words { Token, tokens_before, tokens_from }

// `is_dismissed` says whether the editor has answered that something is no citation.
pub fn find(
  text: Str,
  references: [Listed],
  style: Style,
  is_dismissed: fn(Citation) -> Bool,
) -> List<Citation> {
  tokens = words.tokens(text)
  var reader = Reader(references, style), at = 0
  while at < tokens.size { at = reader.read(tokens, at, is_dismissed) }

  reader.found
}

type Reader {
  // What the chapter's list has.
  index: NameIndex,
  by_year: Map<Text, List<Int>> = Map(),
  by_date: Map<Date, List<Int>> = Map(),
  letters: Set<Text> = Set(),      // of any listed date
  span_starts: Set<Text> = Set(),  // the first year of each listed span

  // What has been read.
  found: List<Citation> = [],
  brackets: List<Bracket> = [],  // those that are open
  reach: Reach = Reach {},
  series: Series? = none,
  lookout: Lookout = Lookout(),
}

fn Reader.new(references: [Listed], style: Style) -> Reader {
  var reader = Reader { index: NameIndex(references, style) }
  for listed in references {
    date = listed.reference.date()
    reader.by_year.get_or_insert(date.year, []).push(listed.id)
    reader.by_date.get_or_insert(date, []).push(listed.id)
    reader.letters.add(date.letter)
    if date.is_span() { reader.span_starts.add(date.first_year()) }
  }

  reader
}

// How far back from a year each search may go, as a position among the tokens.
data Reach {
  // For its names: to the last date, even one that's no citation.
  names: Size = 0,
  // For an author further off: to the last citation with names, since his title may have a date.
  distant_author: Size = 0,
  // For an original date: to the last citation that isn't dismissed, since "[1950]" may be one.
  original_date: Size = 0,
}

// It opens at the token `at`. `ended` has each series in it that's over, though a further letter
// may still follow.
data Bracket { at: Size, ended: List<Series> = [] }

// A date that takes `size` tokens. One that's just a letter may be a word, as in "1956b, a novel".
data Dated { date: Date, size: Size, may_be_word: Bool = false }

// A date in the text, with the tokens on either side of it. `before` goes back as far as its names
// may, and `further_before` as far as a distant author may.
data Place {
  before: [Token],
  further_before: [Token],
  date: Date,
  span: Span,
  after: [Token],
  may_be_word: Bool,
}

// A possible citation, and the references that a further year may cite.
data Found { citation: Citation, citables: List<Citable> }

// A date or a letter in the text. `found` is none if it's a page or an ordinary date.
data Sighting {
  dated: Dated,
  found: Found?,
  is_unusual: Bool = false,  // Its form may well be something else, so it's always a query.
  resumes: Series? = none,   // It's a letter of this series, which had ended.
}

// Reads what starts at `tokens[at]`, and returns the position after it. Where two readings begin
// alike, the one that would otherwise be hidden is tried first:
// - the "[1950]" of "[1950] 1957" has a year in it;
// - the unusual "1956 B" begins with a usual year, and "N.D." with a letter;
// - a listed letter n is asked about even where it begins "n.d.".
fn Reader.read(edit self, tokens: [Token], at: Size, is_dismissed: fn(Citation) -> Bool) -> Size {
  if @pass_original_date(tokens, at) is some(end) { return end }

  sighting = @unusual_year(tokens, at)
    else @further_letter(tokens, at)
    else @usual_year(tokens, at) else {
      @pass(tokens[at], at)
      return at + 1
    }

  end = at + sighting.dated.size
  @keep(sighting, tokens, at, is_dismissed)
  end
}

// Passes one that's right after the last citation's year, or else right before another year.
fn Reader.pass_original_date(edit self, tokens: [Token], at: Size) -> Size? {
  end = at + (try original_dates.size_at(tokens[at..]))
  if edit @series is some(series)
      and at <= series.end + 1
      and original_dates.plain_size_at(tokens[at..]) is not none {
    series.end = end
    return end
  }

  if @starts_year(tokens, end + 1) { end } else { none }
}

fn Reader.starts_year(self, tokens: [Token], at: Size) -> Bool {
  first = tokens.get(at) else return false
  dates.date_at(tokens[at..]) is not none
    or @unusual_year(tokens, at)?.found?.citation.date.start == first.start
}

fn Reader.place(self, tokens: [Token], at: Size, dated: Dated) -> Place {
  (last, after) = (tokens[at + dated.size - 1], tokens[at + dated.size..])

  // Where "n.d." ends a sentence, its last full stop has to outlast it.
  is_stop_shared = last.text == "." and @brackets.is_empty() and starts_sentence(after)
  Place {
    before: tokens[@reach.names..at],
    further_before: tokens[@reach.distant_author..at],
    date: dated.date,
    span: Span { start: tokens[at].start, end: if is_stop_shared { last.start } else { last.end } },
    after,
    may_be_word: dated.may_be_word,
  }
}

// Takes in a sighting that starts in `tokens[at]`.
fn Reader.keep(
  edit self,
  take sighting: Sighting,
  tokens: [Token],
  at: Size,
  is_dismissed: fn(Citation) -> Bool,
) {
  Sighting { dated, found: possible, is_unusual, resumes } = take sighting
  var found = take possible else {
    @reach.names = at + dated.size
    return
  }

  // An answer goes with a citation's candidates, so it's looked up again once they're settled.
  if not is_dismissed(found.citation) { @look_out(edit found, tokens[..at]) }
  is_cited = not is_dismissed(found.citation)

  // It may be initials, as in "1956b; A. Husayn 1926", so it's left for the next names.
  if is_unusual and not is_cited {
    if found.citation.names is not :continued { @end_series() }
    @found.push(found.citation)
    return
  }

  if resumes is not none {
    @end_series()
    @series = resumes
  }

  @add_to_series(found, dated, tokens, at, is_cited)
  @add(found.citation, tokens[..at], at + dated.size, is_cited)
}

// Takes away a year's candidates if giving it names would name an author twice.
fn Reader.look_out(edit self, edit found: Found, before: [Token]) {
  openings = @brackets.last_items(2).map(bracket => bracket.at)
  follows_names = not found.citables.is_empty() and @series?.head.is_dismissed != true
  @lookout.check(edit found.citation, before, openings, follows_names, @index)
}

// `before` is all the tokens before its date, and `end` is the one after that.
fn Reader.add(edit self, take citation: Citation, before: [Token], end: Size, is_cited: Bool) {
  citation.original = original_dates.start_of_last(before[@reach.original_date..])
  @reach.names = end
  if citation.names is :written(_) { @reach.distant_author = end }
  if is_cited {
    @reach.original_date = end
    @lookout.pass_citation(citation, end)
  }

  @found.push(citation)
}

// Whether a full stop before `after` would end a sentence.
fn starts_sentence(after: [Token]) -> Bool {
  [space, next, ..] = after else return after.all(token => token.kind is :space)
  prose.ends_paragraph(space) or (is_space(space) and prose.has_capital(next.text))
}

fn Reader.pass(edit self, token: Token, at: Size) {
  ends_paragraph = prose.ends_paragraph(token)
  @lookout.pass_token(token, at, is_in_brackets: not @brackets.is_empty())

  if @series is some(series) {
    is_in_locator = prose.is_in_locator(token)
      or (series.has_arabic_digits and dates.is_arabic_number(token.text))
    if ends_paragraph or not is_in_locator or @index.is_family_word(token) { @end_series() }
  }

  if prose.is_opening(token) { @brackets.push(Bracket { at }) }
  if prose.is_closing(token) { _ = @brackets.pop() }
  if ends_paragraph { @brackets.clear() }
}

fn Reader.usual_year(self, tokens: [Token], at: Size) -> Sighting? {
  dated = try @year_at(tokens[at..])
  Sighting { dated, found: @citation_at(@place(tokens, at, dated), @since_last(tokens, at)) }
}

// Reads a year, with a listed letter that's set apart from it, as in "1956 a" or "1956(a)".
fn Reader.year_at(self, tokens: [Token]) -> Dated? {
  (date, size) = try dates.cited_at(tokens)
  (letter, count) = letter_apart(tokens[size..]) else return Dated { date, size }
  lettered = Date { ..date, letter }
  if date.letter.is_empty() and @by_date.has(lettered) {
    Dated { date: lettered, size: size + count }
  } else {
    Dated { date, size }
  }
}

// Returns what may be such a letter, and the number of tokens up to its end.
fn letter_apart(after: [Token]) -> (Str, Size)? {
  match after {
    [opening, letter, closing, ..] if opening.text == "(" and closing.text == ")" =>
      (letter.text, 3)
    [gap, letter, ..] if (is_space(gap) or gap.is_hyphen()) and ends_letter(after[2..]) =>
      (letter.text, 2)
    _ => none
  }
}

fn Reader.citation_at(self, place: Place, since_last: [Token]) -> Found? {
  if @series is some(series) and role_after(since_last) is some(role) {
    return @continued(place, series, role)
  }

  @named_at(place)
}

fn Reader.doubt_of_prose(self, place: Place) -> Doubt? {
  if place.may_be_word
      or (place.date.letter.is_empty() and @brackets.is_empty() and place.runs_on()) {
    :may_be_prose
  } else {
    none
  }
}

// Returns the references of this year, or just the one that has this letter.
fn narrowed(citables: [Citable], date: Date) -> (List<Int>, Doubt?) {
  // There's a doubt unless one reference has just this date. If the date has no letter, no other
  // may have its year.
  claim if result.1 is none {
    citables.filter(citable => citable.date == date).map(citable => citable.id) == result.0
      and result.0.size == 1
      and (not date.letter.is_empty()
        or citables.count(citable => citable.date.year == date.year) == 1)
  }

  in_year = citables.filter(citable => citable.date.year == date.year)
  exact = in_year.filter(citable => citable.date.letter == date.letter)
  if in_year.is_empty() or date.cites_several() { return ([], :not_listed) }
  if exact is [only] and (in_year.size == 1 or not date.letter.is_empty()) {
    return ([only.id], none)
  }

  (in_year.map(citable => citable.id), :ambiguous)
}

// Returns any author's references of this year.
fn Reader.of_year(self, date: Date) -> (List<Int>, Doubt?) {
  if not date.cites_several() and @by_year.get(date.year) is some(ids) {
    (ids, :no_names)
  } else {
    ([], :not_listed)
  }
}

fn Place.opens_bracket(self) -> Bool { ends_in(@before, prose.is_opening) }

fn Place.is_decade(self) -> Bool { @date.letter == "s" and @date.year.ends_with("0") }

fn Place.follows_comma(self) -> Bool {
  ends_in(without_last(@before, is_space), token => token.text == ",")
}

// Whether a sentence goes on from it, as in "1956 was".
fn Place.runs_on(self) -> Bool {
  @after is [space, word, ..] and is_space(space) and word.kind is :word
}

fn Reader.ids_of(self, date: Date) -> List<Int> { @by_date.get(date) else [] }

// Makes a query of an unusual form. No one label can replace a range such as "1956A–C".
fn queried(citation: Citation, candidates: [Int], is_range: Bool) -> Citation {
  if is_range {
    citation.without_candidates()
  } else {
    Citation { ..citation, candidates, doubt: :may_be_prose }
  }
}
