// Finds the author and year citations in a chapter's text.
//
// A citation that's missed would keep a letter that now means another work. So any year that might
// be a citation is reported, with a doubt unless it's plain which reference it cites.
part cited_names, further_years, unusual

import ./citations { Alternative, Citation, Doubt, Span, Written }
import ./dates { Date }
import ./gaps
import ./mentions { Citable, Inverted, Mention, NameIndex }
import ./named_twice { Lookout }
import ./original_dates
import ./prose { ends_in, is_space, without_last }
import ./reference { Listed }
import ./sentences
import ./style { Style }
import ./words { Token, tokens_before, tokens_from }

// `is_dismissed` says whether the editor has answered that something is no citation.
pub fn find(
  text: Str,
  references: [Listed],
  style: Style,
  is_dismissed: fn(Citation) -> Bool,
) -> List<Citation> {
  tokens = words.tokens(text)
  var reader = Reader(references, style), at = 0
  while at < tokens.size { at = reader.read(tokens, at, is_dismissed) }

  reader.found
}

type Reader {
  // What the chapter's list has.
  index: NameIndex,
  by_year: Map<Text, List<Int>> = Map(),
  by_date: Map<Date, List<Int>> = Map(),
  letters: Set<Text> = Set(),      // of any listed date
  span_starts: Set<Text> = Set(),  // the first year of each listed span

  // What has been read.
  found: List<Citation> = [],
  brackets: List<Bracket> = [],  // those that are open
  reach: Reach = Reach {},
  series: Series? = none,
  lookout: Lookout = Lookout(),
}

fn Reader.new(references: [Listed], style: Style) -> Reader {
  var reader = Reader { index: NameIndex(references, style) }
  for listed in references {
    date = listed.reference.date()
    reader.by_year.get_or_insert(date.year, []).push(listed.id)
    reader.by_date.get_or_insert(date, []).push(listed.id)
    reader.letters.add(date.letter)
    if date.is_span() { reader.span_starts.add(date.first_year()) }
  }

  reader
}

// How far back from a year each search may go, as a position among the tokens.
data Reach {
  // For its names: to the last date, even one that's no citation.
  names: Size = 0,
  // For an author further off: to the last citation with names, since his title may have a date.
  distant_author: Size = 0,
  // For an original date: to the last citation that isn't dismissed, since "[1950]" may be one.
  original_date: Size = 0,
}

// It opens at the token `at`. `ended` has each series in it that's over, though a further letter
// may still follow.
data Bracket { at: Size, ended: List<Series> = [] }

// A date that takes `size` tokens. One that's just a letter may be a word, as in "1956b, a novel".
data Dated { date: Date, size: Size, may_be_word: Bool = false }

// A date in the text, with the tokens on either side of it. `before` goes back as far as its names
// may, and `further_before` as far as a distant author may.
data Place {
  before: [Token],
  further_before: [Token],
  date: Date,
  span: Span,
  after: [Token],
  may_be_word: Bool,
}

// A possible citation, and the references with its names. A further letter goes with `dated.date`.
data Found { citation: Citation, citables: List<Citable>, dated: Dated }

// Reads what starts at `tokens[at]`, and returns the position after it.
fn Reader.read(edit self, tokens: [Token], at: Size, is_dismissed: fn(Citation) -> Bool) -> Size {
  if original_dates.plain_size_at(tokens[at..]) is some(size)
      and edit @series is some(series)
      and at <= series.end + 1 {
    series.end = at + size
    return at + size
  }

  if original_dates.size_at(tokens[at..]) is some(size) and @starts_year(tokens, at + size + 1) {
    return at + size
  }

  if (@unusual_year(tokens, at) else @unusual_letter(tokens, at)) is some(unusual) {
    found = @checked(unusual, tokens[..at], is_dismissed)
    if is_dismissed(found.citation) {
      // It may be initials, as in "1956b; A. Husayn 1926", so it's left for the next names.
      @found.push(found.citation)
      if found.citation.names is not :continued { @end_series() }
    } else {
      @add(found, tokens, at, is_dismissed: false)
    }

    return at + found.dated.size
  }

  dated = @year_at(tokens[at..]) else @bare_letter(tokens, at) else {
    if not @read_late_letter(tokens, at, is_dismissed) { @pass(tokens[at], at) }
    return at + 1
  }

  if @citation_at(@place(tokens, at, dated), @since_last(tokens, at))
      is some((citation, citables)) {
    found = @checked(Found { citation, citables, dated }, tokens[..at], is_dismissed)
    @add(found, tokens, at, is_dismissed(found.citation))
  } else {
    @reach.names = at + dated.size
  }

  at + dated.size
}

fn Reader.starts_year(self, tokens: [Token], at: Size) -> Bool {
  first = tokens.get(at) else return false
  dates.date_at(tokens[at..]) is not none
    or @unusual_year(tokens, at)?.citation.date.start == first.start
}

fn Reader.place(self, tokens: [Token], at: Size, dated: Dated) -> Place {
  (last, after) = (tokens[at + dated.size - 1], tokens[at + dated.size..])

  // Where "n.d." ends a sentence, its last full stop has to outlast it.
  is_stop_shared = last.text == "." and @brackets.is_empty() and starts_sentence(after)
  Place {
    before: tokens[@reach.names..at],
    further_before: tokens[@reach.distant_author..at],
    date: dated.date,
    span: Span { start: tokens[at].start, end: if is_stop_shared { last.start } else { last.end } },
    after,
    may_be_word: dated.may_be_word,
  }
}

fn Reader.since_last(self, tokens: [Token], at: Size) -> [Token] {
  tokens[(@series?.end else at)..at]
}

// Takes away a year's candidates if giving it names would name an author twice.
fn Reader.checked(
  edit self,
  take found: Found,
  before: [Token],
  is_dismissed: fn(Citation) -> Bool,
) -> Found {
  if is_dismissed(found.citation) { return found }

  openings = @brackets.last_items(2).map(bracket => bracket.at)
  follows_names = not found.citables.is_empty() and @series?.head.is_dismissed != true
  @lookout.check(edit found.citation, before, openings, follows_names, @index)
  found
}

// Keeps a citation whose date starts in `tokens[at]`.
fn Reader.add(edit self, found: Found, tokens: [Token], at: Size, is_dismissed: Bool) {
  Found { citation, citables, dated } = found
  (before, end) = (tokens[@reach.names..at], at + dated.size)
  @reach.names = end
  @found.push(Citation {
    ..citation,
    original: original_dates.start_of_last(tokens[@reach.original_date..at]),
  })

  if citation.names is :written(_) { @reach.distant_author = end }
  if not is_dismissed {
    @reach.original_date = end
    @lookout.pass_citation(citation, end)
  }

  has_arabic_digits =
    dates.is_arabic_number(tokens[at].text.last_bytes(tokens[at].end - citation.date.start))
  if citation.names is not :continued {
    @end_series()
    head = Head { given: given_name(citation, before), is_dismissed }
    @series = Series {
      citables,
      date: dated.date,
      end,
      head,
      earlier_years: Set(),
      has_arabic_digits,
    }
  } else if not is_dismissed and edit @series is some(series) {
    // A further year that she has dismissed is one of the last citation's pages.
    series.earlier_years.add(series.date.year)
    series.date = dated.date
    series.end = end
    if has_arabic_digits { series.has_arabic_digits = true }
  }
}

// Whether a full stop before `after` would end a sentence.
fn starts_sentence(after: [Token]) -> Bool {
  [space, next, ..] = after else return after.all(token => token.kind is :space)
  prose.ends_paragraph(space) or (is_space(space) and prose.has_capital(next.text))
}

fn given_name(citation: Citation, before: [Token]) -> Text {
  :written(names) = citation.names else return ""
  given = names.given else return ""
  words.text_of(tokens_from(tokens_before(before, names.families.start), given.start))
}

fn Reader.pass(edit self, token: Token, at: Size) {
  ends_paragraph = prose.ends_paragraph(token)
  @lookout.pass_token(token, at, is_in_brackets: not @brackets.is_empty())

  if @series is some(series) {
    is_in_locator = prose.is_in_locator(token)
      or (series.has_arabic_digits and dates.is_arabic_number(token.text))
    if ends_paragraph or not is_in_locator or @index.is_family_word(token) { @end_series() }
  }

  if prose.is_opening(token) { @brackets.push(Bracket { at }) }
  if prose.is_closing(token) { _ = @brackets.pop() }
  if ends_paragraph { @brackets.clear() }
}

fn Reader.end_series(edit self) {
  series = @series.take() else return
  may_have_letters = not series.date.letter.is_empty() or not series.earlier_years.is_empty()
  if may_have_letters and edit @brackets.last() is some(bracket) { bracket.ended.push(series) }
}

// Reads a year, with a listed letter that's set apart from it, as in "1956 a" or "1956(a)".
fn Reader.year_at(self, tokens: [Token]) -> Dated? {
  (date, size) = try dates.cited_at(tokens)
  (letter, count) = letter_apart(tokens[size..]) else return Dated { date, size }
  lettered = Date { ..date, letter }
  if date.letter.is_empty() and @by_date.has(lettered) {
    Dated { date: lettered, size: size + count }
  } else {
    Dated { date, size }
  }
}

// Returns what may be such a letter, and the number of tokens up to its end.
fn letter_apart(after: [Token]) -> (Str, Size)? {
  match after {
    [opening, letter, closing, ..] if opening.text == "(" and closing.text == ")" =>
      (letter.text, 3)
    [gap, letter, ..] if (is_space(gap) or gap.is_hyphen()) and ends_letter(after[2..]) =>
      (letter.text, 2)
    _ => none
  }
}

// Reads the b in "1956a, b". Later letters than h may be page numbers, such as v, unless they're
// listed. A listed one is read wherever a further year could stand.
fn Reader.bare_letter(self, tokens: [Token], at: Size) -> Dated? {
  series = try @series
  letter = tokens[at].text
  if series.date.letter.is_empty() or letter.size != 1 or not letter[0].is_letter() { return none }

  date = Date { year: series.date.year, letter }
  (between, after) = (tokens[series.end..at], tokens[at + 1..])
  if role_after(between) is none { return none }

  is_listed = @by_date.has(date)
  is_next = between.all(token => is_space(token) or token.text is "," | ";" or prose.is_and(token))
  if is_next and (is_listed or letter[0] is 'a'..='h') {
    if next_texts(after) is ["-" | "–" | "/", ..] {
      return Dated { date: Date { ..date, letter: "{letter}–" }, size: 1 }
    }

    if ends_letter(after) { return Dated { date, size: 1 } }
  }

  if is_listed { Dated { date, size: 1, may_be_word: true } } else { none }
}

// Whether what comes `after` a letter shows that it's no word.
fn ends_letter(after: [Token]) -> Bool {
  match next_texts(after)[..] {
    [] | ["."] | [")" | "]" | "," | ";" | ":" | "and" | "&", ..] => true
    // This ends a sentence, unlike "e.g." or "c. 1900".
    [".", next] => prose.has_capital(next)
    _ => false
  }
}

fn next_texts(after: [Token]) -> List<Str> {
  after.first_items(3).filter(token => not is_space(token)).map(token => token.text)
}

// Returns the citation, if this may be one, and the references with its names.
fn Reader.citation_at(self, place: Place, since_last: [Token]) -> (Citation, List<Citable>)? {
  if @series is some(series) and role_after(since_last) is some(role) {
    return (try @continued(place, series, role), series.citables)
  }

  @named_at(place)
}

fn Reader.doubt_of_prose(self, place: Place) -> Doubt? {
  if place.may_be_word
      or (place.date.letter.is_empty() and @brackets.is_empty() and place.runs_on()) {
    :may_be_prose
  } else {
    none
  }
}

// Returns the references of this year, or just the one that has this letter.
fn narrowed(citables: [Citable], date: Date) -> (List<Int>, Doubt?) {
  // There's a doubt unless one reference has just this date. If the date has no letter, no other
  // may have its year.
  claim if result.1 is none {
    citables.filter(citable => citable.date == date).map(citable => citable.id) == result.0
      and result.0.size == 1
      and (not date.letter.is_empty()
        or citables.count(citable => citable.date.year == date.year) == 1)
  }

  in_year = citables.filter(citable => citable.date.year == date.year)
  exact = in_year.filter(citable => citable.date.letter == date.letter)
  if in_year.is_empty() or date.cites_several() { return ([], :not_listed) }
  if exact is [only] and (in_year.size == 1 or not date.letter.is_empty()) {
    return ([only.id], none)
  }

  (in_year.map(citable => citable.id), :ambiguous)
}

// Returns any author's references of this year.
fn Reader.of_year(self, date: Date) -> (List<Int>, Doubt?) {
  if not date.cites_several() and @by_year.get(date.year) is some(ids) {
    (ids, :no_names)
  } else {
    ([], :not_listed)
  }
}

fn Place.opens_bracket(self) -> Bool { ends_in(@before, prose.is_opening) }

fn Place.is_decade(self) -> Bool { @date.letter == "s" and @date.year.ends_with("0") }

fn Place.follows_comma(self) -> Bool {
  ends_in(without_last(@before, is_space), token => token.text == ",")
}

// Whether a sentence goes on from it, as in "1956 was".
fn Place.runs_on(self) -> Bool {
  @after is [space, word, ..] and is_space(space) and word.kind is :word
}
