// Finds the author and year citations in a chapter's text.
//
// A citation that's missed would keep a letter that now means another work. So any year that might
// be a citation is reported, with a doubt unless it's plain which reference it cites.
part unusual

import json { Json }
import ./dates { Date }
import ./mentions { Citable, Inverted, Mention, NameIndex }
import ./prose { ends_in, is_space, without_last }
import ./reference { Listed }
import ./sentences
import ./style { Style }
import ./words { Token, tokens_before, tokens_from }

const lead_tokens = 60  // about 20 names and initials

pub type Doubt =
  | not_listed    // The chapter's list has no such author and year, or its form isn't known.
  | ambiguous     // The list has several, or has the year with another letter.
  | more_names    // The words before it may be part of its names.
  | no_names      // It's a year by itself.
  | year_or_page  // It follows a citation, as in "(Mahfuz 1956, 1957)".
  | may_be_prose  // It may be an ordinary date, as in "Mahfuz's 1956 novel".

pub Doubt is Json

// Byte offsets in a chapter's text.
pub data Span { start: Size, end: Size }

// A citation that's `continued` leaves out its names because the one before it has them.
pub type Names = written(Written) | continued | missing

// `given` is where the first author's given name starts, if it comes before the family names.
// `given_after` is the "E." of "(Said, E. 1978)". `name_starts` has where other names before it
// start, which may be a given name that the list doesn't have, and `inner_starts` where the given
// name's later words do.
pub data Written {
  families: Span,
  given: mentions.GivenWords? = none,
  given_after: Span? = none,
  name_starts: List<Size> = [],
  inner_starts: List<Size> = [],
  may_have_rival_prefix: Bool = false,  // They have a prefix such as "Ibn".
}

pub fn Written.has_words_before(self) -> Bool { @given is not none or not @name_starts.is_empty() }

// The label of this `reference` may double a given name that's written from `start` on, or read as
// another entry's after it.
pub data Doubled { reference: Int, start: Size }

// "(Said, Amin 1978)" may cite Amin Said, or else Amin, and "Taha Husayn" may be a whole name, or
// else Husayn's. This is such a second reading.
pub data Alternative { names: Names, candidates: List<Int> }

// `candidates` has the ids of the chapter's references that it may cite. `original` is where the
// "[1950]" of "[1950] 1957" starts. A year by itself has `leads`, which are the text right before
// it and right before its brackets.
pub data Citation {
  names: Names,
  date: Span,
  candidates: List<Int>,
  doubt: Doubt?,
  alternatives: List<Alternative> = [],
  original: Size? = none,
  doubled: List<Doubled> = [],
  leads: List<Span> = [],
} where doubt is not none or (candidates.size == 1 and doubled.is_empty())

// Where its family names start, or else its year.
pub fn Citation.start(self) -> Size {
  if @names is :written(names) { names.families.start } else { @date.start }
}

// The editor can then only correct the chapter, or say that it's no citation.
pub fn Citation.without_candidates(take self) -> Citation {
  Citation { ..self, candidates: [], doubt: :not_listed }
}

// Its names, if it cites this reference.
pub fn Citation.names_for(self, id: Int) -> Names {
  @alternatives.first_where(each => each.candidates.has(id))?.names else @names
}

// Where the words start that give way to this reference's label only if the editor chooses it.
pub fn Citation.doubled_from(self, id: Int) -> Size? {
  @doubled.first_where(each => each.reference == id)?.start
}

// `is_dismissed` says whether the editor has answered that something is no citation.
pub fn find(
  text: Str,
  references: [Listed],
  style: Style,
  is_dismissed: fn(Citation) -> Bool,
) -> List<Citation> {
  tokens = words.tokens(text)
  var reader = Reader { index: NameIndex(references, style) }
  for listed in references {
    date = listed.reference.date()
    reader.by_year.get_or_insert(date.year, []).push(listed.id)
    reader.by_date.get_or_insert(date, []).push(listed.id)
    reader.letters.add(date.letter)
    if date.is_span() { reader.span_starts.add(date.first_year()) }
  }

  var at = 0
  while at < tokens.size { at = reader.read(tokens, at, is_dismissed) }

  reader.found
}

type Reader {
  index: NameIndex,
  by_year: Map<Text, List<Int>> = Map(),
  by_date: Map<Date, List<Int>> = Map(),
  letters: Set<Text> = Set(),      // of any listed date
  span_starts: Set<Text> = Set(),  // the first year of each listed span
  found: List<Citation> = [],
  brackets: List<Bracket> = [],  // those that are open
  after_date: Size = 0,  // the token after the last date, before which no names are looked for
  after_named: Size = 0,  // the token after the last citation that had names
  after_cited: Size = 0,  // the token after the last citation that isn't dismissed
  after_label: Size = 0,  // the token after the last one of those that had names
  series: Series? = none,
  clause: Clause = Clause { unread: 0 },
}

// It opens at the token `at`. `ended` has each series in it that's over, though a further letter
// may still follow.
data Bracket { at: Size, ended: List<Series> = [] }

// What has been in brackets since they opened, or since the last semicolon or citation. `named` has
// the references whose first family name stands there, before the token `unread`.
data Clause { unread: Size, named: Set<Int> = Set() }

// The last citation, for as long as only page numbers have followed it. `end` is the next token.
data Series {
  citables: List<Citable>,
  date: Date,
  end: Size,
  head: Head,
  earlier_years: Set<Text>,
  has_arabic_digits: Bool,  // and so its pages may have them too
}

// The citation that began a series. `given` is any given name that it has before its family names.
data Head { given: Text, is_dismissed: Bool }

// A date that takes `size` tokens. One that's just a letter may be a word, as in "1956b, a novel".
data Dated { date: Date, size: Size, may_be_word: Bool = false }

// A date in the text, with the tokens on either side of it. `before` goes back to the last date,
// and `since_named` to the last citation that had names, since a title may have a date in it.
data Place {
  before: [Token],
  since_named: [Token],
  date: Date,
  span: Span,
  after: [Token],
  may_be_word: Bool,
}

// A possible citation, and the references with its names. A further letter goes with `dated.date`.
data Found { citation: Citation, citables: List<Citable>, dated: Dated }

// Reads what starts at `tokens[at]`, and returns the position after it.
fn Reader.read(edit self, tokens: [Token], at: Size, is_dismissed: fn(Citation) -> Bool) -> Size {
  if plain_original_size(tokens[at..]) is some(size)
      and edit @series is some(series)
      and at <= series.end + 1 {
    series.end = at + size
    return at + size
  }

  if original_date_size(tokens[at..]) is some(size) and @starts_year(tokens, at + size + 1) {
    return at + size
  }

  if (@unusual_year(tokens, at) else @unusual_letter(tokens, at)) is some(unusual) {
    found = @checked(unusual, tokens[..at], is_dismissed)
    if is_dismissed(found.citation) {
      // It may be initials, as in "1956b; A. Husayn 1926", so it's left for the next names.
      @found.push(found.citation)
      if found.citation.names is not :continued { @end_series() }
    } else {
      @add(found, tokens, at, is_dismissed: false)
    }

    return at + found.dated.size
  }

  dated = @year_at(tokens[at..]) else @bare_letter(tokens, at) else {
    if not @read_late_letter(tokens, at, is_dismissed) { @pass(tokens[at], at) }
    return at + 1
  }

  if @citation_at(@place(tokens, at, dated), @since_last(tokens, at))
      is some((citation, citables)) {
    found = @checked(Found { citation, citables, dated }, tokens[..at], is_dismissed)
    @add(found, tokens, at, is_dismissed(found.citation))
  } else {
    @after_date = at + dated.size
  }

  at + dated.size
}

fn Reader.starts_year(self, tokens: [Token], at: Size) -> Bool {
  first = tokens.get(at) else return false
  dates.date_at(tokens[at..]) is not none
    or @unusual_year(tokens, at)?.citation.date.start == first.start
}

fn Reader.place(self, tokens: [Token], at: Size, dated: Dated) -> Place {
  (last, after) = (tokens[at + dated.size - 1], tokens[at + dated.size..])

  // Where "n.d." ends a sentence, its last full stop has to outlast it.
  is_stop_shared = last.text == "." and @brackets.is_empty() and starts_sentence(after)
  Place {
    before: tokens[@after_date..at],
    since_named: tokens[@after_named..at],
    date: dated.date,
    span: Span { start: tokens[at].start, end: if is_stop_shared { last.start } else { last.end } },
    after,
    may_be_word: dated.may_be_word,
  }
}

fn Reader.since_last(self, tokens: [Token], at: Size) -> [Token] {
  tokens[(@series?.end else at)..at]
}

// Takes away a year's candidates if its names already stand in its brackets. Whether they end one
// of its leads also depends on its labels.
fn Reader.checked(
  edit self,
  take found: Found,
  before: [Token],
  is_dismissed: fn(Citation) -> Bool,
) -> Found {
  if is_dismissed(found.citation) { return found }

  if @would_repeat_name(found.citation, before) {
    found.citation = found.citation.without_candidates()
  } else if found.citation.names is not :written(_)
      and (found.citables.is_empty() or @series?.head.is_dismissed == true) {
    found.citation.leads = @leads(before)
  }

  found
}

// A year may be in inner brackets, as in "Said (Orientalism [1978])".
fn Reader.leads(self, before: [Token]) -> List<Span> {
  var ends = @brackets.last_items(2).map(bracket => bracket.at)
  ends.push(before.size)
  ends.filter(end => end > @after_label).filter_map(end => {
    lead = without_editor(without_gap(before[@after_label..end].last_items(lead_tokens)))
    some(Span { start: (try lead.first()).start, end: (try lead.last()).end })
  })
}

// Keeps a citation whose date starts in `tokens[at]`.
fn Reader.add(edit self, found: Found, tokens: [Token], at: Size, is_dismissed: Bool) {
  Found { citation, citables, dated } = found
  (before, end) = (tokens[@after_date..at], at + dated.size)
  @after_date = end
  @found.push(Citation { ..citation, original: original_ending(tokens[@after_cited..at]) })
  if citation.names is :written(_) { @after_named = end }
  if not is_dismissed {
    @after_cited = end
    if citation.names is :written(_) { @after_label = end }
    @clause = Clause { unread: end }
  }

  has_arabic_digits =
    dates.is_arabic_number(tokens[at].text.last_bytes(tokens[at].end - citation.date.start))
  if citation.names is not :continued {
    @end_series()
    head = Head { given: given_name(citation, before), is_dismissed }
    @series = Series {
      citables,
      date: dated.date,
      end,
      head,
      earlier_years: Set(),
      has_arabic_digits,
    }
  } else if not is_dismissed and edit @series is some(series) {
    // A further year that she has dismissed is one of the last citation's pages.
    series.earlier_years.add(series.date.year)
    series.date = dated.date
    series.end = end
    if has_arabic_digits { series.has_arabic_digits = true }
  }
}

// Whether a full stop before `after` would end a sentence.
fn starts_sentence(after: [Token]) -> Bool {
  [space, next, ..] = after else return after.all(token => token.kind is :space)
  prose.ends_paragraph(space) or (is_space(space) and prose.has_capital(next.text))
}

fn given_name(citation: Citation, before: [Token]) -> Text {
  :written(names) = citation.names else return ""
  given = names.given else return ""
  words.text_of(tokens_from(tokens_before(before, names.families.start), given.start))
}

// Whether adding names to this year could name an author twice, as in "(Said, Orientalism, 1978)".
fn Reader.would_repeat_name(edit self, citation: Citation, before: [Token]) -> Bool {
  if citation.names is :written(_) or citation.candidates.is_empty() or @brackets.is_empty() {
    return false
  }

  @clause.named.extend(@index.first_authors_in(before[@clause.unread..]).map(each => each.id))
  @clause.unread = before.size
  citation.candidates.any(id => @clause.named.has(id))
}

fn Reader.pass(edit self, token: Token, at: Size) {
  ends_paragraph = prose.ends_paragraph(token)
  if token.text == ";" or (prose.is_opening(token) and @brackets.is_empty()) {
    @clause = Clause { unread: at + 1 }
  }

  if @series is some(series) {
    is_in_locator = prose.is_in_locator(token)
      or (series.has_arabic_digits and dates.is_arabic_number(token.text))
    if ends_paragraph or not is_in_locator or @index.is_family_word(token) { @end_series() }
  }

  if prose.is_opening(token) { @brackets.push(Bracket { at }) }
  if prose.is_closing(token) { _ = @brackets.pop() }
  if ends_paragraph { @brackets.clear() }
}

fn Reader.end_series(edit self) {
  series = @series.take() else return
  may_have_letters = not series.date.letter.is_empty() or not series.earlier_years.is_empty()
  if may_have_letters and edit @brackets.last() is some(bracket) { bracket.ended.push(series) }
}

// The number of tokens in the "[1956]" of "Mahfuz [1956] 1990" or "Mahfuz 1990 [1956]".
fn plain_original_size(tokens: [Token]) -> Size? {
  if tokens.first()?.text != "[" { return none }

  (date, size) =
    try (dates.date_at(tokens[1..]) else dates.arabic_at(tokens[1..].first_items(date_tokens)))
  if date.letter.is_empty() and tokens.get(size + 1)?.text == "]" { size + 2 } else { none }
}

// The same, or in one that may only stand before its year, such as "[c. 1377]" or "[779/1377]".
fn original_date_size(tokens: [Token]) -> Size? {
  if tokens.first()?.text != "[" { return none }
  if plain_original_size(tokens) is some(size) { return size }

  end = try tokens.first_items(date_tokens).find_where(token => token.text == "]")
  if dates.is_rough(tokens[1..end]) { end + 1 } else { none }
}

// Where such a date starts, if `before` ends with one.
fn original_ending(before: [Token]) -> Size? {
  tokens = without_last(before, is_space).last_items(date_tokens)
  date = tokens[try tokens.find_last_where(token => token.text == "[")..]
  if original_date_size(date) == date.size { date[0].start } else { none }
}

// Reads a year, with a listed letter that's set apart from it, as in "1956 a" or "1956(a)".
fn Reader.year_at(self, tokens: [Token]) -> Dated? {
  (date, size) = try dates.cited_at(tokens)
  (letter, count) = letter_apart(tokens[size..]) else return Dated { date, size }
  lettered = Date { ..date, letter }
  if date.letter.is_empty() and @by_date.has(lettered) {
    Dated { date: lettered, size: size + count }
  } else {
    Dated { date, size }
  }
}

// Returns what may be such a letter, and the number of tokens up to its end.
fn letter_apart(after: [Token]) -> (Str, Size)? {
  match after {
    [opening, letter, closing, ..] if opening.text == "(" and closing.text == ")" =>
      (letter.text, 3)
    [gap, letter, ..] if (is_space(gap) or gap.is_hyphen()) and ends_letter(after[2..]) =>
      (letter.text, 2)
    _ => none
  }
}

// Reads the b in "1956a, b". Later letters than h may be page numbers, such as v, unless they're
// listed. A listed one is read wherever a further year could stand.
fn Reader.bare_letter(self, tokens: [Token], at: Size) -> Dated? {
  series = try @series
  letter = tokens[at].text
  if series.date.letter.is_empty() or letter.size != 1 or not letter[0].is_letter() { return none }

  date = Date { year: series.date.year, letter }
  (between, after) = (tokens[series.end..at], tokens[at + 1..])
  if role_after(between) is none { return none }

  is_listed = @by_date.has(date)
  is_next = between.all(token => is_space(token) or token.text is "," | ";" or prose.is_and(token))
  if is_next and (is_listed or letter[0] is 'a'..='h') {
    if next_texts(after) is ["-" | "–" | "/", ..] {
      return Dated { date: Date { ..date, letter: "{letter}–" }, size: 1 }
    }

    if ends_letter(after) { return Dated { date, size: 1 } }
  }

  if is_listed { Dated { date, size: 1, may_be_word: true } } else { none }
}

// Whether what comes `after` a letter shows that it's no word.
fn ends_letter(after: [Token]) -> Bool {
  match next_texts(after)[..] {
    [] | ["."] | [")" | "]" | "," | ";" | ":" | "and" | "&", ..] => true
    // This ends a sentence, unlike "e.g." or "c. 1900".
    [".", next] => prose.has_capital(next)
    _ => false
  }
}

fn next_texts(after: [Token]) -> List<Str> {
  after.first_items(3).filter(token => not is_space(token)).map(token => token.text)
}

// Returns the citation, if this may be one, and the references with its names.
fn Reader.citation_at(self, place: Place, since_last: [Token]) -> (Citation, List<Citable>)? {
  if @series is some(series) and role_after(since_last) is some(role) {
    return (try @continued(place, series, role), series.citables)
  }

  @named_at(place)
}

// The same, for a date that doesn't continue the last citation.
fn Reader.named_at(self, place: Place) -> (Citation, List<Citable>)? {
  lead = without_editor(without_gap(place.before))
  if @is_open_before(place.before[lead.size..]) and @index.inverted_ending(lead) is some(inverted) {
    return @named_inverted(place, lead, inverted)
  }

  names = ending_in_word(lead)
  plain = @index.mention_ending(names)
  linked = @index.linked_mentions(names, plain)
  if plain is some(mention) { return @named_either_way(place, names, mention, linked) }
  if linked is [first, ..] { return @named_either_way(place, names, first, linked[1..]) }

  (try @unnamed(place, names), [])
}

// Whether a bracket was open before `gap`, which has just been read.
fn Reader.is_open_before(self, gap: [Token]) -> Bool {
  @brackets.size > gap.count(prose.is_opening) - gap.count(prose.is_closing)
}

// What the tokens between a citation and a number make of that number.
type Role = year | year_or_page | page

fn role_after(since_last: [Token]) -> Role? {
  tokens = without_last(since_last, is_space)
  last = try tokens.last()
  has_pages = tokens.any(token => token.kind is :word and not prose.is_and(token))
  word = without_last(tokens, token => token.text == ".")
  match last.text.lower_ascii() {
    ";" | "see" | "also" => :year
    "and" | "&" => if has_pages { :year_or_page } else { :year }
    "," | "/" | "+" | "or" => :year_or_page
    ":" | "–" | "-" => :page
    _ if ends_in(word, token => token.text.lower_ascii() == "esp") => :year_or_page
    _ if ends_in(word, prose.is_page_word) => :page
    _ => none
  }
}

// Leaves out what comes between names and their year, as in "Said's (" or "Said, [1978] ".
fn without_gap(before: [Token]) -> [Token] {
  var tokens = without_last(before, is_space)
  if original_ending(before) is some(start) {
    tokens = without_last(tokens_before(tokens, start), is_space)
  }

  tokens = without_last(without_last(tokens, prose.is_opening), is_space)
  tokens = without_last(tokens, token => token.text == ",")
  if tokens is [.., quote, s] and quote.is_quote() and s.text == "s" {
    tokens = tokens[..tokens.size - 2]
  }

  tokens
}

// Leaves out the ", ed." of "Said, ed." or the " (eds.)" of "Said and Amin (eds.)".
fn without_editor(tokens: [Token]) -> [Token] {
  match tokens {
    [.., word, stop] if prose.is_editor(word, stop) => without_gap(tokens[..tokens.size - 2])
    [.., opening, word, stop, closing]
      if prose.is_opening(opening) and prose.is_editor(word, stop) and prose.is_closing(closing) =>
        without_gap(tokens[..tokens.size - 3])
    _ => tokens
  }
}

// Returns nothing unless `tokens` end as names do.
fn ending_in_word(tokens: [Token]) -> [Token] {
  stem = without_last(tokens, token => token.is_quote() or token.text == ".")
  if ends_in(stem, token => token.kind is :word) { tokens } else { [] }
}

fn Reader.continued(self, place: Place, series: Series, role: Role) -> Citation? {
  (candidates, doubt) = if series.citables.is_empty() {
    @of_year(place.date)
  } else {
    narrowed(series.citables, place.date)
  }

  is_number = place.date.is_numeric() and place.date.letter.is_empty()
  may_be_page = role is :page or (role is :year_or_page and is_number)
  is_unlikely_year = candidates.is_empty() and (role is :page or place.date.year < "1800")
  if may_be_page and (is_unlikely_year or (role is :page and is_number)) { return none }

  Citation {
    names: :continued,
    date: place.span,
    candidates,
    doubt: if may_be_page {
      :year_or_page
    } else {
      doubt else @doubt_of_head(series, candidates) else @doubt_of_prose(place)
    },
  }
}

// A further year can't rest on names that the editor has dismissed, or on a namesake's.
fn Reader.doubt_of_head(self, series: Series, candidates: [Int]) -> Doubt? {
  if series.head.is_dismissed { return :no_names }
  if series.head.given.is_empty() { return none }

  listed = (try series.citables.first_where(citable => candidates.has(citable.id))).given
  fits =
    listed.is_blank() or @index.given_ending(words.tokens(series.head.given), listed) is not none
  if fits { none } else { :more_names }
}

fn Reader.doubt_of_prose(self, place: Place) -> Doubt? {
  if place.may_be_word
      or (place.date.letter.is_empty() and @brackets.is_empty() and place.runs_on()) {
    :may_be_prose
  } else {
    none
  }
}

fn Reader.named(self, place: Place, names: [Token], mention: Mention) -> Citation? {
  before = tokens_before(names, mention.start)
  in_year = mention.citables.filter(citable => citable.date.year == place.date.year)
  givens = in_year.map(citable => @index.given_ending(before, citable.given))
  given = givens.filter_map(each => each).min_by(each => (not each.is_sure, each.start))

  // A given name rules out namesakes only if it's sure to be one.
  var citables = List<Citable>(), fitting = Set<Int>()
  for at, citable in in_year {
    fits = given is none or givens[at] is not none or citable.given.is_blank()
    if fits { fitting.add(citable.id) }
    if fits or given?.is_sure != true { citables.push(citable) }
  }

  (candidates, doubt) = narrowed(citables, place.date)
  is_after_month = ends_in(names, prose.is_month) and @brackets.is_empty()
  if candidates.is_empty() and (is_after_month or @is_period(place, mention.citables)) {
    return none
  }

  before_names = tokens_before(before, given?.start else mention.start)
  has_more_names = mention.is_guess
    or not candidates.any(id => fitting.has(id))
    or mentions.has_coauthor(before_names)
    or @index.may_end_joint_work(before, mention, place.date.year)
    or ((given is none or citables.size < in_year.size) and mentions.has_more_of_name(before_names))
  doubt_of_names: Doubt? = if has_more_names {
    :more_names
  } else if is_after_month {
    :may_be_prose
  } else {
    none
  }

  (starts, given_start) = (@index.name_starts(before), given?.start else mention.start)
  Citation {
    names: :written(Written {
      families: Span { start: mention.start, end: mention.end },
      given,
      name_starts: starts.filter(start => start < given_start),
      inner_starts: starts.filter(start => start > given_start),
      may_have_rival_prefix: @index.may_have_rival_prefix(names, mention),
    }),
    date: place.span,
    candidates,
    doubt: doubt else doubt_of_names else @doubt_of_prose(place),
  }
}

// A list may have "Husayn, Taha" beside the whole name "Taha Husayn", or others that are `linked`.
// Returns the citation, and the references that a further year may cite.
fn Reader.named_either_way(
  self,
  place: Place,
  names: [Token],
  mention: Mention,
  linked: [Mention],
) -> (Citation, List<Citable>)? {
  citation = try @named(place, names, mention)
  inner = @index.mentions_within(names, mention) + linked
  if inner.is_empty() { return (citation, mention.citables) }

  var citables =
    (mention.citables + inner.flat_map(each => each.citables)).sorted_by(each => each.id)
  citables.dedup_by(each => each.id)
  others = inner
    .filter_map(each => @named(place, names, each))
    .filter(other => not other.candidates.is_empty())
  if others.is_empty() { return (citation, citables) }

  // A letter may tell them apart.
  (fitting, doubt) = narrowed(citables, place.date)
  readings = [citation] + others
  if doubt is none and readings.first_where(each => each.candidates == fitting) is some(only) {
    return (only, citables)
  }

  either = Citation {
    ..citation,
    candidates: Set.of(readings.flat_map(each => each.candidates)).keys().sorted(),
    doubt: :ambiguous,
    alternatives: others.map(other => Alternative {
      names: other.names,
      candidates: other.candidates,
    }),
  }

  (either, citables)
}

// Returns the citation, and the references that a further year may cite.
fn Reader.named_inverted(
  self,
  place: Place,
  names: [Token],
  inverted: Inverted,
) -> (Citation, List<Citable>)? {
  family = inverted.family
  (candidates, doubt) = narrowed(family.citables, place.date)
  if candidates.is_empty() and @is_period(place, family.citables) { return none }

  before = tokens_before(names, family.start)
  written = Written {
    families: Span { start: family.start, end: family.end },
    given: family.citables.filter_map(each => @index.given_ending(before, each.given)).first(),
    given_after: Span { start: inverted.given_start, end: inverted.given_end },
  }

  is_plain = candidates.any(id => inverted.plain.has(id))
    and not mentions.has_inverted_coauthor(before)
    and not @index.may_end_joint_work(before, family, place.date.year)
  citation = Citation {
    names: :written(written),
    date: place.span,
    candidates,
    doubt: doubt else (if is_plain { none } else { :more_names }),
  }

  other = @alternative(place, names, candidates)
  if other is none and not inverted.may_be_family { return (citation, family.citables) }

  either = (candidates + (other?.candidates else [])).sorted()
  doubt_of_either: Doubt = if either.is_empty() { :not_listed } else { :ambiguous }
  alternatives: List<Alternative> = if other is some(only) { [only] } else { [] }
  (Citation { ..citation, candidates: either, doubt: doubt_of_either, alternatives }, [])
}

// Reads the end of `names` as family names, if that cites anything but the `known` references.
fn Reader.alternative(self, place: Place, names: [Token], known: [Int]) -> Alternative? {
  citation = try @named(place, names, try @index.mention_ending(ending_in_word(names)))
  candidates = citation.candidates.filter(id => not known.has(id))
  if candidates.is_empty() { none } else { Alternative { names: citation.names, candidates } }
}

// Returns the references of this year, or just the one that has this letter.
fn narrowed(citables: [Citable], date: Date) -> (List<Int>, Doubt?) {
  // There's a doubt unless one reference has just this date. If the date has no letter, no other
  // may have its year.
  claim if result.1 is none {
    citables.filter(citable => citable.date == date).map(citable => citable.id) == result.0
      and result.0.size == 1
      and (not date.letter.is_empty()
        or citables.count(citable => citable.date.year == date.year) == 1)
  }

  in_year = citables.filter(citable => citable.date.year == date.year)
  exact = in_year.filter(citable => citable.date.letter == date.letter)
  if in_year.is_empty() or date.cites_several() { return ([], :not_listed) }
  if exact is [only] and (in_year.size == 1 or not date.letter.is_empty()) {
    return ([only.id], none)
  }

  (in_year.map(citable => citable.id), :ambiguous)
}

// A year that no listed names come before.
fn Reader.unnamed(self, place: Place, names: [Token]) -> Citation? {
  (candidates, doubt) = @of_year(place.date)
  is_lettered = not place.date.letter.is_empty() and not place.is_decade()
  is_after_name = ends_in(names, prose.may_be_name) or names is [.., al, _] and al.text == "al"
  if not is_lettered {
    if place.is_decade() or (candidates.is_empty() and @is_period(place, [])) { return none }

    is_dated = not place.opens_bracket() and prose.leads_to_date(without_gap(place.before))
    may_cite = is_after_name or not @brackets.is_empty() or place.date.year == "n.d."
    if is_dated or not may_cite {
      // A title may come between an author and his year, as in "Allen, The Arab Spring, 1990".
      may_follow_title = not is_dated or place.follows_comma()
      return if may_follow_title and @is_near_author(place) { unlisted(place) } else { none }
    }
  }

  // Names are added to a year by itself, which would be wrong right after other names.
  if is_after_name and not place.opens_bracket() { return unlisted(place) }
  Citation { names: :missing, date: place.span, candidates, doubt }
}

fn unlisted(place: Place) -> Citation {
  Citation { names: :missing, date: place.span, candidates: [], doubt: :not_listed }
}

// Whether the first author of a work of about this date stands shortly before it.
fn Reader.is_near_author(self, place: Place) -> Bool {
  if place.runs_on() and sentences.starts_after(place.before) { return false }
  @index.has_author_of(place.date, place.since_named)
}

// Whether it's like "1950s", or a life's "(1911–2006)". A span that starts when a listed span does,
// or in the year of one of the `named` works, may be that work's date in another form.
fn Reader.is_period(self, place: Place, named: [Citable]) -> Bool {
  start = place.date.first_year()
  may_be_listed =
    @span_starts.has(start) or named.any(citable => citable.date.first_year() == start)
  place.is_decade() or (place.date.is_span() and place.opens_bracket() and not may_be_listed)
}

// Returns any author's references of this year.
fn Reader.of_year(self, date: Date) -> (List<Int>, Doubt?) {
  if not date.cites_several() and @by_year.get(date.year) is some(ids) {
    (ids, :no_names)
  } else {
    ([], :not_listed)
  }
}

fn Place.opens_bracket(self) -> Bool { ends_in(@before, prose.is_opening) }

fn Place.is_decade(self) -> Bool { @date.letter == "s" and @date.year.ends_with("0") }

fn Place.follows_comma(self) -> Bool {
  ends_in(without_last(@before, is_space), token => token.text == ",")
}

// Whether a sentence goes on from it, as in "1956 was".
fn Place.runs_on(self) -> Bool {
  @after is [space, word, ..] and is_space(space) and word.kind is :word
}
