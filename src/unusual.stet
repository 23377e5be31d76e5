// Reads years and letters in the unusual forms that README.md lists. Each may well be something
// else, so it counts only if it fits a listed work, and then it's a query.
part of reader

// No names reach further back than this.
const name_tokens = 200

// Reads a year such as "Said1978", "١٩٧٨", "N.D." or "1956 B".
fn Reader.unusual_year(self, tokens: [Token], at: Size) -> Found? {
  (name, first) = tokens[at].split(try dates.start_in(tokens[at].text))

  // Most numbers are in Western digits, so those have to be cheap.
  if name is none and first.text.is_ascii() and first.text != "N" {
    dated = try @with_capital(tokens[at..].first_items(dates.max_tokens))
    return @fitting(tokens, at, name, dated, @ids_of(dated.date), needs_names: false)
  }

  written = [first] + tokens[at + 1..].first_items(dates.max_tokens)
  texts = dates.in_usual_form(written)
  usual = words.with_texts(written, texts)
  needs_names = name is not none or texts[0] != first.text
  if @with_capital(usual) is some(dated)
      and @fitting(tokens, at, name, dated, @ids_of(dated.date), needs_names) is some(found) {
    return found
  }

  if not needs_names { return none }
  dated = try @year_at(usual)
  @fitting(tokens, at, name, dated, try @by_year.get(dated.date.year), needs_names)
}

// Reads a year with a capital that's set apart from it, where a small letter would be its own.
fn Reader.with_capital(self, tokens: [Token]) -> Dated? {
  (_, size) = try dates.cited_at(tokens)
  capital = size + (try tokens[size..].first_items(2).find_where(is_capital))
  small = tokens[capital].text.lower_ascii()
  var changed = copy tokens
  changed[capital].text = small
  dated = try @year_at(changed)
  if dated.size > capital and dated.date.letter == small { dated } else { none }
}

fn is_letter(token: Token) -> Bool { token.text.size == 1 and token.text[0].is_letter() }

fn is_capital(token: Token) -> Bool { is_letter(token) and prose.has_capital(token.text) }

// Reads the year in `tokens[at]` as a citation of one of the `listed` references. `name` is any
// word that it's closed up to.
fn Reader.fitting(
  self,
  tokens: [Token],
  at: Size,
  name: Token?,
  dated: Dated,
  listed: [Int],
  needs_names: Bool,
) -> Found? {
  if listed.is_empty() { return none }

  var before = copy tokens[@reach.names..at].last_items(name_tokens)
  var place = @place(tokens, at, dated)
  if name is some(word) {
    before.push(word)
    place.span.start = word.end
  }

  place.before = before
  if dated.date.cites_several() { place.date.letter = "" }
  (citation, citables) =
    try (if name is none { @citation_at(place, @since_last(tokens, at)) } else { @named_at(place) })
  candidates = citation.candidates.filter(id => listed.has(id))
  has_names = citation.names is :written(_) or not citables.is_empty()
  if candidates.is_empty() or (needs_names and not has_names) { return none }
  Found { citation: queried(citation, candidates, dated.date.cites_several()), citables, dated }
}

// Reads the B in "1956a, B", or the b in "1956a, 1957, b".
fn Reader.unusual_letter(self, tokens: [Token], at: Size) -> Found? {
  (series, token) = (try @series, tokens[at])
  if not is_letter(token) { return none }

  between = @since_last(tokens, at)
  if role_after(between) is none { return none }

  // The last year's own small letter is a usual form.
  if not is_capital(token) and not @ids_of_last_year(series, token.text).is_empty() { return none }
  @further_letter(series, token, dates.is_in_range(between, tokens[at + 1..]))
}

// Reads the b in "(Mahfuz 1957a, chapter 3; b)", if `tokens[at]` is such a letter. Pages are
// written in too many ways to list, so anything in the same brackets may come before its comma or
// semicolon.
fn Reader.read_late_letter(
  edit self,
  tokens: [Token],
  at: Size,
  is_dismissed: fn(Citation) -> Bool,
) -> Bool {
  if not is_letter(tokens[at]) or not @stands_alone(tokens, at) { return false }

  is_range = dates.is_in_range([], tokens[at + 1..])
  (series, letter) = @late_letter(tokens[at], is_range) else return false
  found = @checked(letter, tokens[..at], is_dismissed)
  if is_dismissed(found.citation) {
    @found.push(found.citation)
  } else {
    @end_series()
    @series = series
    @add(found, tokens, at, is_dismissed: false)
  }

  true
}

// Returns the last series in these brackets that has this letter.
fn Reader.late_letter(self, token: Token, is_range: Bool) -> (Series, Found)? {
  if not @letters.has(token.text.lower_ascii()) { return none }

  for series in reverse (try @brackets.last()).ended {
    if @further_letter(series, token, is_range) is some(found) { return (series, found) }
  }

  none
}

// Whether a letter follows a comma or a semicolon, and isn't as in "; A. Husayn" or "Husayn, A.".
fn Reader.stands_alone(self, tokens: [Token], at: Size) -> Bool {
  [.., word, sign] = without_last(tokens[..at], is_space) else return false
  if sign.text is not "," | ";" | "،" | "؛" { return false }
  if not is_capital(tokens[at]) { return true }

  is_initial = match next_texts(tokens[at + 1..])[..] {
    [".", next, ..] => next is not ")" | "]"
    [next, ..] => prose.has_capital(next)
    [] => false
  }

  not is_initial and not (sign.text == "," and @index.is_family_word(word))
}

// Reads a letter that's listed for the last year of `series`, or else for an earlier one.
fn Reader.further_letter(self, series: Series, token: Token, is_range: Bool) -> Found? {
  letter = token.text.lower_ascii()
  var candidates = @ids_of_last_year(series, letter)
  if candidates.is_empty() {
    for year in series.earlier_years { candidates.append(@ids_in(series, Date { year, letter })) }
  }

  if candidates.is_empty() { return none }

  citation = Citation {
    names: :continued,
    date: Span { start: token.start, end: token.end },
    candidates,
    doubt: :may_be_prose,
  }

  Found {
    citation: queried(citation, candidates, is_range),
    citables: series.citables,
    dated: Dated { date: series.date, size: 1 },
  }
}

// No one label can replace a range such as "1956A–C".
fn queried(citation: Citation, candidates: [Int], is_range: Bool) -> Citation {
  if is_range {
    citation.without_candidates()
  } else {
    Citation { ..citation, candidates, doubt: :may_be_prose }
  }
}

fn Reader.ids_of(self, date: Date) -> List<Int> { @by_date.get(date) else [] }

// Those that have the series' names, if it has any.
fn Reader.ids_in(self, series: Series, date: Date) -> List<Int> {
  if series.citables.is_empty() { return @ids_of(date) }
  series.citables.filter(citable => citable.date == date).map(citable => citable.id)
}

fn Reader.ids_of_last_year(self, series: Series, letter: Str) -> List<Int> {
  if series.date.letter.is_empty() { [] } else { @ids_in(series, Date { ..series.date, letter }) }
}
