// Reads a letter by itself that stands for a further year, as the b of "1956a, b" does.
part of reader

// A letter may belong to the open series, if it stands where a further year could. Or else it may
// belong to a series that has ended in the same brackets, as in "(Mahfuz 1957a, chapter 3; b)".
fn Reader.further_letter(self, tokens: [Token], at: Size) -> Sighting? {
  if not is_letter(tokens[at]) { return none }

  (letter, between, after) = (tokens[at], @since_last(tokens, at), tokens[at + 1..])
  begins_date = dates.cited_at(tokens[at..]) is not none  // as the n of "n.d." does
  if @series is some(series) and role_after(between) is some(role) {
    // The last year's own small letter is the usual form, unlike "1956a, B" and "1956a, 1957, b".
    is_usual = not is_capital(letter) and not @ids_of_last_year(series, letter.text).is_empty()
    if not is_usual
        and @queried_letter(series, letter, dates.is_in_range(between, after)) is some(sighting) {
      return sighting
    }

    if not begins_date and @with_last_year(series, letter.text, between, after) is some(dated) {
      return Sighting { dated, found: @continued(@place(tokens, at, dated), series, role) }
    }
  }

  // Pages are written in too many ways to list, so anything may come before its comma or semicolon.
  if begins_date or not @stands_alone(tokens, at) or not @letters.has(letter.text.lower_ascii()) {
    return none
  }

  is_range = dates.is_in_range([], after)
  for series in reverse (try @brackets.last()).ended {
    if @queried_letter(series, letter, is_range) is some(sighting) {
      return Sighting { ..sighting, resumes: series }
    }
  }

  none
}

// Returns the date that a small `letter` makes with the series' last year. Later letters than h may
// be page numbers, such as v, unless they're listed.
fn Reader.with_last_year(
  self,
  series: Series,
  letter: Str,
  between: [Token],
  after: [Token],
) -> Dated? {
  if series.date.letter.is_empty() { return none }

  date = Date { year: series.date.year, letter }
  is_listed = @by_date.has(date)
  is_next = between.all(token => is_space(token) or token.text is "," | ";" or prose.is_and(token))
  if is_next and (is_listed or letter[0] is 'a'..='h') {
    if next_texts(after) is ["-" | "–" | "/", ..] {
      return Dated { date: Date { ..date, letter: "{letter}–" }, size: 1 }
    }

    if ends_letter(after) { return Dated { date, size: 1 } }
  }

  if is_listed { Dated { date, size: 1, may_be_word: true } } else { none }
}

// Makes a query of a letter that's listed for the last year of `series`, or else for an earlier
// one.
fn Reader.queried_letter(self, series: Series, token: Token, is_range: Bool) -> Sighting? {
  letter = token.text.lower_ascii()
  var candidates = @ids_of_last_year(series, letter)
  if candidates.is_empty() {
    for year in series.earlier_years { candidates.append(@ids_in(series, Date { year, letter })) }
  }

  if candidates.is_empty() { return none }

  citation = Citation {
    names: :continued,
    date: Span { start: token.start, end: token.end },
    candidates,
    doubt: :may_be_prose,
  }

  // The series keeps its date, so that the next letter is read in the same way.
  Sighting {
    dated: Dated { date: series.date, size: 1 },
    found: Found { citation: queried(citation, candidates, is_range), citables: series.citables },
    is_unusual: true,
  }
}

// Those that have the series' names, if it has any.
fn Reader.ids_in(self, series: Series, date: Date) -> List<Int> {
  if series.citables.is_empty() { return @ids_of(date) }
  series.citables.filter(citable => citable.date == date).map(citable => citable.id)
}

fn Reader.ids_of_last_year(self, series: Series, letter: Str) -> List<Int> {
  if series.date.letter.is_empty() { [] } else { @ids_in(series, Date { ..series.date, letter }) }
}

// Whether a letter follows a comma or a semicolon, and isn't as in "; A. Husayn" or "Husayn, A.".
fn Reader.stands_alone(self, tokens: [Token], at: Size) -> Bool {
  [.., word, sign] = without_last(tokens[..at], is_space) else return false
  if sign.text is not "," | ";" | "،" | "؛" { return false }
  if not is_capital(tokens[at]) { return true }

  is_initial = match next_texts(tokens[at + 1..])[..] {
    [".", next, ..] => next is not ")" | "]"
    [next, ..] => prose.has_capital(next)
    [] => false
  }

  not is_initial and not (sign.text == "," and @index.is_family_word(word))
}

// Whether what comes `after` a letter shows that it's no word.
fn ends_letter(after: [Token]) -> Bool {
  match next_texts(after)[..] {
    [] | ["."] | [")" | "]" | "," | ";" | ":" | "and" | "&", ..] => true
    // This ends a sentence, unlike "e.g." or "c. 1900".
    [".", next] => prose.has_capital(next)
    _ => false
  }
}

fn next_texts(after: [Token]) -> List<Str> {
  after.first_items(3).filter(token => not is_space(token)).map(token => token.text)
}

fn is_letter(token: Token) -> Bool { token.text.size == 1 and token.text[0].is_letter() }

fn is_capital(token: Token) -> Bool { is_letter(token) and prose.has_capital(token.text) }
