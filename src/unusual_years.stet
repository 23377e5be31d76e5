// Reads a year in one of the unusual forms that README.md lists. Each may well be something else,
// so it counts only if it fits a listed work, and then it's a query.
part of reader

// No names reach further back than this.
const name_tokens = 200

// Reads a year such as "Said1978", "١٩٧٨", "N.D." or "1956 B".
fn Reader.unusual_year(self, tokens: [Token], at: Size) -> Sighting? {
  (name, first) = tokens[at].split(try dates.start_in(tokens[at].text))

  // Most numbers are in Western digits, so those have to be cheap.
  if name is none and first.text.is_ascii() and first.text != "N" {
    dated = try @with_capital(tokens[at..].first_items(dates.max_tokens))
    return @fitting(tokens, at, name, dated, @ids_of(dated.date), needs_names: false)
  }

  written = [first] + tokens[at + 1..].first_items(dates.max_tokens)
  texts = dates.in_usual_form(written)
  usual = words.with_texts(written, texts)
  needs_names = name is not none or texts[0] != first.text
  if @with_capital(usual) is some(dated)
      and @fitting(tokens, at, name, dated, @ids_of(dated.date), needs_names) is some(sighting) {
    return sighting
  }

  if not needs_names { return none }
  dated = try @year_at(usual)
  @fitting(tokens, at, name, dated, try @by_year.get(dated.date.year), needs_names)
}

// Reads a year with a capital that's set apart from it, where a small letter would be its own.
fn Reader.with_capital(self, tokens: [Token]) -> Dated? {
  (_, size) = try dates.cited_at(tokens)
  capital = size + (try tokens[size..].first_items(2).find_where(is_capital))
  small = tokens[capital].text.lower_ascii()
  var changed = copy tokens
  changed[capital].text = small
  dated = try @year_at(changed)
  if dated.size > capital and dated.date.letter == small { dated } else { none }
}

// Reads the year in `tokens[at]` as a citation of one of the `listed` references. `name` is any
// word that it's closed up to.
fn Reader.fitting(
  self,
  tokens: [Token],
  at: Size,
  name: Token?,
  dated: Dated,
  listed: [Int],
  needs_names: Bool,
) -> Sighting? {
  if listed.is_empty() { return none }

  var before = copy tokens[@reach.names..at].last_items(name_tokens)
  var place = @place(tokens, at, dated)
  if name is some(word) {
    before.push(word)
    place.span.start = word.end
  }

  place.before = before
  if dated.date.cites_several() { place.date.letter = "" }
  var found =
    try (if name is none { @citation_at(place, @since_last(tokens, at)) } else { @named_at(place) })
  candidates = found.citation.candidates.filter(id => listed.has(id))
  has_names = found.citation.names is :written(_) or not found.citables.is_empty()
  if candidates.is_empty() or (needs_names and not has_names) { return none }

  found.citation = queried(found.citation, candidates, dated.date.cites_several())
  Sighting { dated, found, is_unusual: true }
}
