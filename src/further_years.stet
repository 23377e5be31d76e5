// Reads a year that goes on from the last citation, as 1957 does in "(Mahfuz 1956, 12; 1957)".
part of reader

// The last citation, for as long as only page numbers have followed it. `end` is the next token.
data Series {
  citables: List<Citable>,
  date: Date,
  end: Size,
  head: Head,
  earlier_years: Set<Text>,
  has_arabic_digits: Bool,  // and so its pages may have them too
}

// The citation that began a series. `given` is any given name that it has before its family names.
data Head { given: Text, is_dismissed: Bool }

// Begins a series with a citation whose date starts in `tokens[at]`, or else goes on with the last.
fn Reader.add_to_series(
  edit self,
  found: Found,
  dated: Dated,
  tokens: [Token],
  at: Size,
  is_cited: Bool,
) {
  citation = found.citation
  end = at + dated.size
  has_arabic_digits =
    dates.is_arabic_number(tokens[at].text.last_bytes(tokens[at].end - citation.date.start))
  if citation.names is not :continued {
    @end_series()
    head = Head {
      given: given_name(citation, tokens[@reach.names..at]),
      is_dismissed: not is_cited,
    }

    @series = Series {
      citables: found.citables,
      date: dated.date,
      end,
      head,
      earlier_years: Set(),
      has_arabic_digits,
    }
  } else if is_cited and edit @series is some(series) {
    // A further year that she has dismissed is one of the last citation's pages.
    series.earlier_years.add(series.date.year)
    series.date = dated.date
    series.end = end
    if has_arabic_digits { series.has_arabic_digits = true }
  }
}

fn given_name(citation: Citation, before: [Token]) -> Text {
  :written(names) = citation.names else return ""
  given = names.given else return ""
  words.text_of(tokens_from(tokens_before(before, names.families.start), given.start))
}

fn Reader.end_series(edit self) {
  series = @series.take() else return
  may_have_letters = not series.date.letter.is_empty() or not series.earlier_years.is_empty()
  if may_have_letters and edit @brackets.last() is some(bracket) { bracket.ended.push(series) }
}

fn Reader.since_last(self, tokens: [Token], at: Size) -> [Token] {
  tokens[(@series?.end else at)..at]
}

// What the tokens between a citation and a number make of that number.
type Role = year | year_or_page | page

fn role_after(since_last: [Token]) -> Role? {
  tokens = without_last(since_last, is_space)
  last = try tokens.last()
  has_pages = tokens.any(token => token.kind is :word and not prose.is_and(token))
  word = without_last(tokens, token => token.text == ".")
  match last.text.lower_ascii() {
    ";" | "see" | "also" => :year
    "and" | "&" => if has_pages { :year_or_page } else { :year }
    "," | "/" | "+" | "or" => :year_or_page
    ":" | "–" | "-" => :page
    _ if ends_in(word, token => token.text.lower_ascii() == "esp") => :year_or_page
    _ if ends_in(word, prose.is_page_word) => :page
    _ => none
  }
}

fn Reader.continued(self, place: Place, series: Series, role: Role) -> Found? {
  (candidates, doubt) = if series.citables.is_empty() {
    @of_year(place.date)
  } else {
    narrowed(series.citables, place.date)
  }

  is_number = place.date.is_numeric() and place.date.letter.is_empty()
  may_be_page = role is :page or (role is :year_or_page and is_number)
  is_unlikely_year = candidates.is_empty() and (role is :page or place.date.year < "1800")
  if may_be_page and (is_unlikely_year or (role is :page and is_number)) { return none }

  citation = Citation {
    names: :continued,
    date: place.span,
    candidates,
    doubt: if may_be_page {
      :year_or_page
    } else {
      doubt else @doubt_of_head(series, candidates) else @doubt_of_prose(place)
    },
  }

  Found { citation, citables: series.citables }
}

// A further year can't rest on names that the editor has dismissed, or on a namesake's.
fn Reader.doubt_of_head(self, series: Series, candidates: [Int]) -> Doubt? {
  if series.head.is_dismissed { return :no_names }
  if series.head.given.is_empty() { return none }

  listed = (try series.citables.first_where(citable => candidates.has(citable.id))).given
  fits =
    listed.is_blank() or @index.given_ending(words.tokens(series.head.given), listed) is not none
  if fits { none } else { :more_names }
}
