// Reads a year that goes on from the last citation, as 1957 does in "(Mahfuz 1956, 12; 1957)".
part of reader

// The last citation, for as long as only page numbers have followed it. `end` is the next token.
data Series {
  citables: List<Citable>,
  date: Date,
  end: Size,
  head: Head,
  earlier_years: Set<Text>,
  has_arabic_digits: Bool,  // and so its pages may have them too
}

// The citation that began a series. `given` is any given name that it has before its family names.
data Head { given: Text, is_dismissed: Bool }

// What the tokens between a citation and a number make of that number.
type Role = year | year_or_page | page

fn role_after(since_last: [Token]) -> Role? {
  tokens = without_last(since_last, is_space)
  last = try tokens.last()
  has_pages = tokens.any(token => token.kind is :word and not prose.is_and(token))
  word = without_last(tokens, token => token.text == ".")
  match last.text.lower_ascii() {
    ";" | "see" | "also" => :year
    "and" | "&" => if has_pages { :year_or_page } else { :year }
    "," | "/" | "+" | "or" => :year_or_page
    ":" | "–" | "-" => :page
    _ if ends_in(word, token => token.text.lower_ascii() == "esp") => :year_or_page
    _ if ends_in(word, prose.is_page_word) => :page
    _ => none
  }
}

fn Reader.continued(self, place: Place, series: Series, role: Role) -> Citation? {
  (candidates, doubt) = if series.citables.is_empty() {
    @of_year(place.date)
  } else {
    narrowed(series.citables, place.date)
  }

  is_number = place.date.is_numeric() and place.date.letter.is_empty()
  may_be_page = role is :page or (role is :year_or_page and is_number)
  is_unlikely_year = candidates.is_empty() and (role is :page or place.date.year < "1800")
  if may_be_page and (is_unlikely_year or (role is :page and is_number)) { return none }

  Citation {
    names: :continued,
    date: place.span,
    candidates,
    doubt: if may_be_page {
      :year_or_page
    } else {
      doubt else @doubt_of_head(series, candidates) else @doubt_of_prose(place)
    },
  }
}

// A further year can't rest on names that the editor has dismissed, or on a namesake's.
fn Reader.doubt_of_head(self, series: Series, candidates: [Int]) -> Doubt? {
  if series.head.is_dismissed { return :no_names }
  if series.head.given.is_empty() { return none }

  listed = (try series.citables.first_where(citable => candidates.has(citable.id))).given
  fits =
    listed.is_blank() or @index.given_ending(words.tokens(series.head.given), listed) is not none
  if fits { none } else { :more_names }
}
