// Reads the date of a work's first edition, which stands in square brackets beside its cited year.
import ./dates
import ./prose { is_space, without_last }
import ./words { Token }

// The number of tokens in the "[1956]" of "Mahfuz [1956] 1990" or "Mahfuz 1990 [1956]".
pub fn plain_size_at(tokens: [Token]) -> Size? {
  if tokens.first()?.text != "[" { return none }

  (date, size) =
    try (dates.date_at(tokens[1..]) else dates.arabic_at(tokens[1..].first_items(dates.max_tokens)))
  if date.letter.is_empty() and tokens.get(size + 1)?.text == "]" { size + 2 } else { none }
}

// The same, or in one that may only stand before its year, such as "[c. 1377]" or "[779/1377]".
pub fn size_at(tokens: [Token]) -> Size? {
  if tokens.first()?.text != "[" { return none }
  if plain_size_at(tokens) is some(size) { return size }

  end = try tokens.first_items(dates.max_tokens).find_where(token => token.text == "]")
  if dates.is_rough(tokens[1..end]) { end + 1 } else { none }
}

// Where such a date starts, if `before` ends with one.
pub fn start_of_last(before: [Token]) -> Size? {
  tokens = without_last(before, is_space).last_items(dates.max_tokens)
  date = tokens[try tokens.find_last_where(token => token.text == "[")..]
  if size_at(date) == date.size { date[0].start } else { none }
}
