// Skips what may stand between a citation's names and its year.
import ./original_dates
import ./prose { is_space, without_last }
import ./words { Token, tokens_before }

// Returns the tokens `before` a year, up to where any names would end.
pub fn up_to_names(before: [Token]) -> [Token] { without_editor(without_gap(before)) }

// Leaves out what comes between names and their year, as in "Said's (" or "Said, [1978] ".
pub fn without_gap(before: [Token]) -> [Token] {
  var tokens = without_last(before, is_space)
  if original_dates.start_of_last(before) is some(start) {
    tokens = without_last(tokens_before(tokens, start), is_space)
  }

  tokens = without_last(without_last(tokens, prose.is_opening), is_space)
  tokens = without_last(tokens, token => token.text == ",")
  if tokens is [.., quote, s] and quote.is_quote() and s.text == "s" {
    tokens = tokens[..tokens.size - 2]
  }

  tokens
}

// Leaves out the ", ed." of "Said, ed." or the " (eds.)" of "Said and Amin (eds.)".
fn without_editor(tokens: [Token]) -> [Token] {
  match tokens {
    [.., word, stop] if prose.is_editor(word, stop) => without_gap(tokens[..tokens.size - 2])
    [.., opening, word, stop, closing]
      if prose.is_opening(opening) and prose.is_editor(word, stop) and prose.is_closing(closing) =>
        without_gap(tokens[..tokens.size - 3])
    _ => tokens
  }
}
