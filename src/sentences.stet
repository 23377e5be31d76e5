// Says where a sentence starts, so that "Al-Jabarti" can keep its capital there.
import unicode
import ./prose { ends_in, is_space }
import ./words { Token }

// README.md gives this list. The full stop of any other word ends a sentence.
const abbreviations: List<Text> = [
  "cf.", "e.g.", "i.e.", "viz.", "vs.", "ed.", "eds.", "dr.", "mr.", "mrs.", "ms.", "prof.",
]

// Whether a sentence starts right after `tokens`.
pub fn starts_after(tokens: [Token]) -> Bool {
  var end = tokens.size
  while end > 0 {
    last = tokens[end - 1]
    if last.text == "." { return not ends_in_abbreviation(tokens[..end]) }
    if last.text is "?" | "؟" | "!" or prose.ends_paragraph(last) { return true }

    if note_mark_size(tokens[..end]) is some(size) {
      end -= size
    } else if is_space(last) or is_closing(tokens, end - 1) {
      end -= 1
    } else {
      return false
    }
  }

  true
}

// `tokens` end with a full stop.
fn ends_in_abbreviation(tokens: [Token]) -> Bool {
  ends_in(tokens[..tokens.size - 1], prose.is_initial) or [2, 4].any(size => {
    abbreviations.has(words.text_of(tokens.last_items(size)).lower_ascii())
  })
}

// The number of tokens in a note mark that `tokens` end with, as in "left.[1]" or "left.¹".
fn note_mark_size(tokens: [Token]) -> Size? {
  last = try tokens.last()
  earlier = tokens[..tokens.size - 1]
  if last.text == "]" {
    opening = try earlier.find_last_where(token => not is_in_note_mark(token))
    return if earlier[opening].text == "[" { tokens.size - opening } else { none }
  }

  // Plain text may have lost the raising, as in "left.1", but "2.1" is a number.
  is_plain = is_number(last)
    and ends_in(earlier, token => token.kind is :sign)
    and not (earlier is [.., whole, point] and is_number(whole) and point.text == ".")
  is_raised = last.kind is :sign and "⁰¹²³⁴⁵⁶⁷⁸⁹†‡".contains(last.text)
  if is_plain or is_raised { 1 } else { none }
}

fn is_in_note_mark(token: Token) -> Bool {
  is_number(token)
    or is_space(token)
    or prose.is_roman(token)
    or (token.kind is :word and token.text.size == 1)
    or token.text is "," | "-" | "–" | "^" | "*"
}

fn is_number(token: Token) -> Bool { token.text.char_list().all(unicode.is_digit) }

// A straight quote or an asterisk may open or close, and so may “ and «, by the language. It opens
// if it has a space before it and none after.
fn is_closing(tokens: [Token], at: Size) -> Bool {
  token = tokens[at]
  if token.text is ")" | "]" | "}" | "”" | "’" | "»" | "›" { return true }

  (token.is_quote() or token.text is "\"" | "“" | "«" | "*")
    and (ends_in(tokens[..at], before => before.kind is not :space)
      or tokens.get(at + 1)?.kind == :space)
}
