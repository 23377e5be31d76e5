// What the words around a year say about whether it's a citation.
import unicode
import ./words { Token }

pub fn word_set(list: Str) -> Set<Text> { Set.of(list.words().map(word => copy word)) }

const months =
  word_set("january february march april may june july august september october november december")

const before_dates = word_set(
  "in by since from to after before until till between around about during circa ca c b d r of the ad ah spring summer autumn fall winter"
)

// These often have a capital just before a name, and aren't part of it.
const openers = word_set(
  "see cf compare also as for and but yet so thus both like unlike following while whereas although though when where if because even only here there now then however indeed similarly later on with per what unless neither"
)

// These may come between a citation's year and its next one.
const in_locators =
  word_set("p pp f ff n nn no ch chap chaps vol fol col fig esp passim and see also")

pub fn is_month(token: Token) -> Bool { months.has(words.fold(token.text)) }

// Whether a year that follows `tokens` is only a date, as in "since 1952" or "d. 1932". The "D." of
// "Said, D." is an initial, unlike that of "A.D.".
pub fn leads_to_date(tokens: [Token]) -> Bool {
  stem = without_last(tokens, token => token.text == ".")
  if words.text_of(stem.last_items(3)) is "A.D" | "B.C" { return true }
  ends_in(stem, token => comes_before_dates(token) and not is_initial(token))
}

fn comes_before_dates(token: Token) -> Bool {
  is_month(token) or before_dates.has(words.fold(token.text))
}

pub fn has_capital(text: Str) -> Bool { text.char_list().any(unicode.is_upper) }

// It may have an ayn or an accent, as in "ʿA".
pub fn is_initial(token: Token) -> Bool {
  // Most words begin with two plain letters, and those have to be cheap.
  if token.text.size > 1 and token.text[0].is_letter() and token.text[1].is_letter() {
    return false
  }

  token.kind is :word and has_capital(token.text) and words.fold(token.text).char_count() == 1
}

pub fn may_be_name(token: Token) -> Bool {
  token.kind is :word
    and has_capital(token.text)
    and not comes_before_dates(token)
    and not openers.has(words.fold(token.text))
}

// A press may list these as prefixes, for names such as "as-Sadat".
pub fn is_english_too(token: Token) -> Bool {
  token.text.lower_ascii() is "as" | "an" | "at" | "ad"
}

pub fn is_and(token: Token) -> Bool { token.text is "and" | "&" }

pub fn is_editor(word: Token, stop: Token) -> Bool {
  stop.text == "." and word.text.lower_ascii() is "ed" | "eds"
}

pub fn is_page_word(token: Token) -> Bool { in_locators.has(words.fold(token.text)) }

// Whether this may be part of something like ", pp. xii, 12–14 n. 3; ".
pub fn is_in_locator(token: Token) -> Bool {
  match token.kind {
    :space => true
    :sign => token.is_hyphen() or token.text is "," | ":" | ";" | "." | "–" | "/" | "&" | "+"
    :word =>
      token.text[0].is_digit() or token.text == "or" or is_page_word(token) or is_roman(token)
  }
}

const roman = ascii_set("ivxlc")

pub fn is_roman(token: Token) -> Bool { token.text.trim_chars(roman).is_empty() }

// Returns `tokens` without its last one, if that passes the test.
pub fn without_last(tokens: [Token], test: fn(Token) -> Bool) -> [Token] {
  if ends_in(tokens, test) { tokens[..tokens.size - 1] } else { tokens }
}

pub fn ends_in(tokens: [Token], test: fn(Token) -> Bool) -> Bool {
  tokens.last() is some(last) and test(last)
}

// A paragraph ends at a blank line.
pub fn ends_paragraph(token: Token) -> Bool { token.kind is :space and token.text.count("\n") > 1 }

// A space within a paragraph.
pub fn is_space(token: Token) -> Bool { token.kind is :space and not ends_paragraph(token) }

pub fn is_opening(token: Token) -> Bool { token.text is "(" | "[" }

pub fn is_closing(token: Token) -> Bool { token.text is ")" | "]" }
