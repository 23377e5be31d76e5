// Says whether a cited year is followed by something about that work alone, such as its pages.
//
// Pages are written in too many ways to list, so whatever may be one counts.
import ./dates
import ./prose { ends_in, ends_paragraph, without_last }
import ./words { Token }

// These name a part of a work, besides those that may stand between a citation's years.
const parts = prose.word_set(
  "page pages chapter chapters section volume part book table figure plate note line para"
)

// These need no number to do so.
const whole_parts = prose.word_set("passim page pages chapter chapters preface introduction")

// These say nothing of the year before them, as in ", see also" and ", among others".
const asides =
  prose.word_set("and or but see also cf compare among others for example instance etc")

// These cite the last work again. "cit" is for "op. cit." and "loc. cit.".
const repeaters = prose.word_set("ibid ibidem idem cit")

// `after` is the text from the end of the year up to the next citation.
pub fn may_follow(after: Str) -> Bool {
  all_tokens = words.tokens(after)
  paragraph = all_tokens[..all_tokens.find_where(ends_paragraph) else all_tokens.size]
  tokens = paragraph.filter(token => token.kind is not :space)
  clause = tokens[..tokens.find_where(ends_clause) else tokens.size]
  clause.any(token => token.kind is :word and not is_in(asides, token))
    or has_page(tokens)
    or all_tokens.any(token => is_in(repeaters, token))
}

fn is_in(set: Set<Text>, token: Token) -> Bool {
  token.kind is :word and set.has(words.fold(token.text))
}

fn ends_clause(token: Token) -> Bool {
  token.text == ";" or is_stop(token) or prose.is_closing(token)
}

fn is_stop(token: Token) -> Bool { token.text is "." | "?" | "!" }

// Any number in the year's own sentence may be a page. A later one has to look like one.
fn has_page(paragraph: [Token]) -> Bool {
  var is_own_sentence = true
  for at, token in paragraph {
    (before, after) = (paragraph[..at], paragraph[at + 1..])
    if is_own_sentence and is_in(whole_parts, token) { return true }
    if is_own_sentence and is_stop(token) { is_own_sentence = not ends_sentence(before, after) }
    if may_be_page(before, token, after) and (is_own_sentence or leads_to_page(before, token)) {
      return true
    }
  }

  false
}

// A full stop may be an abbreviation's, as in "sec. 3" and "vol. II".
fn ends_sentence(before: [Token], after: [Token]) -> Bool {
  next = after.first_where(token => token.kind is :word) else return true
  ends_in(before, prose.is_closing) or (prose.has_capital(next.text) and not is_number(next))
}

// It's a number, but not as in the note mark "[12]", the date "in 1952" or "I think".
fn may_be_page(before: [Token], token: Token, after: [Token]) -> Bool {
  is_number(token)
    and not (before.last()?.text == "[" and token.text.size < 4)
    and not (is_year(token) and prose.leads_to_date(before))
    and not (token.text == "I" and after.first()?.kind == :word and not ends_in(before, is_stop))
}

// As in "p. 12" or "(12)".
fn leads_to_page(before: [Token], number: Token) -> Bool {
  (before.last()?.text == "(" and not is_year(number))
    or ends_in(without_last(before, is_stop), names_part)
}

fn is_year(token: Token) -> Bool { dates.date_at([token]) is not none }

fn is_number(token: Token) -> Bool {
  token.kind is :word
    and (token.text[0].is_digit()
      or dates.is_arabic_number(token.text)
      or (prose.is_roman(Token { ..token, text: token.text.lower_ascii() })
        and token.text.lower_ascii() is not "civil" | "civic" | "ill"))
}

fn names_part(token: Token) -> Bool {
  (prose.is_page_word(token) or is_in(parts, token)) and not is_in(asides, token)
}
