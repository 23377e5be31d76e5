// Says whether a cited year is followed by something about that work alone, such as its pages.
//
// Pages are written in too many ways to list, so whatever may be one counts.
import ./dates
import ./prose
import ./words { Token }

// These name a part of a work, besides those that may stand between a citation's years.
const parts = prose.word_set(
  "page pages chapter chapters section volume part book table figure plate note line para"
)

// These say nothing of the year before them, as in ", see also" and ", among others".
const asides =
  prose.word_set("and or but see also cf compare among others for example instance etc")

// `after` is the text from the end of the year up to the next citation.
pub fn may_follow(after: Str) -> Bool {
  all_tokens = words.tokens(after)
  paragraph = all_tokens[..all_tokens.find_where(ends_paragraph) else all_tokens.size]
  tokens = paragraph.filter(token => token.kind is not :space)
  end = tokens.find_where(ends_clause) else return has_locator(tokens)
  has_locator(tokens[..end]) or starts_with_page(tokens[end + 1..])
}

fn ends_paragraph(token: Token) -> Bool { token.kind is :space and not prose.is_space(token) }

fn ends_clause(token: Token) -> Bool {
  token.text is ";" | "." | "?" | "!" or prose.is_closing(token)
}

// A remark that's set off from the year counts too, as in ", preface" or " (my translation)".
fn has_locator(clause: [Token]) -> Bool {
  first = clause.first() else return false
  is_set_off = first.text is "," | ":" | "–" | "—" or first.is_hyphen() or prose.is_opening(first)
  clause.any(token => {
    is_number(token)
      or names_part(token)
      or (is_set_off and token.kind is :word and not is_aside(token))
  })
}

// A page may come after the clause, as in "Said (1978), 12". But a new sentence has none, "12
// people" is prose, and "[12]" is a note mark.
fn starts_with_page(tokens: [Token]) -> Bool {
  at = tokens.find_where(is_number) else return false
  lead = tokens[..at]
  if lead.first()?.text == "." or not lead.all(may_lead_to_page) { return false }
  if lead.any(names_part) { return true }

  is_prose = tokens.get(at + 1) is some(next) and next.kind is :word and not may_lead_to_page(next)
  is_note_mark = lead.last()?.text == "[" and tokens[at].text.size < 4
  not is_prose and not is_note_mark
}

fn may_lead_to_page(token: Token) -> Bool {
  prose.is_in_locator(token)
    or names_part(token)
    or prose.is_opening(token)
    or prose.is_closing(token)
    or token.text is "§" | "¶"
}

fn is_number(token: Token) -> Bool {
  token.kind is :word
    and (token.text[0].is_digit()
      or dates.is_arabic_number(token.text)
      or prose.is_roman(Token { ..token, text: token.text.lower_ascii() }))
}

fn names_part(token: Token) -> Bool {
  (prose.is_page_word(token) or parts.has(words.fold(token.text))) and not is_aside(token)
}

fn is_aside(token: Token) -> Bool { asides.has(words.fold(token.text)) }
