// Splits text into words, in a way that suits transliterated Arabic, and folds them for comparing.
import text_search
import unicode

pub type Kind = word | space | sign

// A word, a run of white space, or one other character. `start` and `end` are byte offsets.
pub data Token { kind: Kind, text: Str, start: Size, end: Size }

// These are typed for ayn and hamza, and also as quotation marks.
pub fn is_quote(c: Char) -> Bool { c is '\'' | '`' | '‘' | '’' | '´' }

// Whether it may stand for ayn or hamza.
pub fn is_ayn(c: Char) -> Bool { is_quote(c) or unicode.category(c) is :modifier_letter }

pub fn Token.is_quote(self) -> Bool { @kind is :sign and @text.char_list().any(is_quote) }

pub fn Token.is_hyphen(self) -> Bool { @text is "-" | "\u{2010}" | "\u{2011}" }

// Returns the part of a word before this offset, if there's any, and the rest.
pub fn Token.split(self, at: Size) -> (Token?, Token) {
  if at == 0 { return (none, self) }
  (
    Token { ..self, text: between(@text, 0, at), end: @start + at },
    Token { ..self, text: between(@text, at, @text.size), start: @start + at },
  )
}

// Those of `tokens` that come before this offset in their text.
pub fn tokens_before(tokens: [Token], offset: Size) -> [Token] {
  tokens[..tokens.partition_point(token => token.end <= offset)]
}

// The rest of them.
pub fn tokens_from(tokens: [Token], offset: Size) -> [Token] {
  tokens[tokens_before(tokens, offset).size..]
}

pub fn text_of(tokens: [Token]) -> Text { tokens.map(token => token.text).join("") }

// The same tokens at the same offsets, but to be read as `texts`.
pub fn with_texts(tokens: [Token], texts: [Text]) -> List<Token> {
  List.filled_by(tokens.size, at => Token { ..tokens[at], text: texts[at] })
}

// A quote or an invisible character is part of a word only between two letters, as in Sa'id. The
// possessive in "Said's" is three tokens.
pub fn tokens(text: Str) -> List<Token> {
  var found = List<Token>(), start: Size = 0, end: Size = 0
  chars = text.char_list()
  var kind = kind_at(chars, 0) else return found
  for at, c in chars {
    end += c.utf8_size()
    next = kind_at(chars, at + 1)
    if next == kind and kind is not :sign { continue }

    part = between(text, start, end)
    found.push(Token { kind, text: part, start, end })
    start = end
    kind = next else break
  }

  found
}

fn kind_at(chars: [Char], at: Int) -> Kind? {
  c = try chars.get(at)
  is_invisible = Int(c) >= 128 and unicode.is_default_ignorable(c)
  if is_in_word(chars, at) { return :word }
  if (is_quote(c) or is_invisible) and joins_letters(chars, at) { return :word }
  if c.is_space() or is_invisible { :space } else { :sign }
}

fn joins_letters(chars: [Char], at: Int) -> Bool {
  is_possessive = is_quote(chars[at]) and chars.get(at + 1) == 's' and not is_in_word(chars, at + 2)
  is_in_word(chars, at - 1)
    and is_in_word(chars, at + 1)
    and not chars[at - 1].is_digit()
    and not is_possessive
}

fn is_in_word(chars: [Char], at: Int) -> Bool {
  c = chars.get(at) else return false
  unicode.is_letter(c)
    or unicode.is_digit(c)
    or unicode.category(c) is :nonspacing_mark | :spacing_mark
}

// Returns just the letters and digits of `text`, in lower case and without accents, ayn or hamza.
pub fn fold(text: Str) -> Text {
  plain = if text.is_ascii() { text.lower_ascii() } else { text_search.fold(unicode.nfkd(text)) }
  var folded = ""
  for c in plain.chars {
    is_letter = unicode.is_letter(c) and unicode.category(c) is not :modifier_letter
    if is_letter or unicode.is_digit(c) { folded.push_char(c) }
  }

  folded
}

// Transliterations of Arabic differ mostly in their vowels, in doubled letters, and in q or k and j
// or g. Returns `folded` without those differences.
pub fn consonants(folded: Str) -> Text {
  var found = "", last = ' '
  for c in folded.chars {
    sound: Char = match c {
      'q' => 'k'
      'j' => 'g'
      else => c
    }

    if not is_vowel(c) and (sound != last or c.is_digit()) { found.push_char(sound) }
    last = sound
  }

  found
}

fn is_vowel(c: Char) -> Bool { c is 'a' | 'e' | 'i' | 'o' | 'u' | 'w' | 'y' }

// Whether two folded names may be transliterations of one, as Hakim and Hakeem are.
pub fn are_alike(a: Str, b: Str) -> Bool { sound(a) == sound(b) }

// Its consonants, after an "a" for any vowel that it begins with.
pub fn sound(folded: Str) -> Text {
  starts_with_vowel = folded.decode_char(0) is some((first, _)) and is_vowel(first)
  if starts_with_vowel { "a" + consonants(folded) } else { consonants(folded) }
}

// Returns `text` on one line, with single spaces and none at either end.
pub fn tidy(text: Str) -> Text { unicode.words(text).join(" ") }

// Returns the text between two offsets, which have to be those of tokens.
pub fn between(text: Str, start: Int, end: Int) -> Str {
  text.slice(start, end) else panic("tokens are made of whole characters")
}
