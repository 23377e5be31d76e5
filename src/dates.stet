// The year of a reference or a citation, with the letter that tells an author's works apart.
import ./words { Token }

// No date reaches further than this, with what shows where its letter ends.
pub const max_tokens = 12

// `year` is "1956", a span such as "1956–57" or "1377/1958", "n.d." or "forthcoming". Sorting those
// as text puts the last two after any year.
pub data Date { year: Text, letter: Text = "" }

pub fn Date.text(self) -> Text {
  if @letter.is_empty() or @is_numeric() { @year + @letter } else { "{@year}-{@letter}" }
}

pub fn Date.is_numeric(self) -> Bool { @year.get(0) is some(first) and first.is_digit() }

pub fn Date.is_span(self) -> Bool { @year.contains("–") }

pub fn Date.first_year(self) -> Str { @year.first_bytes(4) }

// Whether it's like "1956a–c", which no one label can replace.
pub fn Date.cites_several(self) -> Bool { not is_letters(@letter) }

// A year has no space, and it's plain where it ends and a letter would begin.
pub spec fn is_year(year: [u8]) -> Bool {
  not year.has(' ')
    and year.size > 0
    and if year[0].is_digit() { year[year.size - 1].is_digit() } else { not year.has('-') }
}

pub spec fn is_lettering(letter: [u8]) -> Bool {
  every byte in letter { 'a' <= byte <= 'z' }
}

// No two dates are printed alike.
pub proof fn text_tells_apart(a: Date, b: Date) {
  require is_year(a.year.bytes), is_lettering(a.letter.bytes)
  require is_year(b.year.bytes), is_lettering(b.letter.bytes)
  claim not a.text().bytes.has(' ') and not b.text().bytes.has(' ')
  claim if a.text() == b.text() { a == b }
}

// Reads a date that's the whole of `text`.
pub fn parse(text: Str) -> Date? {
  claim if result is some(date) { is_year(date.year.bytes) }

  tokens = words.tokens(text)
  (date, count) = try date_at(tokens)
  if count == tokens.size and not date.cites_several() { date } else { none }
}

// Reads the date that `tokens` begin with, and says how many of them it takes.
pub fn date_at(tokens: [Token]) -> (Date, Size)? {
  claim if result is some((date, _)) { is_year(date.year.bytes) }

  first = try tokens.first()
  if first.kind is not :word { return none }
  if first.text.equals_no_case_ascii("forthcoming") { return undated("forthcoming", tokens, 1) }
  if tokens is [n, dot, d, last, ..]
      and n.text == "n"
      and dot.text == "."
      and d.text == "d"
      and last.text == "." {
    return undated("n.d.", tokens, 4)
  }

  (digits, letter) = try split_number(first.text)
  if digits.size != 4 or not ("1000" <= digits <= "2099") { return none }

  if tokens is [_, link, next, ..] and (is_dash(link) or link.text == "/") {
    sign = if link.text == "/" { "/" } else { "–" }
    if letter.is_empty() and split_number(next.text) is some((end, end_letter)) {
      return (Date { year: "{digits}{sign}{end}", letter: end_letter }, 3)
    }

    if not letter.is_empty() and next.text.size == 1 and is_letters(next.text) {
      return (Date { year: digits, letter: "{letter}{sign}{next.text}" }, 3)
    }
  }

  (Date { year: digits, letter }, 1)
}

const other_undated: List<Text> = ["n. d.", "N. d.", "N.d.", "n.d", "nd"]

// The same for a chapter's text, which may write "n.d." in other ways.
pub fn cited_at(tokens: [Token]) -> (Date, Size)? {
  if date_at(tokens) is some(found) { return found }
  if (try tokens.first()).text is not "n" | "N" | "nd" { return none }

  for size in reverse 1..=min(tokens.size, 5) {
    written = words.text_of(tokens[..size])
    if other_undated.has(written) { return undated("n.d.", tokens, size) }
  }

  none
}

// Where a date may start in `word`, in any digits, and perhaps closed up to a name.
pub fn start_in(word: Str) -> Size? {
  if word is "n" | "N" | "nd" or word.equals_no_case_ascii("forthcoming") { return 0 }

  var at: Size = 0
  for c in word.chars {
    if c.is_digit() or western_digit(c) is not none { return at }
    at += c.utf8_size()
  }

  none
}

// Returns each token's text, with Western digits, and with "n.d." for an opening "N.D.".
pub fn in_usual_form(tokens: [Token]) -> List<Text> {
  var texts = tokens.map(token => {
    var text = ""
    for c in token.text.chars { text.push_char(western_digit(c) else c) }
    text
  })

  if texts.first_items(4).join("") == "N.D." {
    texts[0] = "n"
    texts[2] = "d"
  }

  texts
}

// Reads a date as `date_at` does, if it's in Arabic or Persian digits.
pub fn arabic_at(tokens: [Token]) -> (Date, Size)? {
  if not is_arabic_number((try tokens.first()).text) { return none }
  date_at(words.with_texts(tokens, in_usual_form(tokens)))
}

// Whether it begins with an Arabic or a Persian digit.
pub fn is_arabic_number(text: Str) -> Bool {
  text.decode_char(0) is some((first, _)) and western_digit(first) is not none
}

fn western_digit(c: Char) -> Char? {
  match c {
    '٠'..='٩' => Char(u8(Int('0') + Int(c) - Int('٠')))
    '۰'..='۹' => Char(u8(Int('0') + Int(c) - Int('۰')))
    else => none
  }
}

// Whether `tokens` are an early or uncertain date, such as "987", "c. 1377", "1377?" or "779 AH".
pub fn is_rough(tokens: [Token]) -> Bool {
  numbers = in_usual_form(tokens).map(text => split_number(text))
  for at, token in tokens {
    is_part = if numbers[at] is some((_, ending)) {
      ending is "" | "s"
    } else {
      token.text is " " | "\u{a0}" | "." | "?" | "/" or is_dash(token) or is_qualifier(token)
    }

    if not is_part { return false }
  }

  numbers.any(number => number is some((digits, _)) and digits.size >= 3)
}

fn is_qualifier(token: Token) -> Bool {
  token.text.lower_ascii() is "c" | "ca" | "circa" | "orig" | "ah" | "ad" | "ce" | "bc" | "bce"
}

// Whether a letter ends or starts a range such as "A–C". `before` goes back to the last date.
pub fn is_in_range(before: [Token], after: [Token]) -> Bool {
  (before is [sign] and is_dash(sign))
    or (after is [next, last, ..]
      and is_dash(next)
      and last.text.size == 1
      and last.text[0].is_letter())
}

// Reads the letter, if any, after the first `count` tokens, as in "n.d.-a" or "n.d.a".
fn undated(year: Str, tokens: [Token], count: Size) -> (Date, Size) {
  at = if tokens.get(count) is some(next) and is_dash(next) { count + 1 } else { count }
  if tokens.get(at) is some(letter) and is_letters(letter.text) {
    return (Date { year, letter: letter.text }, at + 1)
  }

  (Date { year }, count)
}

fn split_number(word: Str) -> (Text, Text)? {
  claim if result is some((digits, _)) {
    digits.size > 0 and every byte in digits.bytes { byte.is_digit() }
  }

  at = word.bytes.find_where(byte => not byte.is_digit()) else word.size
  (digits, letter) = (try word.slice(0, at), (try word.slice(at, word.size)).lower_ascii())
  if 1 <= at <= 4 and is_letters(letter) { (digits, letter) } else { none }
}

fn is_letters(text: Str) -> Bool { text.size <= 3 and text.bytes.all(byte => byte is 'a'..='z') }

fn is_dash(token: Token) -> Bool { token.is_hyphen() or token.text == "–" }

expect parse("1956") == Date { year: "1956" }
expect parse("1956B") == Date { year: "1956", letter: "b" }
expect parse("1956-57a") == Date { year: "1956–57", letter: "a" }
expect parse("1377/1958") == Date { year: "1377/1958" }
expect parse("n.d.a") == Date { year: "n.d.", letter: "a" }
expect parse("Forthcoming") == Date { year: "forthcoming" }

test "other texts aren't dates" {
  expect parse(each("", "56", "19560", "3000", "1956 ", "1956a-c", "1956.", "n.d", "1956é")) is none
}

test "a date reads back as it's printed" {
  date = Date { year: each("1956", "1956–57", "n.d.", "forthcoming"), letter: each("", "a", "ab") }
  expect parse(date.text()) == date
}
