// Reads the "ibn", "bin", "bint" or "b." that links a name to a father's. Authors and their lists
// write these for one another.
import ./words { Token }

// The number of tokens in the link that `tokens` begin with. "B." is an initial.
fn link_size(tokens: [Token]) -> Size? {
  first = try tokens.first()
  if first.text == "b" and tokens.get(1)?.text == "." { return 2 }
  if first.text.size <= 4 and first.text.lower_ascii() is "ibn" | "bin" | "bint" { 1 } else { none }
}

fn find_link(tokens: [Token]) -> (Size, Size)? {
  for at in 0..tokens.size {
    if link_size(tokens[at..]) is some(size) { return (at, size) }
  }

  none
}

pub fn has_link(tokens: [Token]) -> Bool { find_link(tokens) is not none }

pub fn starts_with_link(name: Str) -> Bool { link_size(words.tokens(name)) is not none }

pub fn without_last_link(tokens: [Token]) -> [Token] {
  for size in 1..=min(tokens.size, 2) {
    if link_size(tokens.last_items(size)) == size { return tokens[..tokens.size - size] }
  }

  tokens
}

// The same tokens at the same offsets, but with each link as one word. With its capital, that reads
// as part of a name.
pub fn in_one_form(tokens: [Token], link: Str = "Ibn") -> List<Token> {
  var found = List<Token>(), rest = tokens
  while find_link(rest) is some((at, size)) {
    found.extend(rest[..at])
    found.push(Token { ..rest[at], text: link, end: rest[at + size - 1].end })
    rest = rest[at + size..]
  }

  found.extend(rest)
  found
}

// Returns `name` with its links spelled as in `other`, if that has one.
pub fn spelled_like(name: Str, other: Str) -> Text {
  tokens = words.tokens(other)
  (at, size) = find_link(tokens) else return name
  link = words.between(other, tokens[at].start, tokens[at + size - 1].end)
  words.text_of(in_one_form(words.tokens(name), link))
}
