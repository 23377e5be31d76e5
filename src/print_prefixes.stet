// Gives a person's `print` the prefixes of a name that it covers. That may be split elsewhere or
// spelled otherwise, or be another name altogether, as a pen name is.
import ./style { FiledName, Style, Word, words_of }
import ./words { between }

// A word of a name, whose `prefixes` begin at `start`. `key` is that of the word alone.
data Piece { word: Word, key: Text, prefixes: Text, start: Size, is_family: Bool }

fn Piece.text_in(self, name: Str) -> Str { between(name, @start, @word.end) }

// Each prefix goes to the word that's a spelling of its own, if `print` has one.
pub fn lent_to(take print: FiledName, written: FiledName, style: Style) -> FiledName {
  from = pieces(written, style)
  if from.all(piece => piece.prefixes.is_empty()) { return print }

  // An equivalent may have another number of words.
  if style.key(written.family) == style.key(print.family) {
    print.family = style.with_prefix_of(written.family, print.family)
  }

  if style.key(written.given) == style.key(print.given) {
    print.given = style.with_prefix_of(written.given, print.given)
  }

  to = pieces(print, style)
  lenders = paired(to, from, is_whole: print.given.is_blank() or written.given.is_blank())
  for at, piece in reverse to {
    position = lenders[at] else continue
    lender = from[position]
    if piece.prefixes.is_empty()
        and at > 0
        and lenders[at - 1] is none
        and shows_prefix(to[at - 1], from[..=position], style) {
      continue
    }

    lending = if lender.is_family { written.family[..] } else { written.given[..] }
    edit name = if piece.is_family { print.family } else { print.given }
    word = style.with_prefix_of(lender.text_in(lending), piece.text_in(name))
    name = between(name, 0, piece.start) + word + between(name, piece.word.end, name.size)
  }

  print
}

// Those of the given name come first.
fn pieces(name: FiledName, style: Style) -> List<Piece> {
  var found = List<Piece>()
  for (text, is_family) in [(name.given[..], false), (name.family[..], true)] {
    all_words = words_of(text)
    var rest = all_words[..]
    while not rest.is_empty() {
      stem = style.stem(rest)
      found.push(Piece {
        word: stem[0],
        key: style.key_of_words(stem[..1]),
        prefixes: rest[..rest.size - stem.size].map(word => word.letters).join(""),
        start: rest[0].start,
        is_family,
      })

      rest = stem[1..]
    }
  }

  found
}

// Finds each of `to` among `from`. Words that are the same by the style are paired first, since
// "Hasan" and "Husayn" are alike too. A whole name doesn't say which of its words are given names.
fn paired(to: [Piece], from: [Piece], is_whole: Bool) -> List<Size?> {
  var found: List<Size?> = List.filled(to.size, none), taken = Set<Size>()
  for may_differ in [false, true] {
    for at, piece in reverse to {
      for position, other in reverse from {
        if found[at] is not none { break }
        if taken.has(position) { continue }

        may_be_alike = may_differ and (is_whole or piece.is_family == other.is_family)
        if piece.key == other.key or (may_be_alike and piece.is_like(other)) {
          found[at] = position
          taken.add(position)
        }
      }
    }
  }

  found
}

fn Piece.is_like(self, other: Piece) -> Bool {
  words.are_alike(@key, other.key) or words.are_alike(@word.letters, other.word.letters)
}

// Whether a reader would see the prefix of the last `written` piece in the word `before` its
// spelling, as in "ash-Shafii", "al Jabarti" and "Abdel Nasser".
fn shows_prefix(before: Piece, written: [Piece], style: Style) -> Bool {
  before.word.joint is :hyphen
    or style.looks_like_prefix(before.word)
    or (written is [.., first, last]
      and first.word.letters.char_count() > 1
      and words.are_alike(before.word.letters, first.word.letters + last.prefixes))
}
