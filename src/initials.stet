// Keeps "A. Saʿd" apart from "Asad". The two have one key, since a key has only letters.
import unicode
import ./prose
import ./words { Token }

// Returns "th" for "T. H. Husayn".
pub fn letters(name: [Token]) -> Text {
  name.filter(prose.is_initial).map(token => words.fold(token.text)).join("")
}

// Whether any of them has its full stop.
pub fn has_stop(name: [Token]) -> Bool {
  for at in 1..name.size {
    if name[at].text == "." and prose.is_initial(name[at - 1]) { return true }
  }

  false
}

// Whether two names have the same ones, as "U.S. Army" and "US Army" do.
pub fn agree(name: [Token], other: [Token]) -> Bool {
  (own, theirs) = (letters(name), letters(other))
  own == theirs or has_in_capitals(name, theirs) or has_in_capitals(other, own)
}

fn has_in_capitals(name: [Token], initials: Str) -> Bool {
  name.any(token => {
    prose.has_capital(token.text)
      and unicode.upper(token.text) == token.text
      and words.fold(token.text) == initials
  })
}
