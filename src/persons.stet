// Says which names may be one person's, as "Husayn, T." and "Taha Husayn" may.
import graph { UnionFind }
import ./reference { Person }
import ./style { Style, words_in }
import ./words { between }

// A given name's key, and each of its words but the prefixes.
pub type Given { key: Text, parts: List<Part> }
data Part { letters: Text, key: Text }

pub fn Given.new(given: Str, style: Style) -> Given {
  parts = words_in(words.tokens(given))
    .filter(word => word.joint is not :hyphen or not style.is_prefix(word))
    .map(word => Part { letters: word.letters, key: style.key_of_words([word]) })
  Given { key: style.key(given), parts }
}

// Whether they agree as far as both go, as "A. Y." and "Abdullah" do.
pub fn Given.fits(self, other: Given) -> Bool {
  if @key == other.key { return true }

  for at, part in @parts {
    theirs = other.parts.get(at) else break
    if part.key != theirs.key
        and not part.is_initial_of(theirs)
        and not theirs.is_initial_of(part) {
      return false
    }
  }

  true
}

fn Part.is_initial_of(self, other: Part) -> Bool {
  @letters.char_count() == 1 and other.letters.starts_with(@letters)
}

// One way to read a name. `family` is a key. An initial may be that of the given name as it's
// listed or as it's `printed`, since "Gamal" may become "Jamal".
data Split { family: Text, given: Given, printed: Given }

fn Split.new(family: Str, given: Str, style: Style) -> Split {
  Split {
    family: style.key(family),
    given: Given(given, style),
    printed: Given(style.respell(given), style),
  }
}

fn Split.fits(self, other: Split) -> Bool {
  @family == other.family and (@given.fits(other.given) or @printed.fits(other.printed))
}

// A name that's `listed` whole, with no given name, may also be split before any of its words.
pub type Author { listed: Split, splits: List<Split> }

pub fn Author.new(person: Person, style: Style) -> Author {
  name = person.filed(style)
  var splits = List<Split>()
  if words.fold(name.given).is_empty() {
    for at, word in words_in(words.tokens(name.family)) {
      if at == 0 { continue }
      family = between(name.family, word.start, name.family.size)
      splits.push(Split(family, between(name.family, 0, word.start), style))
    }
  }

  Author { listed: Split(name.family, name.given, style), splits }
}

pub fn Author.is_namesake(self, other: Author) -> Bool { @listed.family == other.listed.family }

pub fn Author.may_be(self, other: Author) -> Bool {
  @listed.fits(other.listed)
    or @splits.any(split => split.fits(other.listed))
    or other.splits.any(split => split.fits(@listed))
}

// Gives each author a number, which is the same for namesakes and for any who may be one person. So
// only those with one number need comparing.
pub fn circles(authors: [Author]) -> List<Size> {
  var sets = UnionFind(), first_with = Map<Text, Size>()
  for at, author in authors {
    _ = sets.union(at, first_with.get_or_insert(author.listed.family, at))
  }

  for at, author in authors {
    for split in author.splits {
      _ = sets.union(at, first_with.get(split.family) else continue)
    }
  }

  List.filled_by(authors.size, at => sets.find(at))
}
