// Says which names may be one person's, as "Husayn, T." and "Taha Husayn" may.
import graph { UnionFind }
import ./initials
import ./reference { Person }
import ./style { FiledName, Style, words_in, words_of }
import ./words { between }

// A given name's key, and each of its words but the prefixes.
pub type Given { key: Text, parts: List<Part> }
data Part { letters: Text, key: Text }

pub fn Given.new(given: Str, style: Style) -> Given {
  parts = words_of(given)
    .filter(word => word.joint is not :hyphen or not style.is_prefix(word))
    .map(word => Part { letters: word.letters, key: style.key_of_words([word]) })
  Given { key: style.key(given), parts }
}

// Whether they agree as far as both go, as "A. Y." and "Abdullah" do.
pub fn Given.fits(self, other: Given) -> Bool {
  @key == other.key or @agrees(other, (part, theirs) => part.fits(theirs))
}

// Whether two given names fit, or else differ only as "Najib" and "Naguib" do.
pub fn are_like(given: Str, other: Str, style: Style) -> Bool {
  (own, theirs) = (Given(given, style), Given(other, style))
  own.key == theirs.key
    or are_spellings(words.fold(given), words.fold(other))
    or own.agrees(theirs, (a, b) => a.fits(b) or are_spellings(a.letters, b.letters))
}

// "A." and "E." sound alike too.
fn are_spellings(a: Str, b: Str) -> Bool {
  a.char_count() > 1 and b.char_count() > 1 and words.are_alike(a, b)
}

fn Given.agrees(self, other: Given, test: fn(Part, Part) -> Bool) -> Bool {
  for at, part in @parts {
    if not test(part, other.parts.get(at) else break) { return false }
  }

  true
}

fn Part.fits(self, other: Part) -> Bool {
  @key == other.key or @is_initial_of(other) or other.is_initial_of(self)
}

fn Part.initial(self) -> Text { @letters.char_list().first_items(1).map(c => "{c}").join("") }

fn Part.is_initial_of(self, other: Part) -> Bool {
  @letters.char_count() == 1 and other.letters.starts_with(@letters)
}

// One way to read a name. `family` is a key. An initial may be that of the given name as it's
// listed, or as it's `respelled`, since "Gamal" may become "Jamal".
pub type Split { pub readonly family: Text, given: Given, respelled: Given? }

fn Split.new(take family: Text, given: Str, style: Style) -> Split {
  printed = style.respell(given)
  respelled = if printed == given { none } else { some(Given(printed, style)) }
  Split { family, given: Given(given, style), respelled }
}

pub fn Split.fits(self, other: Split) -> Bool {
  @family == other.family and @has_given_that_fits(other)
}

pub fn Split.has_given_that_fits(self, other: Split) -> Bool {
  if @given.fits(other.given) { return true }

  (@respelled is not none or other.respelled is not none)
    and (@respelled else @given).fits(other.respelled else other.given)
}

// If two given names fit, one of them has a clue that the other seeks. An initial seeks each name
// that begins with it, and a blank name seeks "", which all have.
pub fn Split.clues(self) -> Set<Text> {
  var clues = @sought_clues()
  clues.add("")
  for given in [@given, @respelled else @given] {
    if given.parts.first() is some(first) { clues.add(first.initial()) }
  }

  clues
}

pub fn Split.sought_clues(self) -> Set<Text> {
  Set.of([@given, @respelled else @given].flat_map(given => {
    first = given.parts.first() else return [copy ""]
    [given.key, first.key, first.letters]
  }))
}

// A name that's `listed` whole, with no given name, also `splits` where another's family name ends
// it. Namesakes, and any who may be one person, are in one `circle`, so no others need comparing.
pub type Author {
  pub readonly listed: Split,
  pub readonly splits: List<Split> = [],
  pub readonly circle: Size = 0,
}

// Returns an author for each of `people`, who can be compared only with each other.
pub fn authors_among(people: [Person], style: Style) -> List<Author> {
  var authors = List<Author>(), first_with = Map<Text, Size>(), circles = UnionFind()
  names = people.map(person => person.filed(style))
  for at, name in names {
    family = style.key(name.family)
    _ = circles.union(at, first_with.get_or_insert(family, at))
    authors.push(Author { listed: Split(family, name.given, style) })
  }

  for at, name in names {
    if not words.fold(name.given).is_empty() { continue }

    parts = words_of(name.family)
    for start in 1..parts.size {
      family = style.key_of_words(parts[start..])
      _ = circles.union(at, first_with.get(family) else continue)
      authors[at].splits.push(Split(family, between(name.family, 0, parts[start].start), style))
    }
  }

  for at, edit author in authors { author.circle = circles.find(at) }

  authors
}

pub fn Author.is_namesake(self, other: Author) -> Bool { @listed.family == other.listed.family }

pub fn Author.may_be(self, other: Author) -> Bool {
  @listed.fits(other.listed)
    or @splits.any(split => split.fits(other.listed))
    or other.splits.any(split => split.fits(@listed))
}

// Whether two names with the same keys are two people's after all, as "Abu Dawud" and "Ibn Dawud"
// are, or "A. Saʿd" and "Asad".
pub fn rules_out(name: FiledName, other: FiledName, style: Style) -> Bool {
  not initials.agree(words.tokens(name.family), words.tokens(other.family))
    or have_rival_prefixes(name, other, style)
}

pub fn have_rival_prefixes(name: FiledName, other: FiledName, style: Style) -> Bool {
  [(name.family[..], other.family[..]), (name.given[..], other.given[..])].any(((own, theirs)) => {
    style.have_rival_prefixes(words_of(own), words_of(theirs))
  })
}

// Most names have nothing by which they could.
pub fn may_rule_out(name: FiledName, style: Style) -> Bool {
  if style.ignores_only_articles and not name.family.has('.') { return false }

  family = words.tokens(name.family)
  initials.has_stop(family)
    or style.has_more_than_articles(words_in(family))
    or style.has_more_than_articles(words_of(name.given))
}
