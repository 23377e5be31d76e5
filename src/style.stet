// The press's house style: which spellings are the same name, which prefixes it ignores for
// sorting, and whether an author's years are put in order.
part style_prefixes

import json { Json }
import unicode
import ./words { Token, between }

pub type Name = Text
  where it.size <= 200 and not words.fold(it).is_empty(),
    "must have a letter, and at most 200 bytes"

// "al-" is a prefix only before a hyphen, and "El" is one before a space too. So a press can list
// "as-" without losing the English word.
pub type Prefix = Text where it.size <= 20 and is_prefix(it), "must be one word, such as al- or El"

fn is_prefix(text: Str) -> Bool {
  [word] = words.tokens(text.trim_suffix("-")) else return false
  word.kind is :word and not words.fold(word.text).is_empty()
}

// Spellings of one name. Without `print`, they're only compared, and not respelled.
pub data Equivalents { print: Name? = none, spellings: List<Name> }

// The style as the press writes it.
pub data Sheet {
  equivalents: List<Equivalents> = [],
  ignored_prefixes: List<Prefix> = [],
  order_years: Bool = false,
}

pub Sheet is Json

// The same, ready for looking names up.
pub type Style {
  prefixes: Set<Text> = Set(),
  groups: List<Group> = [],
  group_of: Map<Text, Size> = Map(),       // by a spelling's folded letters
  group_of_bare: Map<Text, Size> = Map(),  // the same without its prefixes, if it has any
  longest_spelling: Size = 0,
  pub readonly ignores_only_articles: Bool = true,
  pub readonly orders_years: Bool = false,
}

data Group { print: Text?, standard: List<Word> }

// A spelling is listed in two groups, whose positions these are.
pub data Overlap { first: Size, second: Size }

pub fn Style.new(sheet: Sheet) -> Style {
  var style = Style { orders_years: sheet.order_years }
  for prefix in sheet.ignored_prefixes {
    style.prefixes.add(words.fold(prefix) + if prefix.ends_with("-") { "-" } else { "" })
    if not is_article(words.fold(prefix)) { style.ignores_only_articles = false }
  }

  for at, listed in sheet.equivalents {
    var spellings = listed.spellings
    if listed.print is some(print) { spellings.insert(0, print) }
    for spelling in spellings {
      letters = words.fold(spelling)
      style.longest_spelling = max(style.longest_spelling, letters.size)
      first = style.group_of.get_or_insert(letters, at)
      if first != at { fail Overlap { first, second: at } }

      name = words_of(spelling)
      if style.bare_letters(name) != letters_of(name) {
        _ = style.group_of_bare.get_or_insert(style.bare_letters(name), at)
      }
    }

    standard = if spellings.first() is some(first) { standard_of(first) } else { [] }
    style.groups.push(Group { print: listed.print.map(print => words.tidy(print)), standard })
  }

  style
}

// A spelling such as "™" has letters, though it has no word.
fn standard_of(spelling: Str) -> List<Word> {
  claim not result.is_empty()

  found = words_of(spelling)
  if not found.is_empty() { return found }
  [Word { letters: words.fold(spelling), joint: :other, start: 0, end: spelling.size }]
}

// What comes between a word and the next.
pub type Joint = hyphen | space | other

// A word of a name. Its offsets take in a quote at either end, which stands for ayn or hamza.
pub data Word { letters: Text, joint: Joint, start: Size, end: Size }

pub fn words_of(name: Str) -> List<Word> { words_in(words.tokens(name)) }

pub fn words_in(tokens: [Token]) -> List<Word> {
  var found = List<Word>()
  for at, token in tokens {
    if token.kind is not :word and token.text != "&" { continue }

    first = if at > 0 and tokens[at - 1].is_quote() { at - 1 } else { at }
    last = if at + 1 < tokens.size and tokens[at + 1].is_quote() { at + 1 } else { at }
    joint: Joint = match tokens.get(last + 1) {
      some(next) if next.is_hyphen() => :hyphen
      some(next) if next.kind is :space => :space
      _ => :other
    }

    letters: Text = if token.text == "&" { "and" } else { words.fold(token.text) }
    found.push(Word { letters, joint, start: tokens[first].start, end: tokens[last].end })
  }

  found
}

fn Style.bare_letters(self, name: [Word]) -> Text {
  var letters = ""
  for at, word in name {
    if not @starts_with_prefix(name[at..]) { letters.add(word.letters) }
  }

  letters
}

// A person's name as it's compared, sorted and printed. It may be longer than a `Person`'s limits.
pub data FiledName { family: Text, given: Text }

// Catalogues list al-Jabarti as "Jabarti, Abd al-Rahman al-". That prefix is the family name's.
pub fn Style.filed(self, family: Str, given: Str) -> FiledName {
  last = words_of(given).last() else return FiledName { family, given }
  prefix = unicode.trim(between(given, last.start, given.size))
  if not @is_prefix(last) or not (words.tokens(prefix) is [_, sign] and sign.is_hyphen()) {
    return FiledName { family, given }
  }

  stem = unicode.trim(family)
  FiledName {
    family: @with_prefix_of(prefix + stem, stem),
    given: before_prefix(given, last.start),
  }
}

// What's left of a `given` name without the prefix that begins at `start`.
fn before_prefix(given: Str, start: Size) -> Str {
  unicode.trim_where(between(given, 0, start), c => c.is_space() or c == ',')
}

// Where `family` starts in a longer name that ends in it, as "Taha Husayn" ends in "Husayn".
pub fn Style.family_start(self, whole: Str, family: Str) -> Size? {
  (name, key) = (words_of(whole), @key(family))
  for at, word in name {
    if @key_of_words(name[at..]) == key {
      return if at == 0 { none } else { word.start }
    }
  }

  none
}

// Returns `name` split in the same place as `family` is, if one of them is the other's whole name.
pub fn Style.split_like(self, name: FiledName, family: Str) -> FiledName? {
  if @family_start(name.family, family) is some(start) {
    return FiledName {
      family: between(name.family, start, name.family.size),
      given: between(name.family, 0, start),
    }
  }

  rest = between(family, 0, try @family_start(family, name.family))
  given: Text = if @key(name.given) == @key(rest) { "{name.given} " } else { rest }
  FiledName { family: given + name.family, given: "" }
}

// Finds the longest listed spelling that `name` begins with. Returns its number of words, and the
// position of its group.
fn Style.spelling_at(self, name: [Word]) -> (Size, Size)? {
  var letters = "", longest: (Size, Size)? = none
  for at, word in name {
    letters.add(word.letters)
    if letters.size > @longest_spelling { break }
    if @group_of.get(letters) is some(group) { longest = (at + 1, group) }
    if word.joint is :other { break }
  }

  longest
}

// The same, whichever prefixes `name` and the listed spelling have.
fn Style.form_at(self, name: [Word]) -> (Size, Size)? {
  var letters = "", longest = @spelling_at(name)
  for at, word in name {
    if @starts_with_prefix(name[at..]) { continue }

    letters.add(word.letters)
    if letters.size > @longest_spelling { break }
    if at >= (longest?.0 else 0)
        and (@group_of.get(letters) else @group_of_bare.get(letters)) is some(group) {
      longest = (at + 1, group)
    }

    if word.joint is :other { break }
  }

  longest
}

// A form that isn't listed is respelled only if it has the press's kinds of prefix, in the same
// places.
fn Style.respelling_at(self, name: [Word]) -> (Size, Size)? {
  (count, group) = try @form_at(name)
  places = @prefix_places(name[..count])
  if places.any(kind => kind is not none) and places == @prefix_places(@groups[group].standard) {
    (count, group)
  } else {
    @spelling_at(name)
  }
}

// Two names have the same key if they differ only in equivalent spellings, ignored prefixes, case,
// accents and punctuation.
pub fn Style.key(self, name: Str) -> Text { @key_of_words(words_of(name)) }

pub fn Style.key_of_words(self, name: [Word]) -> Text {
  var standard = List<Word>(), at = 0
  while at < name.size {
    if @form_at(name[at..]) is some((count, group)) {
      standard.extend(@groups[group].standard)
      at += count
      standard[standard.size - 1].joint = name[at - 1].joint
    } else {
      standard.push(name[at])
      at += 1
    }
  }

  @bare_letters(standard)
}

// Sorts a name or a title letter by letter, from its first word that isn't an ignored prefix.
pub fn Style.sort_key(self, name: Str) -> Text { letters_of(@stem(words_of(name))) }

// Returns `name` in the press's spelling. A spelling that would lose a prefix isn't used, and one
// that has a prefix replaces the name's own of that kind.
pub fn Style.respell(self, name: Str) -> Text {
  all_words = words_of(name)
  var printed = "", copied = 0, at = 0
  while at < all_words.size {
    (count, group) = @respelling_at(all_words[at..]) else {
      at += 1
      continue
    }

    if @groups[group].print is some(print) {
      if @drops_prefix(all_words[at..], count, @groups[group].standard) {
        at += 1
        continue
      }

      longer = printed + between(name, copied, all_words[at + count - 1].end)
      start = printed.size + max(copied, all_words[at].start) - copied
      printed = @with_print(longer, start, print) else {
        at += 1
        continue
      }

      copied = all_words[at + count - 1].end
    }

    at += count
  }

  words.tidy(printed + between(name, copied, name.size))
}

// Returns a person's name as it's printed: in the press's spelling, and with no prefix twice.
pub fn Style.respell_person(self, name: FiledName) -> FiledName {
  (family, given) = (@respell(name.family), @respell(name.given))
  FiledName { given: copy @given_before(family, given), family }
}

// Returns `name` with `print` in place of all that follows `start`. The prefixes there and right
// before it stay, unless `print` has them. It's none if `print` has a rival one.
fn Style.with_print(self, name: Str, start: Size, print: Str) -> Text? {
  (all_words, own) = (words_of(name), words_of(print))
  earlier = all_words[..all_words.partition_point(word => word.end <= start)]
  first = (earlier.find_last_where(word => not @is_prefix(word)) else -1) + 1
  written = all_words[first..]
  if @have_rival_prefixes(written, own) { return none }

  kept = between(name, 0, if first < earlier.size { earlier[first].start } else { start })
  kept + inserted(print, @lacking(name, written, own))
}

// Whether a prefix would be lost by printing `standard` for the first `count` words of `name`. One
// that's only closed up, as in ElBaradei, is still there.
fn Style.drops_prefix(self, name: [Word], count: Size, standard: [Word]) -> Bool {
  if not @starts_with_prefix(name) { return false }

  is_closed_up = letters_of(name[..count]) == letters_of(standard)
  is_other_prefix =
    count == 1 and @prefixes.any(prefix => prefix.trim_suffix("-") == letters_of(standard))
  not (@starts_with_prefix(standard) or is_closed_up or is_other_prefix)
}

fn letters_of(name: [Word]) -> Text { name.map(word => word.letters).join("") }
