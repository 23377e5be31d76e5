// The style's ignored prefixes: which words are one, which stand for one another, and how a name
// gets those that it lacks.
part of style

pub fn Style.is_prefix(self, word: Word) -> Bool {
  match word.joint {
    :hyphen => @looks_like_prefix(word)
    :space => @is_prefix_without_hyphen(word)
    :other => false
  }
}

// Whether it would be a prefix if a hyphen followed it, as the "al" of "al Jabarti" would.
pub fn Style.looks_like_prefix(self, word: Word) -> Bool {
  @is_prefix_without_hyphen(word) or @prefixes.has("{word.letters}-")
}

fn Style.is_prefix_without_hyphen(self, word: Word) -> Bool { @prefixes.has(word.letters) }

fn Style.starts_with_prefix(self, name: [Word]) -> Bool { name.size > 1 and @is_prefix(name[0]) }

pub fn Style.has_prefix(self, name: Str) -> Bool { @starts_with_prefix(words_of(name)) }

// Returns `name` from its first word that isn't an ignored prefix.
pub fn Style.stem(self, name: [Word]) -> [Word] {
  var first = 0
  while @starts_with_prefix(name[first..]) { first += 1 }

  name[first..]
}

const article = "al"

// What may follow the article's vowel, as in "el-", "ud-" and "ash-".
const article_endings: List<Text> = ["l", "t", "th", "d", "dh", "r", "z", "s", "sh", "ch", "n"]

fn is_article(letters: Str) -> Bool {
  letters == "l"
    or ["a", "e", "i", "u"].any(
      vowel => letters.strip_prefix(vowel) is some(rest) and article_endings.has(rest)
    )
}

// Prefixes of one kind stand for one another: the article's forms do, and so do equivalents.
fn Style.kind_of(self, prefix: Word) -> Text {
  letters = if @group_of.get(prefix.letters) is some(group) {
    letters_of(@groups[group].standard)
  } else {
    copy prefix.letters
  }

  if is_article(prefix.letters) or is_article(letters) { article } else { letters }
}

// Those of the prefixes that `name` begins with.
fn Style.kinds_before(self, name: [Word]) -> List<Text> {
  name[..name.size - @stem(name).size].map(prefix => @kind_of(prefix))
}

// Gives each word's kind, or none if it's no prefix.
fn Style.prefix_places(self, name: [Word]) -> List<Text?> {
  List.filled_by(name.size, at => {
    if @starts_with_prefix(name[at..]) { some(@kind_of(name[at])) } else { none }
  })
}

pub fn Style.starts_with_article(self, name: Str) -> Bool {
  @kinds_before(words_of(name)).has(article)
}

// Whether it has a prefix such as "Ibn" or "de".
pub fn Style.has_more_than_articles(self, name: [Word]) -> Bool {
  not @ignores_only_articles
    and @prefix_places(name).any(kind => kind is not none and kind != article)
}

// Returns `given` without the prefixes that it ends in and `family` begins with, as "Nawal El" and
// "El Saadawi" do. The "Al" of "al-Masri, Al" is a name, unless the style ignores it before a
// space.
pub fn Style.given_before(self, family: Str, given: Str) -> Str {
  kinds = @kinds_before(words_of(family))
  if kinds.is_empty() { return given }

  var end = given.size
  for at, word in reverse words_of(given) {
    may_be_prefix = if at == 0 { @is_prefix_without_hyphen(word) } else { @looks_like_prefix(word) }
    if not may_be_prefix or not kinds.has(@kind_of(word)) { break }
    end = word.start
  }

  if end == given.size { given } else { before_prefix(given, end) }
}

// Whether each has a prefix in place of the other's, as "Abu Dawud" and "Ibn Dawud" do. Those are
// two people, though their names have one key.
pub fn Style.have_rival_prefixes(self, name: [Word], other: [Word]) -> Bool {
  var own = name, theirs = other
  while not own.is_empty() and not theirs.is_empty() {
    if are_rivals(@kinds_before(own), @kinds_before(theirs)) {
      return not @are_listed_together(own, theirs)
    }

    own = @stem(own)[1..]
    theirs = @stem(theirs)[1..]
  }

  false
}

fn are_rivals(kinds: [Text], others: [Text]) -> Bool {
  kinds.any(kind => kind != article and not others.has(kind))
    and others.any(kind => kind != article and not kinds.has(kind))
}

fn Style.are_listed_together(self, name: [Word], other: [Word]) -> Bool {
  @spelling_at(name) is some((_, group)) and @spelling_at(other)?.1 == group
}

// Returns `name` with any prefixes that it lacks, and that another spelling of it was `written`
// with. Those inside it, as in "Ibn al-Athir", are kept for as long as the two agree word by word.
pub fn Style.with_prefix_of(self, written: Str, name: Str) -> Text {
  (written_words, name_words) = (words_of(written), words_of(name))
  var from = written_words[..], to = name_words[..], lacking = List<Lacking>()
  while not from.is_empty() and not to.is_empty() {
    lacking.append(@lacking(written, from, to))
    (stem, own_stem) = (@stem(from), @stem(to))
    if stem.size == 1 or @key_of_words(stem[..1]) != @key_of_words(own_stem[..1]) { break }
    from = stem[1..]
    to = own_stem[1..]
  }

  inserted(name, lacking)
}

// A prefix with its hyphen or space, and the offset in a name where it belongs.
data Lacking { at: Size, prefix: Text }

fn inserted(name: Str, lacking: [Lacking]) -> Text {
  var printed = copy name
  for each in reverse lacking.sorted_by(each => each.at) { printed.insert(each.at, each.prefix) }

  printed
}

// Returns the prefixes that the words `from` the `written` name begin with, and that `name` doesn't
// show. It shows them all if it only runs them together, as "Abul Fida" does for "Abu al-Fida".
fn Style.lacking(self, written: Str, from: [Word], name: [Word]) -> List<Lacking> {
  kinds = @kinds_before(from)
  if kinds.is_empty() or name.is_empty() or words.are_alike(letters_of(from), letters_of(name)) {
    return []
  }

  // One of its own may lack its hyphen, or be a form that the style doesn't list.
  count = name[..name.size - 1].find_where(word => {
    not @looks_like_prefix(word) and not kinds.has(@kind_of(word))
  }) else name.size - 1

  (own, rest) = (name[..count].map(word => @kind_of(word)), name[count..])
  if are_rivals(kinds, own) { return [] }

  is_joined = @has_joined_prefix(rest, @stem(from))
  var found = List<Lacking>(), next: Size = 0
  for at, kind in kinds {
    if own.find(kind) is some(position) {
      next = max(next, position + 1)
    } else if not (is_joined
        and (kind == article or rest[0].letters.starts_with(from[at].letters))) {
      if kind == article and at == kinds.size - 1 { next = count }
      prefix = between(written, from[at].start, from[at + 1].start)
      found.push(Lacking { at: name[next].start, prefix })
    }
  }

  found
}

// Whether `name` is `stem` after a prefix that's closed up, as in ElBaradei, or has a hyphen.
fn Style.has_joined_prefix(self, name: [Word], stem: [Word]) -> Bool {
  (letters, bare) = (letters_of(name), letters_of(stem))
  (name is [first, _, ..]
      and first.joint is :hyphen
      and words.are_alike(letters_of(name[1..]), bare))
    or @prefixes.any(prefix => {
      letters.strip_prefix(prefix.trim_suffix("-")) is some(rest) and words.are_alike(rest, bare)
    })
}
