// Recognizes the names that come before a year, among those in one chapter's reference list.
import ./dates { Date }
import ./initials
import ./lineage
import ./prose { ends_in, is_space, without_last }
import ./reference { Listed }
import ./style { FiledName, Style, Word, words_in, words_of }
import ./words { Token, tokens_before, tokens_from }

const max_name_words = 24
const max_given_words = 6
const near_tokens = 60  // about 25 words

// One way to cite a reference, such as "Said and Amin" or "Said et al.".
pub data Citable {
  id: Int,
  families: Text,
  initials: Text = "",  // any that `families` has
  first_family: Text,
  given: Text,
  date: Date,
  is_sole: Bool,
}

pub type NameIndex {
  style: Style,
  by_key: Map<Text, List<Citable>> = Map(),
  by_linked_key: Map<Text, List<Citable>> = Map(),  // those with a link, in its one form
  by_first_family: Map<Text, List<Citable>> = Map(),
  family_words: Set<Text> = Set(),                 // of the first family names
  givens_by_family: Map<Text, Set<Text>> = Map(),  // of all the authors, as keys
  titles: Map<Int, Text> = Map(),
  first_years: Set<Text> = Set(),
  by_coauthor: Map<(Text, Text), Set<Int>> = Map(),  // by a later author's key, and the year
}

pub fn NameIndex.new(references: [Listed], style: Style) -> NameIndex {
  var index = NameIndex { style }
  for listed in references {
    authors = listed.reference.authors.map(author => author.filed(style))
    first = Citable {
      id: listed.id,
      families: authors[0].family,
      first_family: authors[0].family,
      given: authors[0].given,
      date: listed.reference.date(),
      is_sole: authors.size == 1,
    }

    for families in ways_to_cite(authors) {
      index.by_key.get_or_insert(style.key(families), []).push(first.cited_as(families))
      if lineage.has_link(words.tokens(families)) {
        linked = lineage.spelled_like(families, "Ibn")
        index.by_linked_key.get_or_insert(style.key(linked), []).push(first.cited_as(linked))
      }
    }

    for author in authors {
      index.givens_by_family.get_or_insert(style.key(author.family), Set())
        .add(style.key(author.given))
    }

    for author in authors[1..] {
      index.by_coauthor.get_or_insert((style.key(author.family), first.date.year), Set())
        .add(listed.id)
    }

    index.first_years.add(first.date.first_year())
    index.titles[listed.id] = listed.reference.title
    index.by_first_family.get_or_insert(style.key(first.families), [])
      .push(first.cited_as(first.families))
    for word in words_of(first.families) { index.family_words.add(word.letters) }
  }

  index
}

fn Citable.cited_as(self, families: Str) -> Citable {
  Citable { ..self, families, initials: initials.letters(words.tokens(families)) }
}

fn ways_to_cite(authors: [FiledName]) -> List<Text> {
  names: List<Text> = authors.map(author => words.tidy(author.family))
  if names.size == 1 { return names }

  in_full = "{names[..names.size - 1].join(", ")} and {names[names.size - 1]}"
  if names.size == 2 { return [in_full] }
  [in_full, "{names[0]} et al.", "{names[0]} and others", "{names[0]}, {names[1]}, et al."]
}

// Family names at `start..end` in a chapter's text, and the references that they could cite.
pub data Mention { start: Size, end: Size, citables: List<Citable>, is_guess: Bool = false }

pub fn NameIndex.mention_ending(self, tokens: [Token]) -> Mention? {
  mention = try @ending(tokens, @by_key)
  if @ends_in_loose_prefix(tokens_before(tokens, mention.start), mention) { none } else { mention }
}

// The "al" of "al Jabarti" isn't the style's "al-", and would be left before the label's own.
fn NameIndex.ends_in_loose_prefix(self, before: [Token], mention: Mention) -> Bool {
  [.., last, gap] = before else return false
  [word] = words_in([last]) else return false
  (is_space(gap) or gap.text == "–")
    and @style.looks_like_prefix(word)
    and not prose.is_english_too(last)
    and not mention.citables.any(citable => words.fold(citable.given) == word.letters)
}

// Returns each listed name that a `whole` one ends in, as "Taha Husayn" ends in "Husayn", with the
// references that its first words fit. Only those of the whole name's years could be mistaken.
pub fn NameIndex.mentions_within(self, tokens: [Token], whole: Mention) -> List<Mention> {
  first = whole.citables.first_where(citable => citable.given.is_blank()) else return []
  name = words_in(tokens_from(tokens, whole.start))
  var found = List<Mention>()
  for at in 1..name.size {
    if name[at - 1].joint is :hyphen or @style.is_prefix(name[at - 1]) { continue }

    listed = @by_key.get(@style.key_of_words(name[at..])) else continue
    before = tokens_before(tokens, name[at].start)
    citables = listed.filter(citable => {
      whole.citables.any(each => each.given.is_blank() and each.date.year == citable.date.year)
        and citable.is_sole == first.is_sole
        and @style.family_start(first.first_family, citable.first_family) is not none
        and (citable.given.is_blank() or @given_ending(before, citable.given) is not none)
    })

    if not citables.is_empty() and trimmed(tokens[before.size..], citables) is some(mention) {
      found.push(mention)
    }
  }

  found
}

// Returns the other listed names that a link lets `tokens` end with, besides the `plain` mention.
// "Ahmad b. Hanbal" may be "Ibn Hanbal", and "Ahmad ibn Hanbal" may be "Hanbal, Ahmad".
pub fn NameIndex.linked_mentions(self, tokens: [Token], plain: Mention?) -> List<Mention> {
  window = tokens[start_of_names(tokens, max_name_words)..]
  if not lineage.has_link(window) { return [] }

  names = lineage.in_one_form(window)
  var others = @each_ending(names, @by_linked_key)
    .filter(each => lineage.has_link(tokens_from(names, each.start)))
  var known = Set<Int>(), is_named_in_full = false
  if plain is some(mention) {
    known.extend(mention.citables.map(citable => citable.id))
    is_named_in_full =
      mention.citables.any(citable => @given_before(names, mention, citable)?.is_sure == true)
    written = tokens_from(names, mention.start)
    if lineage.has_link(written) { others.append(@each_ending(written, @by_key)) }
  }

  var found = List<Mention>()
  for other in others {
    // A shorter name counts only if its own given name is written too.
    citables = other.citables.filter(citable => {
      not known.has(citable.id)
        and (other.start <= (plain?.start else other.start)
          or (@given_before(names, other, citable) is some(given)
            and (given.is_sure or not is_named_in_full)))
    })

    known.extend(citables.map(citable => citable.id))
    if not citables.is_empty() { found.push(Mention { ..other, citables, is_guess: true }) }
  }

  found
}

// The longest comes first.
fn NameIndex.each_ending(self, tokens: [Token], by_key: Map<Text, List<Citable>>) -> List<Mention> {
  var found = List<Mention>(), rest = tokens
  while @ending(rest, by_key) is some(mention) {
    rest = tokens_from(rest, mention.start)[1..]
    found.push(mention)
  }

  found
}

fn NameIndex.given_before(
  self,
  tokens: [Token],
  mention: Mention,
  citable: Citable,
) -> GivenWords? {
  @given_ending(tokens_before(tokens, mention.start), citable.given)
}

// Whether its names have a prefix such as "Ibn", which a label may have a rival of.
pub fn NameIndex.may_have_rival_prefix(self, tokens: [Token], mention: Mention) -> Bool {
  not @style.ignores_only_articles
    and @style.has_more_than_articles(words_in(tokens_from(tokens, mention.start)))
}

// An author may have a name such as "Fig" or "See".
pub fn NameIndex.is_family_word(self, token: Token) -> Bool {
  prose.has_capital(token.text) and @family_words.has(words.fold(token.text))
}

// Returns the references whose first family name stands anywhere in `tokens`.
pub fn NameIndex.first_authors_in(self, tokens: [Token]) -> List<Citable> {
  var found = List<Citable>(), start: Size = 0
  for at, token in tokens {
    if token.kind is not :word { continue }

    // A bracket that's never closed holds a whole paragraph, so ordinary words have to be cheap.
    // Only a short one, such as "el" or "ibn", may be inside a name that's listed without it.
    if not prose.has_capital(token.text) and not @family_words.has(words.fold(token.text)) {
      if token.text.char_count() > 3 { start = at + 1 }
    } else if @ending(tokens[start..=at], @by_first_family) is some(mention) {
      found.extend(mention.citables)
    }
  }

  found
}

// Whether `mention` may be just the end of a joint work's names, which `before` has the first of.
// Authors are joined in too many ways to list, as in "Said/Amin" and "Said, E., with S. Amin".
pub fn NameIndex.may_end_joint_work(self, before: [Token], mention: Mention, year: Str) -> Bool {
  joint = @by_coauthor.get((@style.key(mention.citables[0].first_family), year)) else return false
  @first_authors_in(before.last_items(near_tokens)).any(citable => joint.has(citable.id))
}

// Whether the first author of a work that starts in the same year stands near the end of `before`.
pub fn NameIndex.has_author_of(self, date: Date, before: [Token]) -> Bool {
  @first_years.has(date.first_year())
    and @first_authors_in(before.last_items(near_tokens))
      .any(citable => citable.date.first_year() == date.first_year())
}

// Finds the longest of these names that `tokens` end with, so "Abu Zayd" is never read as "Zayd".
fn NameIndex.ending(self, tokens: [Token], by_key: Map<Text, List<Citable>>) -> Mention? {
  window = tokens[start_of_names(tokens, max_name_words)..]
  name = words_in(window)
  var closed_up: Mention? = none
  for at, word in name {
    if at > 0 and name[at - 1].joint is :hyphen { continue }

    citables = by_key.get(@style.key_of_words(name[at..])) else continue
    written = tokens_from(window, word.start)
    listed = citables[0].families
    if prose.has_capital(listed) and not written.any(token => prose.has_capital(token.text)) {
      continue
    }

    if has_break(written, listed) { continue }

    own = initials.letters(written)
    var fitting = citables.filter(each => {
      each.initials == own or initials.agree(written, words.tokens(each.families))
    })

    if not fitting.is_empty() and @style.has_more_than_articles(name[at..]) {
      fitting.retain(each => {
        not @style.have_rival_prefixes(name[at..], words_of(each.families))
      })

      // "Ibn Dawud" is neither a listed "Abu Dawud" nor the "Dawud" in it.
      if fitting.is_empty() { return none }
    }

    if not fitting.is_empty() { return trimmed(written, fitting) }

    // "O Brien" may be "O'Brien", unless "Brien" is listed.
    if not initials.has_stop(written) { closed_up = closed_up else trimmed(written, citables) }
  }

  closed_up
}

// Whether a sentence or a clause may end among the `written` names, as in "Said. And Amin" and
// "Said, and Amin", where the `listed` ones have no such sign.
fn has_break(written: [Token], listed: Str) -> Bool {
  for at, token in written {
    [space, next, ..] = written[at + 1..] else break
    is_break = match token.text {
      "." => not ends_in(written[..at], prose.is_initial)
      "," => prose.is_and(next)
      else => false
    }

    if is_break and is_space(space) and not listed.contains(token.text) { return true }
  }

  false
}

// A quote at either end belongs to the name only if it stands for an ayn or a hamza that the list
// has there, and a full stop only if the list has one, as in "et al.". Any other ends a sentence.
fn trimmed(written: [Token], citables: [Citable]) -> Mention? {
  var name = written
  if name is [quote, word, ..]
      and quote.is_quote()
      and (is_ayn(word.text.char_list().first())
        or not citables.any(each => is_ayn(each.families.char_list().first()))) {
    name = name[1..]
  }

  if name is [.., word, quote]
      and quote.is_quote()
      and (is_ayn(word.text.char_list().last())
        or not citables.any(each => is_ayn(each.families.char_list().last()))) {
    name = name[..name.size - 1]
  }

  last = name[name.size - 1]
  if last.text == "." and not citables.any(each => each.families.ends_with(".")) { return none }
  Mention { start: name[0].start, end: last.end, citables }
}

fn is_ayn(end_of_name: Char?) -> Bool { end_of_name is some(c) and words.is_ayn(c) }

// Goes back over at most `max_words` words, and the signs that names have between them.
fn start_of_names(tokens: [Token], max_words: Int) -> Size {
  var count = 0
  for at, token in reverse tokens {
    if token.kind is :word { count += 1 }
    is_in_names = token.kind is :word
      or is_space(token)
      or token.is_hyphen()
      or token.is_quote()
      or token.text is "," | "." | "&"
    if count > max_words or not is_in_names { return at + 1 }
  }

  0
}

// Words from `start` on that fit an author's given name. They're sure to be it unless they say more
// than the list does. They may even be prose if they spell out its initial: "Taha" fits "T.", and
// so does "Tellingly".
pub data GivenWords { start: Size, is_sure: Bool, may_be_prose: Bool = false }

// `before` is the tokens before the family name.
pub fn NameIndex.given_ending(self, before: [Token], given: Str) -> GivenWords? {
  if given.is_empty() { return none }

  window = given_window(without_last(before, is_space))
  listed = words_in(lineage.in_one_form(words.tokens(given)))
  if listed.is_empty()
      or not ends_in(
        without_dot_of_initial(window),
        token => token.kind is :word or token.is_quote(),
      ) {
    return none
  }

  name = words_in(window)
  var unsure: GivenWords? = none
  for at, word in name {
    if listed[0].letters != "ibn" and @ends_in_father(name[..=at]) { continue }

    found = @fit(tokens_from(window, word.start), listed) else continue
    if found.is_sure { return found }
    unsure = found
  }

  unsure
}

// The end of `tokens` that a given name may take up, with its links in one form.
fn given_window(tokens: [Token]) -> List<Token> {
  lineage.in_one_form(tokens[start_of_given(tokens, max_given_words)..])
}

// A name with a link may go on through several fathers.
fn start_of_given(tokens: [Token], max_words: Int) -> Size {
  start = start_of_names(tokens, max_words)
  if not lineage.has_link(tokens[start..]) { return start }

  // It can't go back past a word of prose. A short one may be a prefix.
  furthest = start_of_names(tokens, max_name_words)
  for at in reverse furthest + 1..tokens.size {
    last = tokens[at - 1]
    is_prose = last.kind is :word and last.text.size > 4 and not prose.has_capital(last.text)
    if is_prose and is_space(tokens[at]) { return at }
  }

  furthest
}

// Whether `name` ends in a link, or in the word that one leads to. Neither begins the author's own.
fn NameIndex.ends_in_father(self, name: [Word]) -> Bool {
  earlier = name[..name.size - 1].last_where(word => {
    word.letters == "ibn" or not (word.joint is :hyphen or @style.is_prefix(word))
  })

  name.last()?.letters == "ibn" or earlier?.letters == "ibn"
}

// Returns where each run of names that `before` ends with starts, the longest first.
pub fn NameIndex.name_starts(self, before: [Token]) -> List<Size> {
  window = given_window(before)
  if not ends_in_name(window) { return [] }

  found = words_in(window)
  var starts = List<Size>()
  for at, word in found {
    stem_start = @style.stem(found[at..])[0].start
    if is_run_of_names(tokens_from(window, stem_start)) { starts.push(word.start) }
  }

  starts
}

// Tries all of `tokens` as the `listed` given name.
fn NameIndex.fit(self, tokens: [Token], listed: [Word]) -> GivenWords? {
  written = words_in(tokens)
  stem = @style.stem(written)
  (start, stem_start) = ((try written.first()).start, stem[0].start)
  if not is_run_of_names(tokens_from(tokens, stem_start)) { return none }
  if @abbreviates(written, listed) { return GivenWords { start, is_sure: true } }

  first = @style.stem(listed)[..1]
  if not @abbreviates(first, stem) { return none }
  GivenWords {
    start,
    is_sure: false,
    may_be_prose: first[0].letters.char_count() == 1 and stem[0].letters.char_count() > 1,
  }
}

// A sole author's names as a list gives them, as in "Said, E.". `family` has just the references
// that the given name doesn't rule out, and `plain` has the ids of those that it plainly fits.
pub data Inverted {
  family: Mention,
  given_start: Size,
  given_end: Size,
  plain: List<Int>,
  may_be_family: Bool,  // The given name is also another author's family name.
}

pub fn NameIndex.inverted_ending(self, tokens: [Token]) -> Inverted? {
  window = start_of_given(tokens, max_given_words + 1)
  comma = window + (try tokens[window..].find_last_where(token => token.text == ","))
  written = tokens[comma + 1..]
  given = without_dot_of_initial(written)
  if not given.any(token => prose.has_capital(token.text))
      or ends_in(given, token => token.text == ".") {
    return none
  }

  family = try @mention_ending(tokens[..comma])
  name = @style.filed(family.citables[0].families, words.text_of(written))
  var citables = List<Citable>(), plain = List<Int>()
  for citable in family.citables.filter(each => each.is_sole) {
    if citable.given.is_blank() {
      citables.push(citable)
    } else if @fit_after_family(name.given, citable) is some(fit) {
      citables.push(citable)
      if fit is :plain { plain.push(citable.id) }
    }
  }

  if citables.all(citable => citable.given.is_blank()) { return none }

  key = @style.key(name.given)
  Inverted {
    family: Mention { ..family, citables },
    given_start: words_in(written)[0].start,
    given_end: written[written.size - 1].end,
    plain,
    may_be_family: @givens_by_family.get(key) is some(givens)
      and (key != @style.key(name.family) or givens.any(other => other != key)),
  }
}

type Fit = plain | possible

// These words will give way to the label's, so one that the list doesn't have is only a possible
// fit, and none if it's in the title: "Said, E." may be cited as "Said, Edward" or "Said, Essays".
fn NameIndex.fit_after_family(self, given: Str, citable: Citable) -> Fit? {
  if @style.key(given) == @style.key(citable.given) { return :plain }

  tokens = lineage.in_one_form(words.tokens(given))
  listed = words_in(lineage.in_one_form(words.tokens(citable.given)))
  if listed.is_empty() { return none }
  if (try @fit(tokens, listed)).is_sure { return :plain }

  added = words_in(tokens).filter(word => {
    word.letters.char_count() > 1 and not listed.any(each => @abbreviates([word], [each]))
  })

  title = @titles.get(citable.id) else panic("each reference has a title")
  in_title = words_of(title).map(word => word.letters)
  if added.is_empty() { return :plain }
  if added.all(word => in_title.has(word.letters)) { none } else { :possible }
}

// Whether `short` is `full`, or its first words, or their initials.
fn NameIndex.abbreviates(self, short: [Word], full: [Word]) -> Bool {
  if @style.key_of_words(short) == @style.key_of_words(full) { return true }
  if short.size > full.size { return false }

  for at, word in short {
    is_initial = word.letters.char_count() == 1 and full[at].letters.starts_with(word.letters)
    if not is_initial and @style.key_of_words([word]) != @style.key_of_words([full[at]]) {
      return false
    }
  }

  true
}

// Whether `tokens` are like "Naguib", "E. W." or "ʿAbd al-Rahman".
fn is_run_of_names(tokens: [Token]) -> Bool {
  for at, token in tokens {
    next = tokens.get(at + 1)
    is_name = match token.kind {
      :word => prose.may_be_name(token)
        or (prose.is_initial(token) and next?.text == ".")
        or (at > 0 and next is some(sign) and sign.is_hyphen())
      :sign => token.text is not "," | "&"
        and (token.text != "." or ends_in(tokens[..at], prose.is_initial))
      :space => true
    }

    if not is_name { return false }
  }

  true
}

fn without_dot_of_initial(tokens: [Token]) -> [Token] {
  shorter = without_last(tokens, token => token.text == ".")
  if ends_in(shorter, prose.is_initial) { shorter } else { tokens }
}

// Whether `before`, which a mention follows, ends with what may be more of its first name.
pub fn has_more_of_name(before: [Token]) -> Bool {
  ends_in_name(before) or ends_in_name(lineage.without_last_link(without_last(before, is_space)))
}

fn ends_in_name(before: [Token]) -> Bool {
  tokens = without_dot_of_initial(without_last(before, is_space))
  ends_in(tokens, token => prose.may_be_name(token) or prose.is_initial(token))
}

// Whether it ends with what may be another author, as in "Allen and".
pub fn has_coauthor(before: [Token]) -> Bool {
  tokens = without_last(before, is_space)
  if not ends_in(tokens, prose.is_and) { return false }

  earlier = without_last(tokens[..tokens.size - 1], is_space)
  ends_in(without_last(earlier, token => token.text == ","), prose.may_be_name)
}

// Whether it ends with what may be another author, as in "Allen, R., &" or "Allen, Roger,".
pub fn has_inverted_coauthor(before: [Token]) -> Bool {
  tokens = without_last(without_last(without_last(before, is_space), prose.is_and), is_space)
  has_more_of_name(without_last(tokens, token => token.text == ","))
}
