// Decides which words before a citation's family names give way to its label.
import ./bibliography { Bibliography }
import ./citations { Written }
import ./labels { Label }
import ./lineage
import ./persons
import ./reference { Person }
import ./style { Style, Word, words_of }
import ./words { between }

// Names that are `written` in a chapter's `text`, and the `label` that's to replace them.
pub data Renaming {
  text: Str,
  written: read Written,
  label: read Label,
  entry_given: Str,   // the given name of the entry's first author, which the label may leave out
  authors: [Person],  // as the chapter's own reference has them
  style: read Style,
}

// Returns where the label goes without asking. A given name stays, unless the label has its own or
// begins with another author.
pub fn Renaming.replaced_from(self) -> Size {
  claim result == @written.families.start
    or result == @written.given?.start
    or @written.name_starts.has(result)
    or @written.inner_starts.has(result)

  end = @written.families.start
  if not @written.has_words_before() { return end }

  own = @label_given()
  if @written.name_starts.first_where(start => repeats(@words_from(start), own)) is some(start) {
    return start
  }

  if @written.given is some(given)
      and not (own.is_empty() and @label.has_first_author(@authors, @style)) {
    if @is_entrys_own() {
      for start in [given.start] + @written.inner_starts {
        if @is_in_family(@words_from(start)) { return start }
      }
    } else if not given.may_be_prose
        or words.fold(own).starts_with(words.fold(@words_from(given.start))) {
      return given.start
    }
  }

  // A "b." gives way to the label's "Ibn".
  last = @written.inner_starts.last() else @written.name_starts.last() else return end
  has_link = lineage.starts_with_link(@label.names())
  if has_link and lineage.starts_with_link(@words_from(last)) { last } else { end }
}

// Returns the start of any further words that should give way, if the editor agrees. "Taha" can't
// be told from "Tellingly", so only she can let it give way to "T.".
pub fn Renaming.doubtful_from(self, bibliography: Bibliography) -> Size? {
  replaced = @replaced_from()
  if replaced == @written.families.start and @doubled_from() is some(start) { return start }
  @misleading_from(replaced, bibliography)
}

// Returns the start of the nearest word that may be the label's given name.
fn Renaming.doubled_from(self) -> Size? {
  if @is_entrys_own() { return none }

  own = @label_given()
  first = (try @style.stem(words_of(own)).first()).letters
  var starts = @written.name_starts
  if @written.given is some(given) {
    // The "Abu" of "Nasr Abu Zayd" may be the label's, though "Nasr Abu" fits the listed "N.".
    starts.extend(words_of(@words_from(given.start)).map(word => given.start + word.start))
  }

  var at = try starts.find_last_where(start => {
    name = @words_from(start)
    repeats(name, own) or (first.char_count() == 1 and words.fold(name).starts_with(first))
  })

  // The "al-" of "al-Tayyib" goes with it, and so does the "ʿAbd" of "ʿAbd Allah".
  while at > 0
      and words_of(between(@text, starts[at - 1], starts[at])) is [word]
      and (word.joint is :hyphen or @style.is_prefix(word) or word.letters is "abd" | "abu") {
    at -= 1
  }

  starts[at]
}

// Returns the start of any words before `end` that would lead a reader to another entry.
fn Renaming.misleading_from(self, end: Size, bibliography: Bibliography) -> Size? {
  var starts = @written.name_starts
  if @written.given is some(given) { starts.push(given.start) }

  starts.first_where(
    start => start < end and bibliography.is_mistakable(between(@text, start, end), @label, @style)
  )
}

// The text from `start` up to the family names.
fn Renaming.words_from(self, start: Size) -> Str { between(@text, start, @written.families.start) }

// Whether the given name is that of the entry's first author, however the label spells his
// family's.
fn Renaming.is_entrys_own(self) -> Bool {
  given = @written.given else return false
  if given.may_be_prose or not @label.given.is_empty() or words.fold(@entry_given).is_empty() {
    return false
  }

  families = @label.families.map(family => @style.key(family))
  (labels.listed_as(0, families, @authors.map(author => author.family_key(@style))) else 0) == 0
    and persons.are_like(@words_from(given.start), @entry_given, @style)
}

// Whether the label's family name has taken in this `end` of a given name, as "Abu Zayd" has from
// "Zayd, Nasr Abu", or "Abd al-Nasir" from "Nasser, Gamal Abdel".
fn Renaming.is_in_family(self, end: Str) -> Bool {
  family = @label.families[0]
  first = words_of(end).first_where(word => word.joint is not :hyphen) else return false
  (has_word_like(family, first) and not has_word_like(@entry_given, first))
    or words.are_alike(words.fold(end + @authors[0].family), words.fold(family))
}

fn has_word_like(name: Str, word: Word) -> Bool {
  words_of(name)
    .any(each => each.joint is not :hyphen and words.are_alike(each.letters, word.letters))
}

// Returns `start`, or the offset after a quotation mark that stands there. As before a family name,
// it's an ayn only if the name has none of its own, and the list or the label has one.
pub fn past_quotation(text: Str, start: Size, label: Label, authors: [Person]) -> Size {
  claim is_start_of(result, text, start)

  (mark, size) = text.decode_char(start) else return start
  is_ayn = not starts_with_ayn(text, start + size)
    and (starts_with_ayn(label.names(), 0) or starts_with_ayn(authors[0].given, 0))
  if words.is_quote(mark) and not is_ayn { start + size } else { start }
}

// `at` is `start`, or else it leaves out a quote that stands there.
pub spec fn is_start_of(at: Size, text: Str, start: Size) -> Bool {
  at == start
    or (text.decode_char(start) is some((mark, size))
      and words.is_quote(mark)
      and at == start + size)
}

fn starts_with_ayn(text: Str, at: Int) -> Bool {
  text.decode_char(at) is some((first, _)) and words.is_ayn(first)
}

// The label's given name, which may be part of a name that's listed whole, as in "Taha Husayn".
fn Renaming.label_given(self) -> Text {
  if not @label.given.is_empty() { return @label.given }

  first = @label.families[0]
  if @style.family_start(first, @authors[0].filed(@style).family) is some(start) {
    return words.tidy(between(first, 0, start))
  }

  if @label.has_first_author(@authors, @style) { return "" }

  // It's another spelling or another name, so any word but its last may be a given name. So may its
  // only word, if the chapter's list has the two names the wrong way round.
  name = words_of(first)
  last = name.find_last_where(word => not @style.is_prefix(word)) else return ""
  before = name[..last].last_where(word => not @style.is_prefix(word)) else return first
  between(first, 0, before.end)
}

// Whether a `name` that the chapter's list doesn't have is the label's `given` one, in any
// spelling.
fn repeats(as_written: Str, given: Str) -> Bool {
  // A link is no initial, though it's written "b.".
  name = lineage.spelled_like(lineage.spelled_like(as_written, "ibn"), given)
  (written, printed) = (words.fold(name), words.fold(given))
  not printed.is_empty()
    and (printed.starts_with(written)
      or words.are_alike(written, printed)
      or name.starts_with("{given} "))
}
