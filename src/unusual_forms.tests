// A year or a letter in an unusual form is queried if it fits a listed work, and never guessed at.
import ./drafts { answered, draft_of, queries, revised_text }
import ./reference { Reference }
import ./review { Draft }
import ./samples { book }

// The chapter's a and b are the book's b and a.
fn mahfouz(text: Str) -> Draft {
  draft_of(text, [
    book("Mahfouz, Naguib", "1956a", "Palace Walk"),
    book("Mahfouz, Naguib", "1956b", "Autumn Quail"),
    book("Mahfouz, Naguib", "1957", "Sugar Street"),
  ])
}

fn said(text: Str) -> Draft {
  list = [book("Said, Edward", "1978", "Orientalism"), book("Said, Edward", "n.d.", "Notes")]
  draft_of(text, list, [book("Said, Edward", "1978", "The Idea of Palestine")])
}

test "a capital letter is asked about, and so is a letter after a further year" {
  draft = mahfouz("(Mahfouz 1956A, B) and (Mahfouz 1956a, 1957, b)")
  expect queries(draft) == "may_be_prose [2]; year_or_page [3]; may_be_prose [2]"
  expect draft.review().queries.map(query => query.written) == ["B", "1957", "b"]
  expect revised_text(answered(draft, [2, 3, 2]))
    == "(Mahfouz 1956b, 1956a) and (Mahfouz 1956b, 1957, 1956a)"
}

test "a year is asked about if it's closed up, in Arabic digits or N.D., and it's listed" {
  text = "(Said1978, 4) (Said ١٩٧٨, ٥) (Said N.D., 6) (Said ١٩٥٢)"
  expect queries(said(text)) == "may_be_prose [1]; may_be_prose [1]; may_be_prose [2]"
  expect revised_text(answered(said(text), [1, 1, 2]))
    == "(Said 1978b, 4) (Said 1978b, ٥) (Said n.d., 6) (Said ١٩٥٢)"
  expect revised_text(answered(said(text), [none, none, none])) == text
}

// Each form is what its author wrote for the `usual` one. It begins with what follows his name.
table Year        | text: Str              | usual: Str {
  closed_up       | "1978"                 | " 1978"
  closed_letter   | "1956b"                | " 1956b"
  closed_span     | "1863-93"              | " 1863-93"
  closed_arabic   | "١٩٧٨"                 | " 1978"
  arabic          | " ١٩٧٨"                | " 1978"
  persian         | ", ۱۹۷۸"               | ", 1978"
  arabic_letter   | " ١٩٥٦b"               | " 1956b"
  arabic_span     | " ١٨٦٣–٩٣"             | " 1863–93"
  after_original  | " [1977] ١٩٧٨"         | " [1977] 1978"
  arabic_original | " [١٩٧٧] ١٩٧٨"         | " [١٩٧٧] 1978"
  arabic_further  | " 1956b; ١٩٧٨"         | " 1956b; 1978"
  undated         | " N.D.-a"              | " n.d.-a"
  undated_capital | " n.d.-A"              | " n.d.-a"
  both_capitals   | " N.D.-A"              | " n.d.-a"
  spaced_capital  | " 1956 B"              | " 1956b"
  hyphen_capital  | " 1956-B"              | " 1956b"
  capital_inside  | " 1956(B)"             | " 1956b"
  further_capital | " 1956a, B"            | " 1956a, 1956b"
  slash_capital   | " 1956A/B"             | " 1956a/1956b"
  after_pages     | " 1956a: 4; B"         | " 1956a: 4; 1956b"
  earlier_year    | " 1956a; 1978, b"      | " 1956a; 1978, 1956b"
  earlier_capital | " 1956a; n.d.-a and B" | " 1956a; n.d.-a and 1956b"
}

table Names | listed: Str                 | text: Str {
  sole      | "Said, Edward"              | "Said"
  given     | "Said, Edward"              | "Edward Saʿīd"
  prefixed  | "al-Jabarti"                | "el-Gabarti"
  hamza     | "Wafaʾ"                     | "Wafaʾ"
  page_word | "Fig"                       | "Fig"
  joint     | "Said, Edward; Amin, Samir" | "Said & Amin"
}

table Frame   | opening: Str      | closing: Str {
  bracketed   | "It is so ("      | ")."
  pages       | "(see "           | ", ٥–٧)"
  sentence    | "See "            | ". It is so."
  after_other | "(Zaki 2001, 4; " | ": 12)"
}

// Every work's letter changes, since another chapter has one of the same year.
fn crowded(text: Str, authors: Str) -> Draft {
  list = works_of(authors, ["1978", "1956a", "1956b", "1863-93", "n.d.-a"])
  others = list.map(each => Reference { ..each, title: "About {each.title}" })
  draft_of(text, list + [book("Zaki", "2001", "Cairo")], others)
}

fn works_of(authors: Str, years: [Str]) -> List<Reference> {
  titles = ["Cairo", "Letters", "Mirrors", "Notes", "Poems", "Walks"]
  List.filled_by(years.size, at => book(authors, years[at], titles[at]))
}

// Chooses each query's only candidate.
fn chosen(draft: Draft) -> Draft {
  answered(draft, draft.review().queries.map(query => some(query.candidates[0])))
}

test "an unusual form is asked about, and then comes out as the usual one would" {
  (year, names, frame) = (each(Year.all), each(Names.all), each(Frame.all))
  draft = crowded("{frame.opening}{names.text}{year.text}{frame.closing}", names.listed)
  usual = crowded("{frame.opening}{names.text}{year.usual}{frame.closing}", names.listed)
  [query] = draft.review().queries else panic("one query is expected, not: {queries(draft)}")
  expect query.doubt == :may_be_prose and query.candidates.size == 1
  expect revised_text(chosen(draft)) == revised_text(chosen(usual))
}

test "an unusual form isn't asked about if it fits only another author's work" {
  (year, frame) = (each(Year.all), each(Frame.all))
  list = works_of("Amin", ["1978", "1956b", "1863-93", "n.d.-a"]) + works_of("Said", ["1956a"])
  review = draft_of("{frame.opening}Said{year.text}{frame.closing}", list).review()
  asked = review.queries.filter(query => query.doubt == :may_be_prose)

  // These two have the year of his own work, though with another letter.
  expected: List<List<Int>> = if year is :closed_letter | :arabic_letter { [[5]] } else { [] }
  expect asked.map(query => query.candidates) == expected
}

test "the last year's own letter needs no query, and any other is offered for each earlier year" {
  list = works_of("Mahfouz", ["1956a", "1956b", "1956c", "1957a", "1957b", "1958"])
  expect queries(draft_of("(Mahfouz 1956a, b; 1957a, b)", list)) == ""
  expect queries(draft_of("(Mahfouz 1956a; 1957a, c)", list)) == "may_be_prose [3]"
  expect queries(draft_of("(Mahfouz 1956a; 1957a; 1958, b, c, d)", list))
    == "may_be_prose [2, 5]; may_be_prose [3]"
  expect queries(draft_of("(Mahfouz 1956a) (Mahfouz 1958, b)", list)) == ""
}

test "a range of letters has no candidate in an unusual form either" {
  text = each("(Mahfouz 1956A–B)", "(Mahfouz1956a–b)", "(Mahfouz 1956B, A–C)")
  expect queries(mahfouz(text)) == "not_listed []"
}

test "what she dismisses may still be an author's initials" {
  list = [
    book("Mahfouz", "1956a", "Palace Walk"),
    book("Mahfouz", "1956b", "Stories"),
    book("Husayn, Ahmad", "1926", "Faith"),
    book("Said, Nadia D.", "n.d.", "Notes"),
    book("Said, Nadia D.", "1978", "Essays"),
  ]
  (text, expected) = each(
    ("(Mahfouz 1956b; A. Husayn 1926)", "(Mahfouz 1956b; Ahmad Husayn 1926)"),
    ("In 1956 A. Husayn (1926) spoke.", "In 1956 Ahmad Husayn (1926) spoke."),
    ("(Said, N.D., 1978)", "(Said, 1978)"),
  )

  draft = draft_of(text, list, [book("Husayn, Taha", "1926", "Poetry")])
  expect revised_text(answered(draft, [none])) == expected
}

test "pages in Arabic digits stay, and a further year may follow them" {
  draft = said("(Said ١٩٧٨: ١٩٧٨, ٥; N.D.) Said N.D. It is so.")
  expect revised_text(chosen(draft)) == "(Said 1978b: ١٩٧٨, ٥; n.d.) Said n.d. It is so."
}

test "a year that's closed up to a given name is set apart too" {
  expect revised_text(chosen(said("(Said, {each("E1978", "Edward1978", "E.١٩٧٨")})")))
    == "(Said 1978b)"
}

test "other forms are left alone" {
  text =
    each("(١٩٧٨)", "in ١٩٧٨", "(N.D.)", "(Said N. D.)", "he said1978", "(ISBN1978)", "(Said19780)")
  expect revised_text(said(text)) == text
}
