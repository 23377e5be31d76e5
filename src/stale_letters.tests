// A citation that's missed keeps its chapter's letter, which may mean another work in the book.
import ./drafts { answered, draft_of, queries, revised_text, with_first_choices }
import ./reference { Reference }
import ./review { Draft }
import ./samples { book, mahfouz_json, sheet_json }

// The chapter's a and b are the book's c and b, and the book's a is another chapter's.
fn lettered(text: Str) -> Draft {
  list = [book("Mahfuz", "1956a", "Stories"), book("Mahfuz", "1956b", "Palace Walk")]
  draft_of(text, list, [book("Mahfuz", "1956", "Essays")])
}

test "a further letter is asked about if it may be a word" {
  (text, expected) = each(
    ("(See Mahfuz 1956b, a.)", "(See Mahfuz 1956b, 1956c.)"),
    ("(see Mahfuz 1956b and a for this)", "(see Mahfuz 1956b and 1956c for this)"),
    ("(Mahfuz 1956b, 12; a, 14)", "(Mahfuz 1956b, 12; 1956c, 14)"),
  )

  expect queries(lettered(text)) == "may_be_prose [1]"
  expect revised_text(answered(lettered(text), [1])) == expected
  expect revised_text(answered(lettered(text), [none])) == text
}

test "a letter that stands apart from its year is replaced with it" {
  expect revised_text(lettered("(Mahfuz 1956{each(" a", "-a", "(a)")}: 4)")) == "(Mahfuz 1956c: 4)"
}

test "a further letter is asked about after pages of any form" {
  pages = each("chapter 3", "II, 3", "§3", "vols. 1–2", "12 et seq.", "12—14")
  list = [
    book("Mahfuz, Naguib", "1957a", "Sugar Street"),
    book("Mahfuz, Naguib", "1957b", "Palace of Desire"),
  ]
  draft = draft_of("(Mahfuz 1957a, {pages}; b, 14)", list, sheet: sheet_json)
  expect queries(draft) == "may_be_prose [2]" and draft.review().queries[0].written == "b"
  expect revised_text(answered(draft, [2])) == "(Mahfouz 1957b, {pages}; 1957a, 14)"
}

test "a further letter after another author's citation gets its own names back" {
  list = [
    book("Mahfuz, Naguib", "1957a", "Sugar Street"),
    book("Mahfuz, Naguib", "1957b", "Palace of Desire"),
    book("Said, Edward", "1978", "Orientalism"),
  ]
  draft = draft_of("(Mahfuz 1957a, chapter 3; Said 1978, 4; b, 14)", list, sheet: mahfouz_json)
  expect queries(draft) == "may_be_prose [2]" and draft.review().queries[0].written == "b"
  expect revised_text(answered(draft, [2]))
    == "(Mahfouz 1957b, chapter 3; Said 1978, 4; Mahfouz 1957a, 14)"
  expect revised_text(answered(draft, [none])) == "(Mahfouz 1957b, chapter 3; Said 1978, 4; b, 14)"
}

table Pages | text: Str {
  whole     | ""
  page      | ", 12"
  range     | ": 12–14"
  prefixed  | ", pp. xii, 12"
}

table Separator | text: Str {
  comma         | ", "
  tight         | ","
  semicolon     | "; "
  both          | " and "
  serial        | ", and "
  ampersand     | " & "
  either        | " or "
  plus          | "+"
  slash         | "/ "
  also          | "; see also "
}

table Ending | text: Str {
  nothing    | ""
  bracket    | ")"
  stop       | ".)"
  sentence   | ". It is so."
  quote      | ". “It is so.”"
  note       | ".¹ It is so."
  page       | ", 14)"
  bare_page  | " 14)"
  words      | " for this)"
  question   | "?"
}

test "whatever stands around a further letter, it leads to its work in the book" (
  pages: Pages,
  separator: Separator,
  ending: Ending,
  is_in_brackets: Bool,
) {
  before = "{if is_in_brackets { "(" } else { "See " }}Mahfuz 1956b{pages.text}{separator.text}"
  var draft = lettered("{before}a{ending.text}")
  if queries(draft) != "" { draft = answered(draft, [1]) }
  expect revised_text(draft) == "{before}1956c{ending.text}"
}

// Pages may be made of anything, even a year or another citation.
table Scrap | text: Str {
  number    | "12"
  word      | "canto"
  capitals  | "II"
  sign      | "§"
  dash      | "—"
  stop      | "."
  comma     | ","
  semicolon | ";"
  quoted    | "“Cairo”"
  inner     | "(top)"
  square    | "[3]"
  like_year | "1204"
  arabic    | "١٢"
  line      | "12\n14"
  cited     | "in Said 1978"
}

type Scraps = List<Scrap> where it.size <= 5

test "whatever comes between them in its brackets, a further letter leads to its work" (
  scraps: Scraps,
  is_narrative: Bool,
  is_capital: Bool,
  has_semicolon: Bool,
) {
  opening = if is_narrative { "Mahfuz (" } else { "(Mahfuz " }
  pages = scraps.map(scrap => " {scrap.text}").join("")
  before = "{opening}1956b,{pages}{if has_semicolon { ";" } else { "," }} "
  list = [
    book("Mahfuz", "1956a", "Stories"),
    book("Mahfuz", "1956b", "Palace Walk"),
    book("Said", "1978", "Orientalism"),
  ]

  // She says that 1204 is a page, and that each other query is what she's offered.
  draft = with_first_choices(draft_of("{before}{if is_capital { "A" } else { "a" }}, 14)", list))
  expect not draft.review().uncited.has(1) and revised_text(draft).ends_with(" 1956b, 14)")
}

test "a letter isn't asked about outside the citation's brackets, or as an author's initial" {
  text = each(
    "(Mahfuz 1956b, chapter 3), a novel",
    "(Mahfuz 1956b, chapter 3) and (its sequel, a novel)",
    "(Mahfuz 1956b, chapter 3\n\nIt is, a novel",
    "See Mahfuz 1956b, chapter 3, a portrait.",
    "(Mahfuz 1956b, chapter 3; c, 14)",
    "(Mahfuz 1956b, chapter 3; A. Husayn 1926)",
    "(Mahfuz 1956b, chapter 3; A. al-Husayn 1926)",
    "(Mahfuz 1956b; Husayn, A. 1926)",
  )

  list = [
    book("Mahfuz", "1956a", "Stories"),
    book("Mahfuz", "1956b", "Palace Walk"),
    book("Husayn, Ahmad", "1926", "Faith"),
  ]
  expect queries(draft_of(text, list)) == ""
}

// Each work of the chapter's will need a letter, since another chapter has one of the same year.
fn crowded(text: Str, list: [Reference]) -> Draft {
  draft_of(text, list, list.map(each => Reference { ..each, title: "Another" }))
}

test "a citation of a listed work isn't taken for an ordinary date" {
  list = [
    book("Allen, Roger", "1990", "The Arab Spring"),
    book("Hutchins, W.; Badawi, R.", "1991", "Talks"),
    book("Lane", "1863-1893", "Lexicon"),
  ]
  text = each(
    "See Allen, R. 1990, 4.",
    "See Allen, *The Arab Spring*, 1990, 4.",
    "(Allen, The Arab Spring, 1990, 4)",
    "(Hutchins, W. and Badawi, R. 1991, 4)",
    "(Smith, R. 1992)",
    "Lane (1863–93, 12) says so.",
    "It is in the Lexicon (1863–93, 12).",
  )

  expect queries(crowded(text, list)) == "not_listed []"
}

test "a further year isn't taken for a page" {
  list = [book("Said", "1978", "Orientalism"), book("Said", "1993", "Culture")]
  expect revised_text(crowded("(Said 1978. See 1993)", list)) == "(Said 1978b. See 1993b)"
  expect queries(crowded("(Said 1978; esp. 1993)", list)) == "year_or_page [2]"
}

test "n.d. may be written in other ways" {
  text = "(Jabarti {each("n. d.", "n.d", "N.d.", "nd")}, 4)"
  expect revised_text(crowded(text, [book("Jabarti", "n.d.", "Chronicle")]))
    == "(Jabarti n.d.-b, 4)"
}

table Between | text: Str {
  initial     | ", R."
  initials    | ", B. D."
  italic      | ", *The Fall*,"
  quoted      | ", “Cairo and after,”"
  plain_title | ", The Arab Spring,"
  lower_title | ", Cairo at night,"
  dated_title | ", *Egypt since 1952*,"
  others      | " *et al.*"
  colon       | ":"
  comma       | ","
}

table Year | listed: Str   | written: Str {
  plain    | "1990"        | "1990"
  short    | "1863-1893"   | "1863–93"
  long     | "1863-93"     | "1863–1893"
  undated  | "n.d."        | "n.d."
  spaced   | "n.d."        | "n. d."
  promised | "forthcoming" | "Forthcoming"
}

// Some are words for pages or seasons too.
table Family  | text: Str {
  usual       | "Allen"
  page_word   | "Fig"
  signal_word | "See"
  season      | "Winter"
}

type Form = unbracketed | bracketed | narrative | after_another
type Betweens = List<Between> where it.size <= 2

test "a listed year after its author's name is rewritten, or else queried" (
  family: Family,
  betweens: Betweens,
  year: Year,
  form: Form,
) {
  names = family.text + betweens.map(between => between.text).join("")
  text: Text = match form {
    :unbracketed => "It is in {names} {year.written}, 4."
    :bracketed => "It is so ({names} {year.written}, 4)."
    :narrative => "It is in {names} ({year.written}, 4)."
    :after_another => "It is so (Said 1978; {names} {year.written}, 4)."
  }

  list = [book("{family.text}, Roger", year.listed, "Essays"), book("Said", "1978", "Orientalism")]
  review = draft_of(text, list).review()
  expect review.queries.size == 1 or not review.uncited.has(1)
}
