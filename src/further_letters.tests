// A letter by itself may be a further year. If it's missed, it may mean another work in the book.
import ./drafts { answered, draft_of, queries, revised_text, with_first_choices }
import ./review { Draft }
import ./samples { book, mahfouz_json, sheet_json }

// The chapter's a and b are the book's c and b, and the book's a is another chapter's.
fn lettered(text: Str) -> Draft {
  list = [book("Mahfuz", "1956a", "Stories"), book("Mahfuz", "1956b", "Palace Walk")]
  draft_of(text, list, [book("Mahfuz", "1956", "Essays")])
}

test "a further letter is asked about if it may be a word" {
  (text, expected) = each(
    ("(See Mahfuz 1956b, a.)", "(See Mahfuz 1956b, 1956c.)"),
    ("(see Mahfuz 1956b and a for this)", "(see Mahfuz 1956b and 1956c for this)"),
    ("(Mahfuz 1956b, 12; a, 14)", "(Mahfuz 1956b, 12; 1956c, 14)"),
  )

  expect queries(lettered(text)) == "may_be_prose [1]"
  expect revised_text(answered(lettered(text), [1])) == expected
  expect revised_text(answered(lettered(text), [none])) == text
}

test "a letter that stands apart from its year is replaced with it" {
  expect revised_text(lettered("(Mahfuz 1956{each(" a", "-a", "(a)")}: 4)")) == "(Mahfuz 1956c: 4)"
}

test "a further letter is asked about after pages of any form" {
  pages = each("chapter 3", "II, 3", "§3", "vols. 1–2", "12 et seq.", "12—14")
  list = [
    book("Mahfuz, Naguib", "1957a", "Sugar Street"),
    book("Mahfuz, Naguib", "1957b", "Palace of Desire"),
  ]
  draft = draft_of("(Mahfuz 1957a, {pages}; b, 14)", list, sheet: sheet_json)
  expect queries(draft) == "may_be_prose [2]" and draft.review().queries[0].written == "b"
  expect revised_text(answered(draft, [2])) == "(Mahfouz 1957b, {pages}; 1957a, 14)"
}

test "a further letter after another author's citation gets its own names back" {
  list = [
    book("Mahfuz, Naguib", "1957a", "Sugar Street"),
    book("Mahfuz, Naguib", "1957b", "Palace of Desire"),
    book("Said, Edward", "1978", "Orientalism"),
  ]
  draft = draft_of("(Mahfuz 1957a, chapter 3; Said 1978, 4; b, 14)", list, sheet: mahfouz_json)
  expect queries(draft) == "may_be_prose [2]" and draft.review().queries[0].written == "b"
  expect revised_text(answered(draft, [2]))
    == "(Mahfouz 1957b, chapter 3; Said 1978, 4; Mahfouz 1957a, 14)"
  expect revised_text(answered(draft, [none])) == "(Mahfouz 1957b, chapter 3; Said 1978, 4; b, 14)"
}

table Pages | text: Str {
  whole     | ""
  page      | ", 12"
  range     | ": 12–14"
  prefixed  | ", pp. xii, 12"
}

table Separator | text: Str {
  comma         | ", "
  tight         | ","
  semicolon     | "; "
  both          | " and "
  serial        | ", and "
  ampersand     | " & "
  either        | " or "
  plus          | "+"
  slash         | "/ "
  also          | "; see also "
}

table Ending | text: Str {
  nothing    | ""
  bracket    | ")"
  stop       | ".)"
  sentence   | ". It is so."
  quote      | ". “It is so.”"
  note       | ".¹ It is so."
  page       | ", 14)"
  bare_page  | " 14)"
  words      | " for this)"
  question   | "?"
}

test "whatever stands around a further letter, it leads to its work in the book" (
  pages: Pages,
  separator: Separator,
  ending: Ending,
  is_in_brackets: Bool,
) {
  before = "{if is_in_brackets { "(" } else { "See " }}Mahfuz 1956b{pages.text}{separator.text}"
  var draft = lettered("{before}a{ending.text}")
  if queries(draft) != "" { draft = answered(draft, [1]) }
  expect revised_text(draft) == "{before}1956c{ending.text}"
}

// Pages may be made of anything, even a year or another citation.
table Scrap | text: Str {
  number    | "12"
  word      | "canto"
  capitals  | "II"
  sign      | "§"
  dash      | "—"
  stop      | "."
  comma     | ","
  semicolon | ";"
  quoted    | "“Cairo”"
  inner     | "(top)"
  square    | "[3]"
  like_year | "1204"
  arabic    | "١٢"
  line      | "12\n14"
  cited     | "in Said 1978"
}

type Scraps = List<Scrap> where it.size <= 5

test "whatever comes between them in its brackets, a further letter leads to its work" (
  scraps: Scraps,
  is_narrative: Bool,
  is_capital: Bool,
  has_semicolon: Bool,
) {
  opening = if is_narrative { "Mahfuz (" } else { "(Mahfuz " }
  pages = scraps.map(scrap => " {scrap.text}").join("")
  before = "{opening}1956b,{pages}{if has_semicolon { ";" } else { "," }} "
  list = [
    book("Mahfuz", "1956a", "Stories"),
    book("Mahfuz", "1956b", "Palace Walk"),
    book("Said", "1978", "Orientalism"),
  ]

  // She says that 1204 is a page, and that each other query is what she's offered.
  draft = with_first_choices(draft_of("{before}{if is_capital { "A" } else { "a" }}, 14)", list))
  expect not draft.review().uncited.has(1) and revised_text(draft).ends_with(" 1956b, 14)")
}

test "a letter isn't asked about outside the citation's brackets, or as an author's initial" {
  text = each(
    "(Mahfuz 1956b, chapter 3), a novel",
    "(Mahfuz 1956b, chapter 3) and (its sequel, a novel)",
    "(Mahfuz 1956b, chapter 3\n\nIt is, a novel",
    "See Mahfuz 1956b, chapter 3, a portrait.",
    "(Mahfuz 1956b, chapter 3; c, 14)",
    "(Mahfuz 1956b, chapter 3; A. Husayn 1926)",
    "(Mahfuz 1956b, chapter 3; A. al-Husayn 1926)",
    "(Mahfuz 1956b; Husayn, A. 1926)",
  )

  list = [
    book("Mahfuz", "1956a", "Stories"),
    book("Mahfuz", "1956b", "Palace Walk"),
    book("Husayn, Ahmad", "1926", "Faith"),
  ]
  expect queries(draft_of(text, list)) == ""
}
