// A citation that's missed keeps its chapter's letter, which may mean another work in the book.
import ./drafts { answered, draft_of, queries, revised_text }
import ./review { Draft }
import ./samples { book }

// The chapter's a and b are the book's c and b, and the book's a is another chapter's.
fn lettered(text: Str) -> Draft {
  list = [book("Mahfuz", "1956a", "Stories"), book("Mahfuz", "1956b", "Palace Walk")]
  draft_of(text, list, [book("Mahfuz", "1956", "Essays")])
}

test "a further letter is asked about if it may be a word" {
  (text, expected) = each(
    ("(See Mahfuz 1956b, a.)", "(See Mahfuz 1956b, 1956c.)"),
    ("(see Mahfuz 1956b and a for this)", "(see Mahfuz 1956b and 1956c for this)"),
    ("(Mahfuz 1956b, 12; a, 14)", "(Mahfuz 1956b, 12; 1956c, 14)"),
  )

  expect queries(lettered(text)) == "may_be_prose [1]"
  expect revised_text(answered(lettered(text), [1])) == expected
  expect revised_text(answered(lettered(text), [none])) == text
}

test "a letter that stands apart from its year is replaced with it" {
  expect revised_text(lettered("(Mahfuz 1956{each(" a", "-a", "(a)")}: 4)")) == "(Mahfuz 1956c: 4)"
}

table Pages | text: Str {
  whole     | ""
  page      | ", 12"
  range     | ": 12–14"
  prefixed  | ", pp. xii, 12"
}

table Link  | text: Str {
  comma     | ", "
  tight     | ","
  semicolon | "; "
  both      | " and "
  serial    | ", and "
  ampersand | " & "
  either    | " or "
  plus      | "+"
  slash     | "/ "
  also      | "; see also "
}

table Ending | text: Str {
  nothing    | ""
  bracket    | ")"
  stop       | ".)"
  sentence   | ". It is so."
  quote      | ". “It is so.”"
  note       | ".¹ It is so."
  page       | ", 14)"
  bare_page  | " 14)"
  words      | " for this)"
  question   | "?"
}

test "whatever stands around a further letter, it leads to its work in the book" (
  pages: Pages,
  link: Link,
  ending: Ending,
  is_in_brackets: Bool,
) {
  before = "{if is_in_brackets { "(" } else { "See " }}Mahfuz 1956b{pages.text}{link.text}"
  var draft = lettered("{before}a{ending.text}")
  if queries(draft) != "" { draft = answered(draft, [1]) }
  expect revised_text(draft) == "{before}1956c{ending.text}"
}
