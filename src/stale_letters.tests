// A citation that's missed keeps its chapter's letter, which may mean another work in the book.
import ./drafts { answered, draft_of, queries, revised_text }
import ./review { Draft }
import ./samples { book }

// The chapter's a and b are the book's c and b, and the book's a is another chapter's.
fn lettered(text: Str) -> Draft {
  list = [book("Mahfuz", "1956a", "Stories"), book("Mahfuz", "1956b", "Palace Walk")]
  draft_of(text, list, [book("Mahfuz", "1956", "Essays")])
}

test "a further letter is asked about if it may be a word" {
  (text, expected) = each(
    ("(See Mahfuz 1956b, a.)", "(See Mahfuz 1956b, 1956c.)"),
    ("(see Mahfuz 1956b and a for this)", "(see Mahfuz 1956b and 1956c for this)"),
    ("(Mahfuz 1956b, 12; a, 14)", "(Mahfuz 1956b, 12; 1956c, 14)"),
  )

  expect queries(lettered(text)) == "may_be_prose [1]"
  expect revised_text(answered(lettered(text), [1])) == expected
  expect revised_text(answered(lettered(text), [none])) == text
}

test "a letter that stands apart from its year is replaced with it" {
  expect revised_text(lettered("(Mahfuz 1956{each(" a", "-a", "(a)")}: 4)")) == "(Mahfuz 1956c: 4)"
}
