// A year or a letter in an unusual form is queried if it fits a listed work, and never guessed at.
import ./drafts { answered, draft_of, queries, revised_text }
import ./review { Draft }
import ./samples { book }

// The chapter's a and b are the book's b and a.
fn mahfouz(text: Str) -> Draft {
  draft_of(text, [
    book("Mahfouz, Naguib", "1956a", "Palace Walk"),
    book("Mahfouz, Naguib", "1956b", "Autumn Quail"),
    book("Mahfouz, Naguib", "1957", "Sugar Street"),
  ])
}

fn said(text: Str) -> Draft {
  list = [book("Said, Edward", "1978", "Orientalism"), book("Said, Edward", "n.d.", "Notes")]
  draft_of(text, list, [book("Said, Edward", "1978", "The Idea of Palestine")])
}

test "a capital letter is asked about, and so is a letter after a further year" {
  draft = mahfouz("(Mahfouz 1956A, B) and (Mahfouz 1956a, 1957, b)")
  expect queries(draft) == "may_be_prose [2]; year_or_page [3]; may_be_prose [2]"
  expect draft.review().queries.map(query => query.written) == ["B", "1957", "b"]
  expect revised_text(answered(draft, [2, 3, 2]))
    == "(Mahfouz 1956b, 1956a) and (Mahfouz 1956b, 1957, 1956a)"
}

test "a year is asked about if it's closed up, in Arabic digits or N.D., and it's listed" {
  text = "(Said1978, 4) (Said ١٩٧٨, ٥) (Said N.D., 6) (Said ١٩٥٢)"
  expect queries(said(text)) == "may_be_prose [1]; may_be_prose [1]; may_be_prose [2]"
  expect revised_text(answered(said(text), [1, 1, 2]))
    == "(Said 1978b, 4) (Said 1978b, ٥) (Said n.d., 6) (Said ١٩٥٢)"
  expect revised_text(answered(said(text), [none, none, none])) == text
}
