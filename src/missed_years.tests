// A citation that's missed keeps its chapter's letter, which may mean another work in the book.
import ./drafts { draft_of, queries, revised_text }
import ./reference { Reference }
import ./review { Draft }
import ./samples { book }

// Each work of the chapter's will need a letter, since another chapter has one of the same year.
fn crowded(text: Str, list: [Reference]) -> Draft {
  draft_of(text, list, list.map(each => Reference { ..each, title: "Another" }))
}

test "a citation of a listed work isn't taken for an ordinary date" {
  list = [
    book("Allen, Roger", "1990", "The Arab Spring"),
    book("Hutchins, W.; Badawi, R.", "1991", "Talks"),
    book("Lane", "1863-1893", "Lexicon"),
  ]
  text = each(
    "See Allen, R. 1990, 4.",
    "See Allen, *The Arab Spring*, 1990, 4.",
    "(Allen, The Arab Spring, 1990, 4)",
    "(Hutchins, W. and Badawi, R. 1991, 4)",
    "(Smith, R. 1992)",
    "Lane (1863–93, 12) says so.",
    "It is in the Lexicon (1863–93, 12).",
  )

  expect queries(crowded(text, list)) == "not_listed []"
}

test "a further year isn't taken for a page" {
  list = [book("Said", "1978", "Orientalism"), book("Said", "1993", "Culture")]
  expect revised_text(crowded("(Said 1978. See 1993)", list)) == "(Said 1978b. See 1993b)"
  expect queries(crowded("(Said 1978; esp. 1993)", list)) == "year_or_page [2]"
}

test "n.d. may be written in other ways" {
  text = "(Jabarti {each("n. d.", "n.d", "N.d.", "nd")}, 4)"
  expect revised_text(crowded(text, [book("Jabarti", "n.d.", "Chronicle")]))
    == "(Jabarti n.d.-b, 4)"
}

table Between | text: Str {
  initial     | ", R."
  initials    | ", B. D."
  italic      | ", *The Fall*,"
  quoted      | ", “Cairo and after,”"
  plain_title | ", The Arab Spring,"
  lower_title | ", Cairo at night,"
  dated_title | ", *Egypt since 1952*,"
  others      | " *et al.*"
  colon       | ":"
  comma       | ","
}

table Year | listed: Str   | written: Str {
  plain    | "1990"        | "1990"
  short    | "1863-1893"   | "1863–93"
  long     | "1863-93"     | "1863–1893"
  undated  | "n.d."        | "n.d."
  spaced   | "n.d."        | "n. d."
  promised | "forthcoming" | "Forthcoming"
}

// Some are words for pages or seasons too.
table Family  | text: Str {
  usual       | "Allen"
  page_word   | "Fig"
  signal_word | "See"
  season      | "Winter"
}

type Form = unbracketed | bracketed | narrative | after_another
type Betweens = List<Between> where it.size <= 2

test "a listed year after its author's name is rewritten, or else queried" (
  family: Family,
  betweens: Betweens,
  year: Year,
  form: Form,
) {
  names = family.text + betweens.map(between => between.text).join("")
  text: Text = match form {
    :unbracketed => "It is in {names} {year.written}, 4."
    :bracketed => "It is so ({names} {year.written}, 4)."
    :narrative => "It is in {names} ({year.written}, 4)."
    :after_another => "It is so (Said 1978; {names} {year.written}, 4)."
  }

  list = [book("{family.text}, Roger", year.listed, "Essays"), book("Said", "1978", "Orientalism")]
  review = draft_of(text, list).review()
  expect review.queries.size == 1 or not review.uncited.has(1)
}
