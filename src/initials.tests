// An initial with its full stop is no part of a family name, unless the name is listed so.
import ./drafts { draft_of, queries, revised_text }
import ./merge { merge }
import ./samples { book }

test "an initial and a family name aren't read as another author's name" {
  list = [
    book("Saʿd, Ahmad", "1993", "Cairo"),
    book("Saʿd, Mona", "1993", "Letters"),
    book("Asad, Talal", "1993", "Genealogies"),
  ]
  draft = draft_of("It is so (A. Saʿd 1993, 12; M. Saʿd 1993, 4; Asad 1993, 7).", list)
  expect queries(draft) == ""
  expect revised_text(draft) == "It is so (Ahmad Saʿd 1993, 12; Mona Saʿd 1993, 4; Asad 1993, 7)."
  expect merge(draft).chapters.get(1)?.citations.map(each => each.reference) == [1, 2, 3]
}

test "an initial that stays isn't taken to lead to another author's entry" {
  list = [book("Alam, Samir", "1993", "Cairo"), book("Salam, Nawaf", each("1993", "1990"), "Law")]
  draft = draft_of("(S. Alam 1993, 12)", list)
  expect queries(draft) == "" and draft.review().uncited == [2]
  expect revised_text(draft) == "(S. Alam 1993, 12)"
}
