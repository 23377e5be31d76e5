// A name with "ibn", "bin", "bint" or "b." has a father's name in it, which may be another
// author's.
import ./drafts { answered, draft_of, queries, revised_text }
import ./reference { Reference }
import ./review { Draft }
import ./samples { book }

fn ghazalis(text: Str) -> Draft {
  list = [
    book("al-Ghazali, Muhammad", "1970", "Ihya"),
    book("al-Ghazali, Ahmad ibn Muhammad", "1970", "Sawanih"),
  ]
  draft_of(text, list, [book("al-Ghazali, Muhammad", "1970", "Munqidh")])
}

test "an author who's named in full isn't taken for his father" {
  draft = ghazalis("Ahmad {each("ibn", "b.")} Muhammad al-Ghazali (1970, 12) says so.")
  expect queries(draft) == "" and draft.review().uncited == [1, 3]
  expect revised_text(draft) == "Ahmad ibn Muhammad al-Ghazali (1970, 12) says so."

  expect revised_text(ghazalis("Muhammad al-Ghazali (1970, 12)"))
    == "Muhammad al-Ghazali (1970a, 12)"
}

test "she's asked if b. may be a listed family name's Ibn" {
  list = [
    book("Abd al-Wahhab, Muhammad", "1967", "Songs"),
    book("Ibn Abd al-Wahhab, Muhammad", "1967", "Tawhid"),
  ]
  draft = draft_of("Muhammad b. Abd al-Wahhab (1967, 12)", list)
  expect queries(draft) == "ambiguous [1, 2]"
  expect revised_text(answered(draft, [2])) == "Muhammad Ibn Abd al-Wahhab (1967, 12)"
}
