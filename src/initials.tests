// An initial with its full stop is no part of a family name, unless the name is listed so.
import ./drafts { draft_of, queries, revised_text }
import ./merge { merge }
import ./reference { Reference }
import ./samples { book }

test "an initial and a family name aren't read as another author's name" {
  list = [
    book("Saʿd, Ahmad", "1993", "Cairo"),
    book("Saʿd, Mona", "1993", "Letters"),
    book("Asad, Talal", "1993", "Genealogies"),
  ]
  draft = draft_of("It is so (A. Saʿd 1993, 12; M. Saʿd 1993, 4; Asad 1993, 7).", list)
  expect queries(draft) == ""
  expect revised_text(draft) == "It is so (Ahmad Saʿd 1993, 12; Mona Saʿd 1993, 4; Asad 1993, 7)."
  expect merge(draft).chapters.get(1)?.citations.map(each => each.reference) == [1, 2, 3]
}

test "an initial that stays isn't taken to lead to another author's entry" {
  list = [book("Alam, Samir", "1993", "Cairo"), book("Salam, Nawaf", each("1993", "1990"), "Law")]
  draft = draft_of("(S. Alam 1993, 12)", list)
  expect queries(draft) == "" and draft.review().uncited == [2]
  expect revised_text(draft) == "(S. Alam 1993, 12)"
}

// `closed_up` is someone else's family name.
table Author | family: Str | given: Str    | initials: Str | closed_up: Str {
  sad        | "Saʿd"      | "Ahmad"       | "A."          | "Asad"
  alam       | "ʿAlam"     | "Samir"       | "S."          | "SALAM"
  akram      | "Akram"     | "Mona"        | "M."          | "al-Makram"
  two_names  | "Ali"       | "Kamal Hasan" | "K. H."       | "Khali"
  two_words  | "Abu Zayd"  | "Sami"        | "S."          | "Sabu Zayd"
}

type Listing = in_full | by_initials | whole
type Writing = spaced | tight | without_stops
type Company = nobody | namesake | coauthor

test "an author is cited and printed the same, whoever has his initials and name closed up" (
  author: Author,
  listing: Listing,
  writing: Writing,
  company: Company,
  other_given: Bool,
  is_other_first: Bool,
) {
  coauthor = if company is :coauthor { "; Amin" } else { "" }
  listed: Text = match listing {
    :in_full => "{author.family}, {author.given}"
    :by_initials => "{author.family}, {author.initials}"
    :whole => "{author.initials} {author.family}"
  }

  initials: Text = match writing {
    :spaced => "{author.initials} "
    :tight => author.initials.replace(" ", "")
    :without_stops => "{author.initials.replace(".", "")} "
  }

  var list: List<Reference> = [book(listed + coauthor, "1993", "Cairo")]
  if company is :namesake { list.push(book("{author.family}, Yusuf", "1993", "Letters")) }

  text = "({initials}{author.family}{coauthor.replace(";", " and")} 1993, 12)"
  other =
    book("{author.closed_up}{if other_given { ", Talal" } else { "" }}{coauthor}", "1993", "Law")
  alone = draft_of(text, list)
  both = draft_of(text, if is_other_first { [other] + list } else { list + [other] })
  id = if is_other_first { 2 } else { 1 }
  expect queries(both) == "" and not both.review().uncited.has(id)

  // A name that's listed whole is compared by its letters, so the two may share a year's run.
  letter = if listing is :whole { both.bibliography().label_for(id).date.letter } else { "" }
  expect revised_text(both) == revised_text(alone).replace("1993", "1993{letter}")
}

test "initials are part of a name that's listed with them" {
  (listed, written) = each(
    ("T. H. Husayn", "T.H. Husayn"),
    ("T Husayn", "T. Husayn"),
    ("U.S. Army", "US Army"),
    ("US Army", "U.S. Army"),
    ("O'Brien", "O Brien"),
  )

  expect revised_text(draft_of("({written} 1993)", [book(listed, "1993", "Cairo")]))
    == "({listed} 1993)"
}
