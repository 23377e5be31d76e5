// A number after a citation may be a further year of the same names, or a page.
import ./drafts { all_answered, answered, draft_of, queries, revised_text }
import ./samples { book }

test "the editor is asked about a further year if she has dismissed the names before it" {
  list = [book("Said, Edward", "1978", "Orientalism")]
  draft = draft_of("(Allen and Said 1975; 1978; 1978)", list)
  expect queries(draft) == "not_listed []"
  expect queries(answered(draft, [none])) == "no_names [1]; no_names [1]"
  expect revised_text(answered(answered(draft, [none]), [none, none]))
    == "(Allen and Said 1975; 1978; 1978)"

  // A page that she dismisses leaves the names in force.
  expect queries(answered(draft_of("(Said 1978, 1957; 1978)", list), [none])) == ""
}

test "a further year isn't given to a namesake unasked" {
  list = [
    book(each("Husayn, Taha", "Husayn, T."), "1926", "Poetry"),
    book("Husayn, Ahmad", "1930", "Hope"),
  ]
  expect queries(
    draft_of(each("Taha Husayn (1926; 1930)", "(T. Husayn 1926; 1926, 4; 1930)"), list)
  ) == "more_names [2]"
  expect queries(draft_of("Taha Husayn (1926; 1930)", [
    list[0],
    book(each("Husayn", "Husayn, T.", "Husayn, Taha"), "1930", "Hope"),
  ])) == ""
}

test "a number after a page that the editor has dismissed may be a page too" {
  list = [book("Lane", "1863", "Lexicon"), book("Lane", "1860", "Manners")]
  draft = draft_of("(Lane 1863, 1850 and 1860)", list, [book("Lane", "1860", "Nights")])
  expect queries(answered(draft, [none])) == "year_or_page [2]"
  expect revised_text(answered(answered(draft, [none]), [none])) == "(Lane 1863, 1850 and 1860)"
}

table Separator | text: Str {
  comma         | ", "
  both          | " and "
  serial        | ", and "
  ampersand     | " & "
  either        | " or "
  slash         | "/"
  dash          | " – "
  note          | " n. 3, "
  especially    | ", esp. "
}

table Page | text: Str {
  low      | "12"
  roman    | "xii"
  early    | "1204"
  unlisted | "1850"
  listed   | "1860"
  span     | "1860–62"
}

type Pages = List<(Separator, Page)> where it.size <= 4

test "any list of pages stays as it was, if the editor says that they're pages" (
  first: Page,
  further: Pages,
) {
  pages = first.text + further.map(((separator, page)) => "{separator.text}{page.text}").join("")
  text = "(Lane 1863{each(", ", ": ", ", pp. ")}{pages})"
  list = [book("Lane", "1863", "Lexicon"), book("Lane", "1860", "Manners")]
  draft = all_answered(draft_of(text, list, [book("Lane", "1860", "Nights")]), (_, _) => none)
  expect revised_text(draft) == text
}
