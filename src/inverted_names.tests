// Inside brackets, a citation may name a sole author as a list does, as in "(Said, E. 1978)".
import ./drafts { answered, draft_of, queries, revised_text }
import ./reference { Reference }
import ./samples { book }

fn husayns() -> List<Reference> {
  [book("Husayn, Taha", "1926", "Poetry"), book("Husayn, Ahmad", "1926", "Faith")]
}

test "a given name after the family name gives way to the label, and ed. stays" {
  draft = draft_of(
    "(Said, E. 1978: 4) (Said, Edward 1978, 5) (Said, ed. 1978, 6)",
    [book("Said, Edward", "1978", "Orientalism")],
    [book("Said, Edward", "1978", "The Idea of Palestine")],
  )

  expect queries(draft) == ""
  expect revised_text(draft) == "(Said 1978b: 4) (Said 1978b, 5) (Said, ed. 1978b, 6)"
}

test "a given name after the family name tells namesakes apart" {
  draft = draft_of("(Husayn, T. 1926: 7; Husayn, Ahmad 1926: 8)", husayns())
  expect queries(draft) == ""
  expect revised_text(draft) == "(Taha Husayn 1926: 7; Ahmad Husayn 1926: 8)"
}

test "a given name rules out a namesake's years, for a further year too" {
  list = husayns() + [book("Husayn, Ahmad", "1930", "Hope")]
  expect queries(draft_of("(Husayn, T. 1930) (Husayn, T. 1926; 1930)", list))
    == "not_listed []; not_listed []"
  expect queries(draft_of("(Husayn, T. 1926)", list + [book("Husayn", "1926", "Days")]))
    == "ambiguous [1, 4]"
}

test "the editor is asked if a given name may be another author's family name" {
  said = book("Said, Amin", "1978", "Revolt")
  draft = draft_of(
    "(Said, Ameen 1978, 4)",
    [said, book("Amin, Samir", "1978", "Nation")],
    sheet: `{"equivalents": [{"print": "Amin", "spellings": ["Ameen"]}]}`,
  )
  expect queries(draft) == "ambiguous [1, 2]"
  expect revised_text(answered(draft, [1])) == "(Said 1978, 4)"
  expect revised_text(answered(draft, [2])) == "(Said, Amin 1978, 4)"

  other = book(each("Amin, Samir", "Zaki; Amin"), "1990", "Nation")
  expect queries(draft_of("(Said, Amin 1978)", [said, other])) == "ambiguous [1]"
  expect queries(draft_of("(Said, Amin 1978)", [said], [other])) == ""
}

test "any given name that's listed gives way" {
  (listed, written, label) = each(
    ("Mahmud, Mahmud", "Mahmud, Mahmud ", "Mahmud"),
    ("Ziadeh, May", "Ziadeh, May ", "Ziadeh"),
    ("Allen, Roger", "Allen, R. ", "Allen"),
    ("Said, Edward", "Said,E.", "Said"),
    ("Sartre, Jean-Paul", "Sartre, J.-P. ", "Sartre"),
    ("Salih, al-Tayyib", "Salih, al-Tayyib ", "Salih"),
    ("Jabarti, ʿAbd al-Rahman al-", "Gabarti, ʿA. ", "al-Jabarti"),
    ("Jabarti, Abd al-Rahman al-", "Gabarti, Abd al-Rahman al- ", "al-Jabarti"),
    ("Jabarti, Abd al-Rahman", "Gabarti, A. el- ", "el-Jabarti"),
    ("Jabarti, Abd al-Rahman", "al-Gabarti, A. al- ", "al-Jabarti"),
  )

  expect revised_text(draft_of("({written}1978: 4)", [book(listed, "1978", "Essays")]))
    == "({label} 1978: 4)"
}

test "a word that only an initial fits isn't removed unasked, and a title never is" {
  list = [book("Said, E.", "1978", "The Empire")]
  draft = draft_of("(Said, Edward 1978)", list)
  expect queries(draft) == "more_names [1]"
  expect revised_text(answered(draft, [1])) == "(Said 1978)"
  expect queries(draft_of("(Said, Empire, 1978)", list)) == "not_listed []"
}

test "each form of a sole author's names becomes the label's, with no query" {
  given = each("", ", Taha", ", T.", ",\nṬ", ", T.H.", ", Ṭāhā H.")
  gap = each(" ", ", ", ", ed. ", " ed., ", " (ed.) ", ", eds. [1925] ", " (Ed.), ")
  list = [book("Husayn, Taha Husni", "1926", "Poetry")]
  draft = draft_of("(see Husayn{given}{gap}1926: 7)", list, [husayns()[1]])
  expect queries(draft) == ""
  expect revised_text(draft) == "(see Taha Husni Husayn{gap}1926: 7)"
}
