// A given name stays before its author, though the book spells his family name quite otherwise.
import ./drafts { draft_of, revised_text, with_list }
import ./samples { book }

fn printed_as(text: Str, listed: Str, print: Str) -> Text {
  draft = draft_of(text, [book(listed, "1957", "Sugar Street")])
  revised_text(with_list(draft, ["{print} = {listed}"]))
}

test "a given name stays if it's the printed one, and goes with a pen name" {
  expect printed_as("Najib Mahfoud (1957) says.", "Mahfoud, Najib", "Mahfouz, Naguib")
    == "Najib Mahfouz (1957) says."
  expect printed_as("Ali Ahmad Said (1957) says.", "Said, Ali Ahmad", "Adonis")
    == "Adonis (1957) says."
}

// `fits` and `other` are given names that the book may print for him.
table GivenName | listed: Str     | written: Str    | fits: Str        | other: Str {
  same          | "Najib"         | "Najib"         | "Najib"          | "Ahmad"
  alike         | "Najib"         | "Najib"         | "Naguib"         | "Nabil"
  by_initial    | "Muhammad"      | "M."            | "Mohamed"        | "Ahmad"
  to_initial    | "Najib"         | "Najib"         | "N."             | "A."
  longer        | "Najib Ibrahim" | "Najib Ibrahim" | "Naguib"         | "Ibrahim"
  shorter       | "Najib"         | "Najib"         | "Naguib Ibrahim" | "Ahmad Najib"
  prefixed      | "al-Tayyib"     | "al-Tayyib"     | "Tayeb"          | "Hasan"
  compound      | "Abd al-Aziz"   | "Abd al-Aziz"   | "Abdel Aziz"     | "Abd Allah"
}

test "whatever the family name becomes, a given name stays just if it fits the printed one" {
  (given, family) = (each(GivenName.all), each("Mahfouz", "Sabilji", "Abu Mahfouz"))
  (is_fitting, is_merged) = (each(true, false), each(true, false))
  print = "{family}, {if is_fitting { given.fits } else { given.other }}"
  (text, listed) = ("As {given.written} Mahfoud (1957, 4) says.", "Mahfoud, {given.listed}")
  revised = if is_merged {
    (own, kept) = (book(listed, "1957", "Sugar Street"), book(print, "1957", "Sugar Street"))
    revised_text(draft_of(text, [own], [kept], [[2, 1]]))
  } else {
    printed_as(text, listed, print)
  }

  names = if is_fitting { "{given.written} {family}" } else { copy family }
  expect revised == "As {names} (1957, 4) says."
}

test "what the printed family name has taken from a given name isn't repeated" {
  (written, listed, print, expected) = each(
    ("Nasr Abu Zayd", "Zayd, Nasr Abu", "Abu Zayd, Nasr", "Nasr Abu Zayd"),
    ("Gamal Abdel Nasser", "Nasser, Gamal Abdel", "Abd al-Nasir, Jamal", "Gamal Abd al-Nasir"),
    ("Ali Ahmad Said", "Said, Ali Ahmad", "Ahmad, Ali", "Ali Ahmad"),
    ("Husayn Taha", "Taha, Husayn", "Husayn, H.", "Husayn"),
    ("Mahmud Mahmoudh", "Mahmoudh, Mahmud", "Mahmud, Mahmud", "Mahmud Mahmud"),
    ("Ali b. Baz", "Baz, Ali", "Ibn Baz, Ali", "Ali Ibn Baz"),
  )

  expect printed_as("{written} (1957)", listed, print) == "{expected} (1957)"
}
