// A given name before a citation's family names gives way to the label's own, and isn't printed
// beside it. Otherwise it stays before its author, however the book spells his family name.
import ./drafts { answered, draft_of, queries, revised_text, with_list }
import ./reference { Reference }
import ./samples { book }
import ./words

fn poetry(author: Str) -> Reference { book(author, "1926", "Poetry") }

fn faith() -> Reference { book("Husayn, Ahmad", "1926", "Faith") }

test "the editor is asked before the label's initial replaces a word" {
  text = "So Taha Husayn (1926, 7) says. Thus Husayn (1926, 8) ends."
  draft = draft_of(text, [poetry("Husayn, T.")], [faith()])
  expect queries(draft) == "more_names [1]" and draft.review().queries[0].at == 16
  expect revised_text(answered(draft, [1]))
    == "So T. Husayn (1926, 7) says. Thus T. Husayn (1926, 8) ends."

  alone = draft_of(text, [poetry("Husayn, T.")])
  expect queries(alone) == "" and revised_text(alone) == text
}

test "a given name isn't doubled by a label that has it in a whole name" {
  draft = draft_of("Taha Husayn (1926)", [poetry("Husayn, T.")], [poetry("Taha Husayn")], [[2, 1]])
  expect revised_text(draft) == "Taha Husayn (1926)"
}

// A given name as a text, a list and a label may have it.
table GivenName | written: Str   | initial: Str | spelled: Str {
  plain         | "Tawfiq"       | "T."         | "Tawfiq"
  respelled     | "Tewfik"       | "T."         | "Tawfiq"
  accented      | "Ṭāhā"         | "T."         | "Taha"
  two_names     | "Taha Husni"   | "T."         | "Taha"
  with_initial  | "Taha H."      | "T."         | "Taha"
  prefixed      | "al-Tayyib"    | "T."         | "Tayyib"
  hyphenated    | "Jean-Paul"    | "J."         | "Jean-Paul"
  compound      | "ʿAbd al-Aziz" | "A."         | "ʿAbd al-Aziz"
}

type Listing = by_initial | without_given
type Kept = initial | spelled | whole_initial | whole_spelled

table Lead | text: Str {
  nothing  | ""
  opener   | "Thus "
  title    | "So says Professor "
  bracket  | "It is so (see "
}

test "once she has answered, the label stands in place of the written name, and all else stays" {
  (given, listed, kept, lead) =
    (each(GivenName.all), each(Listing.all), each(Kept.all), each(Lead.all))
  printed = if kept is :initial | :whole_initial { given.initial } else { given.spelled }
  own = poetry(if listed is :by_initial { "Salih, {given.initial}" } else { "Salih" })
  entry = poetry(if kept is :initial | :spelled { "Salih, {printed}" } else { "{printed} Salih" })
  text = "{lead.text}{given.written} Salih (1926, 4)"
  var draft = draft_of(text, [own], [entry, book("Salih, Fakhri", "1926", "Faith")], [[2, 1]])

  // A word goes unasked only if the label has that very word.
  if queries(draft) == "" {
    expect words.fold(printed).ends_with(words.fold(given.written).trim_prefix("al"))
  } else {
    expect queries(draft) == "more_names [1]"
    draft = answered(draft, [1])
  }

  name = if given is :prefixed and printed == "Tayyib" { given.written } else { printed }
  expect revised_text(draft) == "{lead.text}{name} Salih (1926, 4)"
}

test "just the nearest word with the label's initial gives way, and what follows it" {
  (text, expected) = each(
    ("Today Taha Husayn (1926)", "Today T. Husayn (1926)"),
    ("Taha Husayn's 1926 book", "T. Husayn's 1926 book"),
    ("(Taha Husayn1926)", "(T. Husayn 1926)"),
    ("(Taha Husayn, T. 1926)", "(T. Husayn 1926)"),
  )

  draft = draft_of(text, [poetry("Husayn, T.")], [faith()])
  expect queries(draft) == "more_names [1]"
  expect revised_text(answered(draft, [1])) == expected
  expect revised_text(answered(draft, [none])) == text
}

test "she isn't asked about a word before the author's own initial, or a comma" {
  text =
    each("Tellingly T. Husayn (1926)", "Tellingly, T. Husayn (1926)", "Tellingly, Husayn (1926)")
  expect revised_text(draft_of(text, [poetry("Husayn, T.")], [faith()]))
    .ends_with(" T. Husayn (1926)")
}

test "the word gives way only to the namesake whose initial it has" {
  draft = draft_of("Taha Husayn (1926)", [poetry("Husayn, T."), faith()])
  expect queries(draft) == "more_names [1, 2]"
  expect revised_text(answered(draft, [1])) == "T. Husayn (1926)"
  expect revised_text(answered(draft, [2])) == "Taha Ahmad Husayn (1926)"
}

test "a given name's prefix is kept by a label that has it in a whole name" {
  draft = draft_of(
    "as al-Tayyib Salih (1926)",
    [poetry("Salih, Tayyib")],
    [poetry("Tayyib Salih")],
    [[2, 1]],
  )
  expect revised_text(draft) == "as al-Tayyib Salih (1926)"
}

test "a word of a person's print isn't doubled, however the chapter spells or splits the name" {
  (text, listed, print, asked, expected) = each(
    ("Taha Hussein (1926)", "Hussein, T.", "Taha Husayn", "", "Taha Husayn (1926)"),
    ("Taha Hussein (1926)", "Hussein", "Taha Husayn", "more_names [1]", "Taha Husayn (1926)"),
    ("Taha Hussein (1926)", "Hussein, T.", "T. Husayn", "more_names [1]", "T. Husayn (1926)"),
    (
      "Tewfik Hakeem (1926)",
      "Hakeem, T.",
      "Tawfiq al-Hakim",
      "more_names [1]",
      "Tawfiq al-Hakim (1926)",
    ),
    ("Husayn Taha (1926)", "Taha, H.", "Husayn, Taha", "", "Husayn (1926)"),
    (
      "Nasr Abu Zayd (1926)",
      "Zayd, N.",
      "Abu Zayd, Nasr",
      "more_names [1]",
      "Nasr Abu Zayd (1926)",
    ),
    ("Ali Said (1926)", "Said, Ali Ahmad", "Adonis", "", "Adonis (1926)"),
    ("Tellingly Hussein (1926)", "Hussein, T.", "Taha Husayn", "", "Tellingly Taha Husayn (1926)"),
  )

  draft = with_list(draft_of(text, [poetry(listed)]), ["{print} = {listed}"])
  expect queries(draft) == asked
  expect revised_text(if asked == "" { draft } else { answered(draft, [1]) }) == expected
}

test "a given name before the family name isn't printed beside the label's own" {
  (listed, kept, written) = each(
    ("Taha", "Taha", "Taha H. Husayn"),
    ("Taha", "Taha", "Taha Husni Husayn"),
    ("T.", "T.", "T. H. Husayn"),
    ("T.", "Taha", "T. H. Husayn"),
    ("T.", "Taha Husni", "Taha Husayn"),
    ("Taha", "Taha", "Taha Husayn, T."),
  )

  others = [book("Husayn, {kept}", "1926", "Poetry"), faith()]
  var draft =
    draft_of("(see {written} 1926)", [book("Husayn, {listed}", "1926", "Poetry")], others, [[2, 1]])
  if queries(draft) != "" { draft = answered(draft, [1]) }
  expect revised_text(draft) == "(see {kept} Husayn 1926)"
}

test "a word that only begins with the listed initial stays, unless the label has that initial" {
  (text, list) = ("Tellingly Husayn (1926)", [book("Husayn, T.", "1926", "Poetry")])
  expect revised_text(draft_of(text, list, [poetry("Husayn, Taha"), faith()], [[2, 1]]))
    == "Tellingly Taha Husayn (1926)"
  expect queries(draft_of(text, list, [faith()])) == "more_names [1]"
}

test "a given name that the list doesn't have isn't printed beside the label's own" {
  (listed, written) = each(("Mahfuz", "Naguib"), ("Mahfuz, Naguib", "Najib"))
  others = [book("Mahfuz, Naguib", "1956", "Walk"), book("Mahfuz, Ahmad", "1956", "Hope")]
  draft = draft_of("as {written} Mahfuz (1956)", [book(listed, "1956", "Walk")], others, [[2, 1]])
  expect revised_text(answered(draft, [1])) == "as Naguib Mahfuz (1956)"
}

table Spelling | printed: Str    | written: Str {
  same         | "Tawfiq"        | "Tawfiq"
  respelled    | "Tawfiq"        | "Tewfik"
  initial      | "Tawfiq"        | "T."
  first_of_two | "Tawfiq Ismail" | "Tawfiq"
  compound     | "Abd al-Rahman" | "Abdel Rahman"
}

table Article | text: Str {
  bare        | ""
  hyphen      | "al-"
  space       | "al "
  capital     | "El "
  dash        | "al–"
}

test "a name that's rewritten is its label's and no more, and the prose before it stays" (
  given: Spelling,
  article: Article,
  is_given_listed: Bool,
) {
  prose = each("See ", "So says Professor ", "It is just as ")
  kept = book("al-Hakim, {given.printed}", "1933", "Return")
  own = if is_given_listed { kept } else { book("Hakim", "1933", "Return") }
  var draft = draft_of(
    "{prose}{given.written} {article.text}Hakim 1933.",
    [own],
    [kept, book("al-Hakim, Yusuf", "1933", "Syria")],
    [[2, 1]],
  )

  // Only a prefix that the style doesn't have may leave her with the chapter to correct.
  if draft.review().queries is [query] {
    if query.candidates.is_empty() and article is not :bare | :hyphen { return }
    draft = answered(draft, [1])
  }

  expect revised_text(draft) == "{prose}{given.printed} al-Hakim 1933."
}

test "a given name stays before its own author, however the entry spells him, and before no other" {
  (kept, text) = each(
    ("Mahfouz, Naguib; Mahfuzi", "by Naguib Mahfouz and Mahfuzi (1957)"),
    ("Mahfuzi; Mahfuz, Naguib", "by Mahfuzi and Mahfuz (1957)"),
  )

  (own, other) = (book("Mahfuz, Naguib; Mahfuzi", "1957", "Talks"), book(kept, "1957", "Talks"))
  expect revised_text(draft_of("by Naguib Mahfuz and Mahfuzi (1957)", [own], [other], [[2, 1]]))
    == text
}

fn printed_as(text: Str, listed: Str, print: Str) -> Text {
  draft = draft_of(text, [book(listed, "1957", "Sugar Street")])
  revised_text(with_list(draft, ["{print} = {listed}"]))
}

test "a given name stays if it's the printed one, and goes with a pen name" {
  expect printed_as("Najib Mahfoud (1957) says.", "Mahfoud, Najib", "Mahfouz, Naguib")
    == "Najib Mahfouz (1957) says."
  expect printed_as("Ali Ahmad Said (1957) says.", "Said, Ali Ahmad", "Adonis")
    == "Adonis (1957) says."
}

// `fits` and `other` are given names that the book may print for him.
table Reprinted | listed: Str     | written: Str    | fits: Str        | other: Str {
  same          | "Najib"         | "Najib"         | "Najib"          | "Ahmad"
  alike         | "Najib"         | "Najib"         | "Naguib"         | "Nabil"
  by_initial    | "Muhammad"      | "M."            | "Mohamed"        | "Ahmad"
  to_initial    | "Najib"         | "Najib"         | "N."             | "A."
  longer        | "Najib Ibrahim" | "Najib Ibrahim" | "Naguib"         | "Ibrahim"
  shorter       | "Najib"         | "Najib"         | "Naguib Ibrahim" | "Ahmad Najib"
  prefixed      | "al-Tayyib"     | "al-Tayyib"     | "Tayeb"          | "Hasan"
  compound      | "Abd al-Aziz"   | "Abd al-Aziz"   | "Abdel Aziz"     | "Abd Allah"
}

test "whatever the family name becomes, a given name stays just if it fits the printed one" {
  (given, family) = (each(Reprinted.all), each("Mahfouz", "Sabilji", "Abu Mahfouz"))
  (is_fitting, is_merged) = (each(true, false), each(true, false))
  print = "{family}, {if is_fitting { given.fits } else { given.other }}"
  (text, listed) = ("As {given.written} Mahfoud (1957, 4) says.", "Mahfoud, {given.listed}")
  revised = if is_merged {
    (own, kept) = (book(listed, "1957", "Sugar Street"), book(print, "1957", "Sugar Street"))
    revised_text(draft_of(text, [own], [kept], [[2, 1]]))
  } else {
    printed_as(text, listed, print)
  }

  names = if is_fitting { "{given.written} {family}" } else { copy family }
  expect revised == "As {names} (1957, 4) says."
}

test "what the printed family name has taken from a given name isn't repeated" {
  (written, listed, print, expected) = each(
    ("Nasr Abu Zayd", "Zayd, Nasr Abu", "Abu Zayd, Nasr", "Nasr Abu Zayd"),
    ("Gamal Abdel Nasser", "Nasser, Gamal Abdel", "Abd al-Nasir, Jamal", "Gamal Abd al-Nasir"),
    ("Ali Ahmad Said", "Said, Ali Ahmad", "Ahmad, Ali", "Ali Ahmad"),
    ("Husayn Taha", "Taha, Husayn", "Husayn, H.", "Husayn"),
    ("Mahmud Mahmoudh", "Mahmoudh, Mahmud", "Mahmud, Mahmud", "Mahmud Mahmud"),
    ("Ali b. Baz", "Baz, Ali", "Ibn Baz, Ali", "Ali Ibn Baz"),
  )

  expect printed_as("{written} (1957)", listed, print) == "{expected} (1957)"
}
