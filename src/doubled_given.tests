// A label's given name isn't printed after the one that a chapter's author wrote.
import ./drafts { answered, draft_of, queries, revised_text, with_list }
import ./reference { Reference }
import ./samples { book }
import ./words

fn poetry(author: Str) -> Reference { book(author, "1926", "Poetry") }

fn faith() -> Reference { book("Husayn, Ahmad", "1926", "Faith") }

test "the editor is asked before the label's initial replaces a word" {
  text = "So Taha Husayn (1926, 7) says. Thus Husayn (1926, 8) ends."
  draft = draft_of(text, [poetry("Husayn, T.")], [faith()])
  expect queries(draft) == "more_names [1]" and draft.review().queries[0].at == 16
  expect revised_text(answered(draft, [1]))
    == "So T. Husayn (1926, 7) says. Thus T. Husayn (1926, 8) ends."

  alone = draft_of(text, [poetry("Husayn, T.")])
  expect queries(alone) == "" and revised_text(alone) == text
}

test "a given name isn't doubled by a label that has it in a whole name" {
  draft = draft_of("Taha Husayn (1926)", [poetry("Husayn, T.")], [poetry("Taha Husayn")], [[2, 1]])
  expect revised_text(draft) == "Taha Husayn (1926)"
}

// A given name as a text, a list and a label may have it.
table GivenName | written: Str   | initial: Str | spelled: Str {
  plain         | "Tawfiq"       | "T."         | "Tawfiq"
  respelled     | "Tewfik"       | "T."         | "Tawfiq"
  accented      | "Ṭāhā"         | "T."         | "Taha"
  two_names     | "Taha Husni"   | "T."         | "Taha"
  with_initial  | "Taha H."      | "T."         | "Taha"
  prefixed      | "al-Tayyib"    | "T."         | "Tayyib"
  hyphenated    | "Jean-Paul"    | "J."         | "Jean-Paul"
  compound      | "ʿAbd al-Aziz" | "A."         | "ʿAbd al-Aziz"
}

type Listed = by_initial | without_given
type Kept = initial | spelled | whole_initial | whole_spelled

table Lead | text: Str {
  nothing  | ""
  opener   | "Thus "
  title    | "So says Professor "
  bracket  | "It is so (see "
}

test "once she has answered, the label stands in place of the written name, and all else stays" {
  (given, listed, kept, lead) =
    (each(GivenName.all), each(Listed.all), each(Kept.all), each(Lead.all))
  printed = if kept is :initial | :whole_initial { given.initial } else { given.spelled }
  own = poetry(if listed is :by_initial { "Salih, {given.initial}" } else { "Salih" })
  entry = poetry(if kept is :initial | :spelled { "Salih, {printed}" } else { "{printed} Salih" })
  text = "{lead.text}{given.written} Salih (1926, 4)"
  var draft = draft_of(text, [own], [entry, book("Salih, Fakhri", "1926", "Faith")], [[2, 1]])

  // A word goes unasked only if the label has that very word.
  if queries(draft) == "" {
    expect words.fold(printed).ends_with(words.fold(given.written).trim_prefix("al"))
  } else {
    expect queries(draft) == "more_names [1]"
    draft = answered(draft, [1])
  }

  name = if given is :prefixed and printed == "Tayyib" { given.written } else { printed }
  expect revised_text(draft) == "{lead.text}{name} Salih (1926, 4)"
}

test "just the nearest word with the label's initial gives way, and what follows it" {
  (text, expected) = each(
    ("Today Taha Husayn (1926)", "Today T. Husayn (1926)"),
    ("Taha Husayn's 1926 book", "T. Husayn's 1926 book"),
    ("(Taha Husayn1926)", "(T. Husayn 1926)"),
    ("(Taha Husayn, T. 1926)", "(T. Husayn 1926)"),
  )

  draft = draft_of(text, [poetry("Husayn, T.")], [faith()])
  expect queries(draft) == "more_names [1]"
  expect revised_text(answered(draft, [1])) == expected
  expect revised_text(answered(draft, [none])) == text
}

test "she isn't asked about a word before the author's own initial, or a comma" {
  text =
    each("Tellingly T. Husayn (1926)", "Tellingly, T. Husayn (1926)", "Tellingly, Husayn (1926)")
  expect revised_text(draft_of(text, [poetry("Husayn, T.")], [faith()]))
    .ends_with(" T. Husayn (1926)")
}

test "the word gives way only to the namesake whose initial it has" {
  draft = draft_of("Taha Husayn (1926)", [poetry("Husayn, T."), faith()])
  expect queries(draft) == "more_names [1, 2]"
  expect revised_text(answered(draft, [1])) == "T. Husayn (1926)"
  expect revised_text(answered(draft, [2])) == "Taha Ahmad Husayn (1926)"
}

test "a given name's prefix is kept by a label that has it in a whole name" {
  draft = draft_of(
    "as al-Tayyib Salih (1926)",
    [poetry("Salih, Tayyib")],
    [poetry("Tayyib Salih")],
    [[2, 1]],
  )
  expect revised_text(draft) == "as al-Tayyib Salih (1926)"
}

test "a word of a person's print isn't doubled, however the chapter spells or splits the name" {
  (text, listed, print, asked, expected) = each(
    ("Taha Hussein (1926)", "Hussein, T.", "Taha Husayn", "", "Taha Husayn (1926)"),
    ("Taha Hussein (1926)", "Hussein", "Taha Husayn", "more_names [1]", "Taha Husayn (1926)"),
    ("Taha Hussein (1926)", "Hussein, T.", "T. Husayn", "more_names [1]", "T. Husayn (1926)"),
    (
      "Tewfik Hakeem (1926)",
      "Hakeem, T.",
      "Tawfiq al-Hakim",
      "more_names [1]",
      "Tawfiq al-Hakim (1926)",
    ),
    ("Husayn Taha (1926)", "Taha, H.", "Husayn, Taha", "", "Husayn (1926)"),
    (
      "Nasr Abu Zayd (1926)",
      "Zayd, N.",
      "Abu Zayd, Nasr",
      "more_names [1]",
      "Nasr Abu Zayd (1926)",
    ),
    ("Ali Said (1926)", "Said, Ali Ahmad", "Adonis", "", "Adonis (1926)"),
    ("Tellingly Hussein (1926)", "Hussein, T.", "Taha Husayn", "", "Tellingly Taha Husayn (1926)"),
  )

  draft = with_list(draft_of(text, [poetry(listed)]), ["{print} = {listed}"])
  expect queries(draft) == asked
  expect revised_text(if asked == "" { draft } else { answered(draft, [1]) }) == expected
}
