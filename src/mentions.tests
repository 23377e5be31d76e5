import ./samples { book, house, numbered }

fn index() -> NameIndex {
  authors = [
    "Mahfuz", "al-Jabarti", "Zayd", "Abu Zayd", "Said", "Said; Amin", "Said; Nour; Zaki", "ʿAbduh",
    "hooks",
  ]
  NameIndex(numbered(authors.map(names => book(names, "1956", "Title"))), house())
}

// Returns the names that `text` ends with, and the id of the reference that they cite.
fn mention(text: Str) -> Text {
  found = index().mention_ending(words.tokens(text)) else return "none"
  "{text.slice(found.start, found.end) else "?"}={found.citables[0].id}"
}

expect mention("as Maḥfūẓ") == "Maḥfūẓ=1"
expect mention("see El-Gabarti") == "El-Gabarti=2"
expect mention("as Said") == "Said=5"
expect mention("bell hooks") == "hooks=9"

test "the longest names are the ones that count" {
  expect mention("Nasr Abu Zayd") == "Abu Zayd=4"
  expect mention("Said & Amin") == "Said & Amin=6"
  expect mention("Said et al.") == "Said et al.=7"
  expect mention("Said, Nour,\nand Zaki") == "Said, Nour,\nand Zaki=7"
}

test "a quote is part of a name only if the list has an ayn there" {
  expect mention("of ‘Abduh") == "‘Abduh=8"
  expect mention("of ‘Said’") == "Said=5"
}

test "other words aren't names" {
  expect mention(each("", "he said", "Ibn-Zayd", "of Said.", "Amin", "Said et")) == "none"
}

fn given(before: Str, listed: Str) -> Text {
  found = index().given_ending(words.tokens(before), listed) else return "none"
  "{before.slice(found.start, before.size) else "?"}{if found.is_sure { "sure" } else { "unsure" }}"
}

test "a given name is recognized in full, in part or by its initials" {
  expect given("As Najib ", "Naguib") == "Najib sure"
  expect given("(E. W. ", "Edward William") == "E. W. sure"
  expect given("Professor Edward ", "Edward W.") == "Edward sure"
  expect given("of Abdel Rahman ", "ʿAbd al-Rahman") == "Abdel Rahman sure"
  expect given("of Muhammad Husayn ", "M.") == "Muhammad Husayn unsure"
}

test "other words aren't a given name" {
  expect given(each("As ", "and ", "a ", "Ahmad. ", "Ahmad, ", "T. ", ""), "A.") == "none"
}
