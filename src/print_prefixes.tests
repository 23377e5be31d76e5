import ./samples { house, people }

fn lent(written: Str, print: Str) -> Text {
  name = lent_to(people(print)[0].filed(house()), people(written)[0].filed(house()), house())
  if name.given.is_empty() { name.family } else { "{name.family}, {name.given}" }
}

test "a prefix goes to a spelling of its own word, wherever the names are split" {
  (written, print, expected) = each(
    ("el-Tahtaoui, R.", "Tahtawi, Rifaa", "el-Tahtawi, Rifaa"),
    ("Gabarti, A. al-", "Jabarti", "al-Jabarti"),
    ("Tewfik El Hakeem", "Hakim, Tawfiq", "El Hakim, Tawfiq"),
    ("al-Hakim, T.", "Tawfiq Hakim", "Tawfiq al-Hakim"),
    ("al-Hakim, A.", "Hakim, Ali", "al-Hakim, Ali"),
    ("al-Tayyib al-Salih", "Saleh, Tayeb", "al-Saleh, al-Tayeb"),
    ("Athir, Ibn al-", "Ebn Atheer", "Ebn al-Atheer"),
    ("al-ʿAqqad, Abbas", "ʿAkkad, Abbas", "al-ʿAkkad, Abbas"),
    ("al-Abdel Rahman", "Abdurrahman", "al-Abdurrahman"),
    ("al-Hussain, Hassan", "Husayn, Hasan", "al-Husayn, Hasan"),
    ("Hussain, al-Hassan", "Husayn, Hasan", "Husayn, al-Hasan"),
  )

  expect lent(written, print) == expected
}

test "a prefix isn't doubled, or put on another name" {
  (written, print) = each(
    ("el-Tahtaoui, R.", "al-Tahtawi, Rifaa"),
    ("al-Shafii, M.", "ash-Shafii, Muhammad"),
    ("al-Gabarti, A.", "al Jabarti"),
    ("El Baradei, M.", "ElBaradei, Mohamed"),
    ("Gamal Abd al-Nasir", "Nasser, Gamal Abdel"),
    ("al-Said, Ali Ahmad", "Adonis"),
    ("al-Hasan, Ali", "Zaki, Husayn"),
    ("Salih, al-Tayyib", "Salih, T."),
    ("Husayn, al-Hasan", "Husayn, H."),
    ("al-Hasan Hussain", "Husayn, H."),
    ("Zaki, Abd al-Aziz", "Zaki, Abd Allah"),
  )

  expect lent(written, print) == print
}

test "any two names give one that has the print's key, and takes nothing more from them" (
  written: List<Part>,
  print: List<Part>,
) {
  (from, to) = (name_of(written), name_of(print))
  once = lent_to(to, from, house())
  expect house().key(once.family) == house().key(to.family)
  expect house().key(once.given) == house().key(to.given)
  expect lent_to(once, from, house()) == once
}

table Stem | text: Str {
  hasan    | "Hasan"
  husayn   | "Husayn"
  hussein  | "Hussein"
  initial  | "H."
  ayn      | "'Ali"
  abd      | "Abd"
  abdel    | "Abdel"
  rahman   | "Rahman"
}

data Part { stem: Stem, has_prefix: Bool, is_given: Bool }

fn name_of(parts: [Part]) -> FiledName {
  FiledName {
    family: text_of(parts.filter(part => not part.is_given)),
    given: text_of(parts.filter(part => part.is_given)),
  }
}

fn text_of(parts: [Part]) -> Text {
  parts.map(part => "{if part.has_prefix { "al-" } else { "" }}{part.stem.text}").join(" ")
}
