import ./drafts { draft_of, entries, queries, revised_text }
import ./editions { editions_of }
import ./reference { Reference }
import ./rulings { Ruling }
import ./samples { book, house, mahfouz_json, numbered, people }

fn printed(references: [Reference], works: [List<Int>] = []) -> Text {
  listed = numbered(references)
  var rulings = Rulings()
  rulings.record(Ruling { works }, editions_of(listed, house()))
  Bibliography(listed, rulings, house()).entries.map(entry => entry.text).join("\n")
}

test "prefixes are ignored for sorting, and printed in full" {
  references = [
    book("El Saadawi, Nawal", "1975", "Woman at Point Zero"),
    book("Ibrahim, Sonallah", "1992", "Zaat"),
    book("al-Gabarti, Abdel Rahman", "1880", "ʿAjaʾib al-Athar"),
    book("Khouri, Mounah", "1971", "Poetry"),
    book("ʿAbduh, Muhammad", "1897", "Risalat al-Tawhid"),
    book("Alami, Musa", "1949", "The Lesson"),
  ]

  expect printed(references) == `
    ʿAbduh, Muhammad. 1897. Risalat al-Tawhid.
    Alami, Musa. 1949. The Lesson.
    Ibrahim, Sonallah. 1992. Zaat.
    al-Jabarti, ʿAbd al-Rahman. 1880. ʿAjaʾib al-Athar.
    Khouri, Mounah. 1971. Poetry.
    El Saadawi, Nawal. 1975. Woman at Point Zero.
    `
}

test "an author's works are in one spelling, by year and then title, with letters to match" {
  references = [
    book("Haykal, Mohamed", "n.d.", "Letters"),
    book("Haykal, Muhammad; Amin", "1900", "Essays"),
    book("Haykal, Muḥammad", "1914a", "Zaynab"),
    book("Haykal, Muhammad", "1914b", "al-Qissa"),
    book("Haykal, Muhammad", "1914", "The Diary"),
  ]

  expect printed(references) == `
    Haykal, Mohamed. 1914a. The Diary.
    Haykal, Mohamed. 1914b. al-Qissa.
    Haykal, Mohamed. 1914c. Zaynab.
    Haykal, Mohamed. n.d. Letters.
    Haykal, Mohamed, and Amin. 1900. Essays.
    `
}

test "merged references are printed as the kept one, which can't lose the other's prefix" {
  references = [
    book("al-Hakim, T.", "1933", "Awdat al-Ruh"),
    book("Hakim, Tawfiq", "1933", "ʿAwdat al-Rūḥ"),
  ]
  expect printed(references, [[2, 1]]) == "al-Hakim, Tawfiq. 1933. ʿAwdat al-Rūḥ."
}

test "identical references stay apart until the editor merges them" {
  work = book("Said", "1978", "Orientalism")
  expect printed([work, work]) == "Said. 1978a. Orientalism.\nSaid. 1978b. Orientalism."
}

test "every detail is printed" {
  novel = Reference {
    ..book("Mahfuz, Najib", "1990", "Palace\nWalk"),
    volume: "1",
    edition: "2nd",
    editors: people("Allen, Roger"),
    translators: people("Hutchins, William; Kenny, Olive"),
    language: "English",
    place: "Cairo",
    publisher: "AUC Press",
    note: "With a preface",
  }

  article = Reference {
    ..book("Nour, A.; Zaki, B.; Amin, C.", "2001", "Whose Cairo?"),
    container: "Alif",
    volume: "21",
    pages: "7–30",
  }

  expect printed([novel, article]) == `
    Mahfouz, Naguib. 1990. Palace Walk. Vol. 1. Edited by Roger Allen. Translated by William Hutchins and Olive Kenny. 2nd ed. In English. Cairo: AUC Press. With a preface.
    Nour, A., B. Zaki, and C. Amin. 2001. Whose Cairo? Alif 21: 7–30.
    `
}

test "an edition or a volume gets its word only if it lacks one, and pages need no volume" {
  list = [
    Reference { ..book("Said, Edward", "1978", "Orientalism"), edition: "2" },
    Reference {
      ..book("Said, Edward", "1979", "Beginnings"),
      edition: "Second edition",
      volume: "3",
    },
    Reference { ..book("Said, Edward", "1980", "Islam"), container: "Alif", pages: "7–30" },
  ]

  expect entries(draft_of("", list, sheet: mahfouz_json)) == `
    Said, Edward. 1978. Orientalism. Edition 2.
    Said, Edward. 1979. Beginnings. Vol. 3. Second edition.
    Said, Edward. 1980. Islam. Alif: 7–30.
    `
}

test "forthcoming works come between dated and undated ones, and are lettered by title" {
  list = [
    book("Said, Edward", "forthcoming-a", "Zahra"),
    book("Said, Edward", "forthcoming-b", "Essays"),
    book("Said, Edward", "n.d.", "Notes"),
    book("Said, Edward", "1978", "Orientalism"),
  ]

  draft = draft_of("(Said forthcoming-a, 4; Said forthcoming-b)", list, sheet: mahfouz_json)
  expect queries(draft) == ""
  expect revised_text(draft) == "(Said forthcoming-b, 4; Said forthcoming-a)"
  expect draft.bibliography().entries.map(entry => entry.label)
    == ["Said 1978", "Said forthcoming-a", "Said forthcoming-b", "Said n.d."]
}

test "an entry names all of four authors, and each short form of them is cited as et al." {
  list = [book("Said, Edward; Amin, Samir; Zaki, Mona; Nour, Ali", "1978", "Talks")]
  draft =
    draft_of("(Said, Amin, et al. 1978, 4; Said and others 1978, 5)", list, sheet: mahfouz_json)
  expect queries(draft) == ""
  expect revised_text(draft) == "(Said et al. 1978, 4; Said et al. 1978, 5)"
  expect entries(draft) == "Said, Edward, Samir Amin, Mona Zaki, and Ali Nour. 1978. Talks."
}

test "a title's article is ignored inside quotation marks too" {
  references = [book("Said", "1978", "Islam"), book("Said", "1978", "“The Empire” Again")]
  expect printed(references) == "Said. 1978a. “The Empire” Again.\nSaid. 1978b. Islam."
}

test "a title is sorted by its first word that counts, whatever comes before that" {
  opening = each("", " ", "“", "\"", "‘", "*", "[")
  lead = each("", "The ", "the\u{a0}", "A ", "An\n", "al-", "The al-")
  (early, late) = each(("Days", "Zaynab"), ("Banat", "Cairo"))
  for titles in [["{opening}{lead}{early}", late], [early, "{opening}{lead}{late}"]] {
    references = titles.reversed().map(title => book("Said", "1978", title))
    expect printed(references).cut('\n').0.contains(early)
  }
}
