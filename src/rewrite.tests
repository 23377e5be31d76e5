import ./answers { Answer }
import ./changes { OpenQuery }
import ./editions { editions_of }
import ./reference { Reference }
import ./rulings { Ruling, Rulings }
import ./samples { book, house, numbered }

// The chapter's list has references 1 to 5, and other chapters have the rest.
fn references() -> List<Reference> {
  [
    book("Mahfuz, Najib", "1956a", "Stories"),
    book("Mahfuz, Najib", "1956b", "Palace Walk"),
    book("al-Gabarti", "1880", "Chronicle"),
    book("Hussein, Taha", "1926", "Poetry"),
    book("Zaki, Mona; Amin", "2001", "Cairo"),
    book("Mahfouz, Naguib", "1956", "Essays"),
    book("Husayn, Ahmad", "1926", "Speeches"),
    book("Amin; Zaki, Mona", "2001", "Cairo"),
  ]
}

// `choices` answers the queries in order.
fn revised(text: Str, works: [List<Int>] = [[8, 5]], choices: [Int?] = []) -> Text {
  listed = numbered(references())
  var rulings = Rulings()
  rulings.record(Ruling { works }, editions_of(listed, house()))

  var chapter = Chapter {
    title: "",
    author: "",
    text,
    references: listed[..5],
    bytes: 0,
    version: 1,
  }

  bibliography = Bibliography(listed, rulings, house())
  queries = chapter.citations(bibliography, house()).filter(citation => citation.doubt is not none)
  for at, reference in choices {
    chapter.answers[queries[at].date.start] = Answer.to(queries[at], reference)
  }

  revise(chapter, bibliography, house()).text
}

test "a chapter's own letters give way to the volume's, and its pages stay" {
  expect revised("(Mahfuz 1956a, 12–14; Maḥfūẓ, 1956b: 1956)")
    == "(Mahfouz 1956c, 12–14; Mahfouz, 1956b: 1956)"
  expect revised("Najib Mahfuz's (1956a, b) work") == "Najib Mahfouz's (1956c, 1956b) work"
}

test "a prefix is printed in full, with a capital at the start of a sentence" {
  expect revised("Yes. Al-Gabarti (1880) and (Gabarti 1880)")
    == "Yes. Al-Jabarti (1880) and (al-Jabarti 1880)"
  before = each("cf. ", "as\n", "(e.g. ")
  expect revised("{before}Gabarti 1880.") == "{before}al-Jabarti 1880."
  expect revised("Cairo\n\nGabarti (1880)") == "Cairo\n\nAl-Jabarti (1880)"
}

test "a namesake in another chapter adds the given name, once" {
  expect revised("(Hussein 1926; T. Hussein 1926)") == "(Taha Husayn 1926; Taha Husayn 1926)"
  expect revised("as Taha Hussein (1926, 3)") == "as Taha Husayn (1926, 3)"
}

test "a given name isn't left before another author's family name" {
  expect revised("by Mona Zaki & Amin (2001)") == "by Amin and Zaki (2001)"
}

test "a year gets names if it has none, or if those before it no longer fit" {
  expect revised("He says so (1880, 4).", choices: [3]) == "He says so (al-Jabarti 1880, 4)."

  listed = numbered([
    book("Said", "1978", "Orientalism"),
    book("Said", "1980", "Essays"),
    book("Said; Amin", "1980", "Essays"),
  ])
  var rulings = Rulings()
  rulings.record(Ruling { works: [[3, 2]] }, editions_of(listed, house()))
  chapter = Chapter {
    title: "",
    author: "",
    text: "(Said 1978; 1980; 1978)",
    references: listed[..2],
    bytes: 0,
    version: 1,
  }

  expect revise(chapter, Bibliography(listed, rulings, house()), house()).text
    == "(Said 1978; Said and Amin 1980; Said 1978)"
}

test "a query has to be answered, and what's no citation is left alone" {
  expect revised("(Mahfuz 1956a, 1956)") fails OpenQuery {}
  expect revised("(Mahfuz 1956a, 1956)", choices: [none]) == "(Mahfouz 1956c, 1956)"
  expect revised("(Mahfuz 1956a, 1956)", choices: [2]) == "(Mahfouz 1956c, 1956b)"
}
