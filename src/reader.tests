import ./samples { book, house, numbered }

fn listed() -> List<Listed> {
  numbered([
    book("Mahfuz, Najib", "1956a", "Palace Walk"),
    book("Mahfuz, Najib", "1956b", "Stories"),
    book("Mahfuz, Najib", "1957", "Sugar Street"),
    book("Said, Edward", "1978", "Orientalism"),
    book("Husayn, Taha", "1926", "Poetry"),
    book("Husayn, Ahmad", "1926", "Speeches"),
    book("al-Jabarti", "n.d.", "Chronicle"),
    book("Nour; Zaki; Amin", "1377/1958", "Letters"),
    book("May, Karl", "1892", "Desert"),
  ])
}

// Gives each citation's candidates, and any doubt.
fn cited(text: Str) -> Text {
  find(text, listed(), house(), _ => false)
    .map(citation => {
      ids = citation.candidates.map(id => "{id}").join("/")
      if citation.doubt is some(doubt) { "{ids}?{doubt.name}" } else { ids }
    })
    .join(" ")
}

test "a citation is found in each of its usual forms" {
  text = each(
    "(Said 1978)",
    "(see Said, 1978, pp. 12–14)",
    "As Said (1978: 12) says",
    "Edward Said's (1978) book",
    "See Said 1978, 12.",
    "[E. Said\n1978]",
    "(Said [1977] 1978, 3)",
    "Said ([1977] 1978)",
    "(Said 1978 [1977])",
    "(Said, ed. 1978)",
    "See Said, ed., 1978, 12.",
    "Said, ed. (1978)",
    "Said (ed. 1978)",
    "Said (ed.) (1978)",
  )

  expect cited(text) == "4"
}

expect cited("(Maḥfūẓ 1956b, 3; El-Gabarti n.d.; Nour et al. 1377/1958)") == "2 7 8"
expect cited("(Nour et al., eds. 1377/1958)") == "8"
expect cited("(2nd ed. 1978) (in the ed. 1978)") == "4?no_names 4?no_names"
expect cited("Said (1978) and Mahfouz (1957)") == "4 3"
expect cited("Taha Hussein (1926) and (A. Husayn 1926)") == "5 6"

test "one author's further years are citations too" {
  expect cited("(Mahfuz 1957, 12; 1956a, xii; see also 1956b)") == "3 1 2"
  expect cited("Mahfuz (1956a, 1956b)") == "1 2"
  expect cited(each("(Mahfuz 1956a, b)", "(Mahfuz 1956a/1956b)", "See Mahfuz 1956a, b. It"))
    == "1 2"
  expect cited("(Mahfuz 1956a and 1957)") == "1 3"
}

test "a page that looks like a year is left alone, or asked about" {
  pages = each(
    ": 1957",
    ", p. 1957",
    ", pp. 1956–57",
    ", 998–1957",
    ", 1204",
    ", 1204–36",
    ", v",
    "; e.g. here",
    ", c. 12",
  )
  expect cited("(Mahfuz 1956a{pages})") == "1"
  expect cited("(Mahfuz 1956a, 1957)") == "1 3?year_or_page"
  expect cited("(Mahfuz 1956a: 12 and 1957)") == "1 3?year_or_page"
}

test "a citation that isn't plain has a doubt" {
  expect cited("(Mahfuz 1956)") == "1/2?ambiguous"
  expect cited("(Said 1978a)") == "4?ambiguous"
  expect cited("(Mahfuz 1956a–b)") == "?not_listed"
  expect cited("(Mahfuz 1956a, b–d)") == "1 ?not_listed"
  expect cited("He says so (1956a, 1956b).") == "1/2?no_names 1/2?no_names"
  expect cited("(Husayn 1926)") == "5/6?ambiguous"
  expect cited(each("(Allen and Said 1978)", "(Amin Said 1978)", "(A. Said 1978)"))
    == "4?more_names"
  expect cited(each("Said says so (1978, 3).", "in Orientalism (1978)")) == "4?no_names"
  expect cited("his 1956b") == "1/2?no_names"
  expect cited("Said's 1978 book") == "4?may_be_prose"
  expect cited("in May 1892.") == "9?may_be_prose"
}

test "a citation of what isn't listed is still found" {
  text = each(
    "(Said 1979)",
    "Smith (1990)",
    "See Smith et al. 1990.",
    "(Sayd 1978)",
    "(hooks 1990)",
    "(Smith, ed. 1978)",
    "See Smith, ed. 1990.",
  )
  expect cited(text) == "?not_listed"
}

test "a given name after the family name counts only inside brackets, and only if it fits" {
  expect cited(each("(Said, E. 1978)", "(see Said, Edward W. (1978))", "[Said, E., ed., 1978]"))
    == "4"
  expect cited("(Hussein, T. 1926; Mahfuz, Naguib 1956b; 1957)") == "5 2 3"
  expect cited(each("(Said, A. 1978)", "(Said, e. 1978)", "(Said, Edward. 1978)")) == "?not_listed"
  expect cited(each("(Said, E. 1957)", "(Said, E. and Amin, S. 1978)")) == "?not_listed"
  expect cited(each("(Allen, R. and Said, E. 1978)", "(Allen, R., Said, E. 1978)"))
    == "4?more_names"
  expect cited("(Mahfuz, N. 1956)") == "1/2?ambiguous"
}

test "a year can't be given a name that stands in its brackets" {
  text = each(
    "(Said, *Orientalism*, 1978)",
    "(see Saʿīd's preface, 1978: 4)",
    "(Said, *Orientalism* [1978], 4)",
    "(Hussein, *Poetry*, 1926)",
    "(El-Gabarti, *Chronicle*, n.d.)",
    "(Nour and his friends, 1377/1958)",
    "(Said, writing in 1977, as cited, 1978)",
  )

  expect cited(text) == "?not_listed"
}

test "a name that stands elsewhere leaves a year its candidates" {
  text = each(
    "(Said) and (the book, 1978)",
    "(so Said; the book, 1978)",
    "(as he said, 1978)",
    "(against Mahfuz, the book, 1978)",
  )

  expect cited(text) == "4?no_names"
  expect cited("(Said 1978, and again, 1978)") == "4 4?no_names"
}

test "ordinary dates aren't citations" {
  text = each(
    "In 1956, he said 1978 would do.",
    "the July 1952 revolution (in 1956) of May 1948",
    "Mahfuz (1911–2006) and Shawqi (d. 1932)",
    "Mahfuz's 1950s novels",
    "It pleased Said. 1978 had come.",
    "a forthcoming book",
  )

  expect cited(text) == ""
}

table Piece | text: Str {
  name      | "Mahfuz"
  given     | "Najib"
  inverted  | "(Mahfuz, N."
  editor    | "ed."
  prefix    | "al-"
  semicolon | ";"
  et_al     | "Nour et al."
  year      | "1957"
  lettered  | "1956a"
  undated   | "n.d."
  letter    | "b"
  capital   | "B"
  arabic    | "١٩٥٧"
  shouted   | "N.D."
  space     | " "
  comma     | ","
  stop      | "."
  quote     | "’"
  dash      | "–"
  open      | "("
  close     | ")"
  original  | "[1950]"
}

test "in any text, citations come in order and don't overlap" (pieces: List<(Piece, Bool)>) {
  text =
    pieces.map(((piece, is_spaced)) => "{piece.text}{if is_spaced { " " } else { "" }}").join("")
  var end = 0
  for citation in find(text, listed(), house(), _ => false) {
    if citation.names is :written(names) {
      expect end <= (names.given?.start else end) <= names.families.start < names.families.end
      end = names.families.end
      if names.given_after is some(given) {
        expect end < given.start < given.end
        end = given.end
      }
    }

    expect end <= citation.date.start < citation.date.end <= text.size
    end = citation.date.end
  }
}
