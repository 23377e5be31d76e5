import ./samples { book, house }
import ./style { FiledName }

// Each work is of 1956, unless its names end in a question mark.
fn labeled(authors: [Str]) -> Text {
  works = authors.map(names => {
    year = if names.ends_with("?") { "n.d." } else { "1956c" }
    reference = book(names.trim_suffix("?"), year, "Title")
    spelled =
      reference.authors.map(author => FiledName { family: author.family, given: author.given })
    Work { authors: spelled, compared: reference.authors, reference }
  })

  for_works(works, house()).map(label => label.text()).join("; ")
}

test "letters are added only where an author has several works in a year" {
  expect labeled(["Mahfouz", "Mahfouz?", "Said"]) == "Mahfouz 1956; Mahfouz n.d.; Said 1956"
  expect labeled(["Mahfouz", "Mahfouz", "Mahfouz; Said"])
    == "Mahfouz 1956a; Mahfouz 1956b; Mahfouz and Said 1956"
  expect labeled(["Said?", "Said?"]) == "Said n.d.-a; Said n.d.-b"
  expect labeled(["Said; Amin; Zaki", "Said; Nour; Zaki"]) == "Said et al. 1956a; Said et al. 1956b"
}

test "namesakes are told apart by their given names" {
  expect labeled(["Husayn, Ahmad", "Husayn, Ali"]) == "Ahmad Husayn 1956; Ali Husayn 1956"
  expect labeled(["Husayn, A.", "Husayn, Ahmad", "Husayn, Taha"])
    == "A. Husayn 1956a; A. Husayn 1956b; Taha Husayn 1956"
}

test "authors who may be one person get letters" {
  expect labeled(["Said, E. W.", "Said, Edward"]) == "Said 1956a; Said 1956b"
  expect labeled(["Said, Edward", "Said, Edward W."]) == "Said 1956a; Said 1956b"
  expect labeled(["Said", "Said, Amin", "Said, Edward"]) == "Said 1956a; Said 1956b; Said 1956c"
}

test "a given name doesn't make one label look like another" {
  expect labeled(["Husayn, Ali", "Husayn, Taha", "Taha Husayn"])
    == "Ali Husayn 1956; Taha Husayn 1956a; Taha Husayn 1956b"
}
