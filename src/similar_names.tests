import ./drafts { draft_of, groups, volume_of, with_list }
import ./reference { Reference }
import ./samples { book, house, numbered, people, sheet_json }

fn groups_among(names: [Str]) -> List<List<Int>> {
  find(numbered(names.map(name => book(name, "1956", "Essays"))), Cover(), house())
    .map(group => group.names.flat_map(name => name.references).sorted())
}

test "names are similar if they differ as transliterations do, or if one is the other's whole name" {
  (first, second) = each(
    ("Hakim, Tawfiq", "Hakeem, Tewfik"),
    ("al-Hakim, T.", "Hakeem, Tawfiq"),
    ("Hakim", "Hakeem, Tawfiq"),
    ("Mahfoudh, N.", "Mahfudh, Najib"),
    ("Abd al-Malik, Anwar", "Abdel-Malek, Anouar"),
    ("Jabarti, A. al-", "Abdel Rahman El Gabarti"),
    ("Hussein", "Taha Husayn"),
  )

  expect groups_among([first, second]) == [[1, 2]] and groups_among([second, first]) == [[1, 2]]
}

test "no other names are similar" {
  (first, second) = each(
    ("Husayn, Taha", "Husayn, Tawfiq"),
    ("Husayn, Taha", "Hussein, Ṭāhā"),
    ("Amin, Samir", "Mina, Samir"),
    ("Hakim, A.", "Tawfiq al-Hakim"),
    ("Hakeem, Tawfiq", "Tawfiq al-Hakim"),
    ("T. Husayn", "Taha Husayn"),
  )

  expect groups_among([first, second]).is_empty()
}

test "groups and names go by their lowest id, and a name is shown as it's listed there" {
  names = people("Amin, S.; Amin, S.")
  var draft = volume_of(
    [
      ("", [book("Zaki, A.; Hussein, Taha", "1926", "Talks"), book("Husayn, T.", "1926", "Faith")]),
      (
        "",
        [
          Reference { ..book("Amin, Samir", "1978", "Nation"), editors: names, translators: names },
          book("Husayn, Ṭāhā; Husayn, Tawfiq", "1930", "Hope"),
        ],
      ),
    ],
    sheet_json,
  )

  // Ids needn't follow the chapters' order, since a chapter may be sent late.
  draft.chapters =
    Map.of_pairs(draft.chapters.map((number, chapter) => (3 - number, chapter)).reversed())
  expect groups(draft) == """
    Hussein, Taha [1, 4]; Husayn, T. [2]; Husayn, Tawfiq [4]
    Amin, Samir [3]; Amin, S. [3]
    """
}

test "a group stays whole until every use of its names is covered" {
  initial = book("Husayn, T.", "1926", "Faith")
  draft = draft_of("", [book("Husayn, Taha", "1926", "Poetry"), initial], [initial])
  expect groups(with_list(draft, ["Husayn, Taha = Husayn, T. @1"]))
    == "Husayn, Taha [1]; Husayn, T. [2, 3]"
  expect groups(with_list(draft, ["Husayn, Taha = Husayn, T. @1", "Amin = Husayn, T. @2"])) == ""
}

table Family | text: Str {
  hakim      | "Hakim"
  hakeem     | "al-Hakeem"
  husayn     | "Husayn"
  hussein    | "Hussein"
  zayd       | "Zayd"
  abu_zayd   | "Abu Zayd"
}

table GivenName | text: Str {
  blank         | ""
  t             | "T."
  t_h           | "T. H."
  taha          | "Taha"
  taha_m        | "Taha M."
  tawfiq        | "Tawfiq"
  tewfik        | "Tewfik"
  tayyib        | "al-Tayyib"
  a             | "A."
  compound      | "Abd al-Rahman"
  closed_up     | "Abdurrahman"
  mohamed       | "Mohamed"
  muhammad_ali  | "Muhammad Ali"
}

data Drawn { family: Family, given: GivenName, is_whole: Bool }
type DrawnNames = List<Drawn> where it.size <= 8

fn Drawn.text(self) -> Text {
  if @is_whole { "{@given.text} {@family.text}" } else { "{@family.text}, {@given.text}" }
}

fn differ_little(a: Str, b: Str) -> Bool {
  forms = [a, b].map(name => [house().key(name), house().sort_key(name), words.fold(name)])
  forms[0].any(first => forms[1].any(second => words.are_alike(first, second)))
}

fn are_similar(first: Drawn, second: Drawn) -> Bool {
  [a, b] = people("{first.text()};{second.text()}") else panic("there are two names")
  authors = persons.authors_among([a, b], house())
  fit = persons.Given(a.given, house()).fits(persons.Given(b.given, house()))
  authors[0].may_be(authors[1])
    or (differ_little(a.family, b.family) and (fit or differ_little(a.given, b.given)))
}

test "the groups are those that comparing each pair of names gives" (names: DrawnNames) {
  var sets = UnionFind()
  for at, name in names {
    for other_at, other in names {
      if are_similar(name, other) { _ = sets.union(at, other_at) }
    }
  }

  texts = names.map(name => name.text())
  expected = List
    .filled_by(names.size, at => at + 1)
    .group_by(id => sets.find(id - 1))
    .values()
    .filter(ids => Set.of(ids.map(id => people(texts[id - 1])[0].identity(house()))).size > 1)
  expect groups_among(texts.map(text => text[..])) == expected
}
