import ./drafts { draft_of, groups, volume_of, with_list }
import ./reference { Reference }
import ./samples { book, house, numbered, people, sheet_json }

fn groups_among(names: [Str]) -> List<List<Int>> {
  find(numbered(names.map(name => book(name, "1956", "Essays"))), Cover(), house())
    .map(group => group.names.flat_map(name => name.references).sorted())
}

test "names are linked if they differ as transliterations do, or if one is the other's whole name" {
  (first, second) = each(
    ("Hakim, Tawfiq", "Hakeem, Tewfik"),
    ("al-Hakim, T.", "Hakeem, Tawfiq"),
    ("Hakim", "Hakeem, Tawfiq"),
    ("Mahfoudh, N.", "Mahfudh, Najib"),
    ("Abd al-Malik, Anwar", "Abdel-Malek, Anouar"),
    ("Jabarti, A. al-", "Abdel Rahman El Gabarti"),
    ("Hussein", "Taha Husayn"),
  )

  expect groups_among([first, second]) == [[1, 2]] and groups_among([second, first]) == [[1, 2]]
}

test "no other names are linked" {
  (first, second) = each(
    ("Husayn, Taha", "Husayn, Tawfiq"),
    ("Husayn, Taha", "Hussein, Ṭāhā"),
    ("Amin, Samir", "Mina, Samir"),
    ("Hakim, A.", "Tawfiq al-Hakim"),
    ("Hakeem, Tawfiq", "Tawfiq al-Hakim"),
    ("T. Husayn", "Taha Husayn"),
  )

  expect groups_among([first, second]).is_empty()
}

test "groups and names go by their lowest id, and a name is shown as it's listed there" {
  names = people("Amin, S.; Amin, S.")
  var draft = volume_of(
    [
      ("", [book("Zaki, A.; Hussein, Taha", "1926", "Talks"), book("Husayn, T.", "1926", "Faith")]),
      (
        "",
        [
          Reference { ..book("Amin, Samir", "1978", "Nation"), editors: names, translators: names },
          book("Husayn, Ṭāhā; Husayn, Tawfiq", "1930", "Hope"),
        ],
      ),
    ],
    sheet_json,
  )

  // Ids needn't follow the chapters' order, since a chapter may be sent late.
  draft.chapters =
    Map.of_pairs(draft.chapters.map((number, chapter) => (3 - number, chapter)).reversed())
  expect groups(draft) == """
    Hussein, Taha [1, 4]; Husayn, T. [2]; Husayn, Tawfiq [4]
    Amin, Samir [3]; Amin, S. [3]
    """
}

test "a group stays whole until every use of its names is covered" {
  initial = book("Husayn, T.", "1926", "Faith")
  draft = draft_of("", [book("Husayn, Taha", "1926", "Poetry"), initial], [initial])
  expect groups(with_list(draft, ["Husayn, Taha = Husayn, T. @1"]))
    == "Husayn, Taha [1]; Husayn, T. [2, 3]"
  expect groups(with_list(draft, ["Husayn, Taha = Husayn, T. @1", "Amin = Husayn, T. @2"])) == ""
}

// Names of one `sound` differ only as transliterations do, or are the same by the style.
table Family | text: Str   | sound: Str {
  hakim      | "Hakim"     | "hakim"
  hakeem     | "al-Hakeem" | "hakim"
  husayn     | "Husayn"    | "husayn"
  hussein    | "Hussein"   | "husayn"
  zayd       | "Zayd"      | "zayd"
  abu_zayd   | "Abu Zayd"  | "abu zayd"
}

table GivenName | text: Str       | sound: Str {
  blank         | ""              | ""
  t             | "T."            | "t"
  t_h           | "T. H."         | "th"
  taha          | "Taha"          | "th"
  taha_m        | "Taha M."       | "thm"
  tawfiq        | "Tawfiq"        | "tfk"
  tewfik        | "Tewfik"        | "tfk"
  tayyib        | "al-Tayyib"     | "tb"
  a             | "A."            | "a"
  compound      | "Abd al-Rahman" | "abd"
  closed_up     | "Abdurrahman"   | "abd"
  mohamed       | "Mohamed"       | "mhmd"
  muhammad_ali  | "Muhammad Ali"  | "mhmdl"
}

data Drawn { family: Family, given: GivenName, is_whole: Bool }
type DrawnNames = List<Drawn> where it.size <= 8

fn Drawn.text(self) -> Text {
  if @is_whole { "{@given.text} {@family.text}" } else { "{@family.text}, {@given.text}" }
}

fn are_linked(a: Drawn, b: Drawn) -> Bool {
  [first, second] = persons.authors_among(people("{a.text()};{b.text()}"), house())
    else panic("there are two names")
  (given, other) = (persons.Given(a.given.text, house()), persons.Given(b.given.text, house()))
  if first.may_be(second) { return true }
  if a.is_listed_whole() or b.is_listed_whole() {
    return a.is_listed_whole()
      and b.is_listed_whole()
      and (a.family.sound, a.given.sound) == (b.family.sound, b.given.sound)
  }

  a.family.sound == b.family.sound and (given.fits(other) or a.given.sound == b.given.sound)
}

fn Drawn.is_listed_whole(self) -> Bool { @is_whole and @given is not :blank }

test "the groups are those that comparing each pair of names gives" (names: DrawnNames) {
  var sets = UnionFind()
  for at, name in names {
    for other_at, other in names {
      if are_linked(name, other) { _ = sets.union(at, other_at) }
    }
  }

  texts = names.map(name => name.text())
  expected = List
    .filled_by(names.size, at => at + 1)
    .group_by(id => sets.find(id - 1))
    .values()
    .filter(ids => Set.of(ids.map(id => people(texts[id - 1])[0].identity(house()))).size > 1)
  expect groups_among(texts.map(text => text[..])) == expected
}
