// One list may give a name whole, as "Taha Husayn", where another has "Husayn, Taha".
import ./drafts { answered, draft_of, entries, proposed, queries, revised_text, ruled }
import ./duplicates
import ./merge { merge }
import ./reference { Reference }
import ./review { Draft }
import ./samples { book, house, numbered, sheet_json }

const both_forms = "Taha Husayn (1926, 4) says so (Husayn 1926, 5)."

// Chapter 1 lists `author`, and chapter 2 lists and cites a `title` of the whole name's.
fn with_whole_name(text: Str, author: Str, title: Str, works: [List<Int>] = []) -> Draft {
  list = [book(author, "1926", "On Pre-Islamic Poetry")]
  var draft = draft_of(text, list, [book("Taha Husayn", "1926", title)], works)
  edit second = draft.chapters.get(2) else panic("a draft has a second chapter")
  second.text = "Taha Husayn (1926, 6) recalls it."
  draft
}

test "a name that's listed whole shares its letters with the inverted one" {
  author = each("Husayn, Taha", "Husayn, T.")
  draft = with_whole_name(both_forms, author, "The Days")
  expect proposed(draft).is_empty() and queries(draft) == ""
  expect revised_text(draft) == "Taha Husayn (1926a, 4) says so (Husayn 1926a, 5)."
  expect merge(draft).chapters.get(2)?.text == "Taha Husayn (1926b, 6) recalls it."
  expect entries(draft)
    == "{author.trim_suffix(".")}. 1926a. On Pre-Islamic Poetry.\n"
      + "Taha Husayn. 1926b. The Days."
}

test "one title is proposed under a whole name and an inverted one" {
  draft = with_whole_name(both_forms, "Husayn, Taha", "On Pre-Islamic Poetry", [[1, 2]])
  expect proposed(draft) == [[1, 2]]
  expect entries(draft) == "Husayn, Taha. 1926. On Pre-Islamic Poetry."
}

test "a whole name isn't taken for a namesake's" {
  draft = with_whole_name("(Husayn 1926, 5)", "Husayn, Ahmad", "On Pre-Islamic Poetry")
  expect proposed(draft).is_empty()
  expect draft.bibliography().entries.map(entry => entry.label)
    == ["Husayn 1926", "Taha Husayn 1926"]
}

test "an initial fits a whole name as it's listed, and as it's printed" {
  sheet = `{"equivalents": [{"print": "Jamal", "spellings": ["Gamal"]}]}`
  list = [
    book("Hamdan, {each("G.", "J.")}", "1967", "Egypt"),
    book("Gamal Hamdan", "1967", "Cairo"),
  ]
  expect draft_of("", list, sheet: sheet).bibliography().entries.map(entry => entry.label)
    == ["Hamdan 1967a", "Jamal Hamdan 1967b"]
}

test "a whole name isn't compared with a namesake by way of another work" {
  list = [
    book("Husayn, Ahmad", "1926", "Poetry"),
    book("Husayn, Taha", "1926", "The Days"),
    book("Taha Husayn", "1926", "Poetry"),
  ]
  draft = draft_of("", list)
  expect proposed(draft).is_empty()
  expect draft.bibliography().entries.map(entry => entry.label)
    == ["Ahmad Husayn 1926", "Taha Husayn 1926a", "Taha Husayn 1926b"]
}

test "the editor is asked if a citation fits both forms of a name in one list" {
  author = each("Husayn, Taha", "Husayn, T.", "Husayn")
  list = [book(author, "1926", "On Pre-Islamic Poetry"), book("Taha Husayn", "1926", "The Days")]
  draft = draft_of("Taha Husayn (1926, 4) says so.", list)
  expect queries(draft) == "ambiguous [1, 2]"
  expect revised_text(answered(draft, [1])) == "Taha Husayn (1926a, 4) says so."
  expect revised_text(answered(draft, [2])) == "Taha Husayn (1926b, 4) says so."
}

test "she's asked wherever the names are split, and about a joint work or a further year" {
  (text, inverted, whole) = each(
    ("(Tawfiq al-Hakim 1926)", "Hakim, Tawfiq al-", "Tawfiq Hakim"),
    ("(al-Tayyib Salih 1926)", "Salih, Tayyib", "al-Tayyib Salih"),
    ("Nasr Hamid Abu Zayd (1926)", "Abu Zayd, N. H.", "Nasr Hamid Abu Zayd"),
    ("Taha Husayn and Amin (1926)", "Husayn, Taha; Amin", "Taha Husayn; Amin"),
    ("Taha Husayn et al. (1926)", "Husayn, Taha; Amin; Zaki", "Taha Husayn; Nour; Zaki"),
    ("Taha Husayn (1929; 1926)", "Husayn, Taha", "Taha Husayn"),
  )

  list = [
    book(inverted, "1926", "Poetry"),
    book(whole, "1926", "Talks"),
    book(whole, "1929", "Days"),
  ]
  expect queries(draft_of(text, list)) == "ambiguous [1, 2]"
}

test "each of three ways to split a name keeps its own given name" {
  list =
    ["Abu Zayd, Nasr", "Nasr Abu Zayd", "Zayd, Nasr Abu"].map(name => book(name, "1990", "Text"))
  draft = ruled(draft_of("Nasr Abu Zayd (1990)", list), [[1], [2], [3]])
  expect queries(draft) == "ambiguous [1, 2, 3]"
  id = each(1, 2, 3)
  expect revised_text(answered(draft, [id])) == "Nasr Abu Zayd (1990{["a", "b", "c"][id - 1]})"
}

test "she isn't asked if a citation fits a work of just one form" {
  (text, inverted, year, whole_year, cited) = each(
    ("Taha Husayn (1926)", "Husayn, Ahmad", "1926", "1926", 2),
    ("Taha Husayn (1926)", "Husayn, Taha", "1929", "1926", 2),
    ("(Husayn 1926)", "Husayn, Taha", "1926", "1926", 1),
    ("Taha Husayn (1926a)", "Husayn, Taha", "1926a", "1926b", 1),
    ("Taha Husayn (1926b)", "Husayn, Taha", "1926a", "1926b", 2),
  )

  list = [book(inverted, year, "Poetry"), book("Taha Husayn", whole_year, "The Days")]
  draft = draft_of(text, list)
  expect queries(draft) == "" and draft.review().uncited == [3 - cited]
}

// How a list may name an author, and who that could be.
table Listing | name: Str                     | could_be: Str {
  inverted    | "Husayn, Taha"                | "taha"
  longer      | "Hussein, Taha H."            | "taha"
  initial     | "Husayn, T."                  | "taha tawfiq"
  namesake    | "Husayn, Tawfiq"              | "tawfiq"
  other       | "Hussein, Ahmad"              | "ahmad"
  family      | "Husayn"                      | "taha tawfiq ahmad"
  whole       | "Taha Husayn"                 | "taha"
  respelled   | "Ṭāhā Hussein"                | "taha"
  initialed   | "A. Husayn"                   | "ahmad"
  closed_up   | "Abuhusayn"                   | "abu"
  prefixed    | "Salih, al-Tayyib"            | "tayyib"
  bare        | "Salih, T."                   | "tayyib"
  with_prefix | "al-Tayyib Salih"             | "tayyib"
  catalogued  | "Jabarti, ʿAbd al-Rahman al-" | "jabarti"
  compound    | "Abdel Rahman El Gabarti"     | "jabarti"
  two_words   | "Abu Zayd, N. H."             | "nasr"
  four_words  | "Nasr Hamid Abu-Zayd"         | "nasr"
}

fn Listing.may_be(self, other: Listing) -> Bool {
  @could_be.words().any(who => other.could_be.words().has(who))
}

table Company | first: Str | last: Str {
  alone       | ""         | ""
  leading     | ""         | "; Amin"
  second      | "Amin; "   | ""
  with_others | ""         | "; Amin; Zaki"
}

type Listings = List<Listing> where 2 <= it.size <= 5

test "works of one year have different letters if their authors may be one, or are cited alike" (
  listings: Listings,
  company: Company,
) {
  list = listings.map(each => book("{company.first}{each.name}{company.last}", "1926", "Essays"))
  bibliography = draft_of("", list, sheet: sheet_json).bibliography()
  letters = List.filled_by(list.size, at => bibliography.label_for(at + 1).date.letter)
  names = List.filled_by(list.size, at => house().key(bibliography.label_for(at + 1).names()))
  for at, listing in listings {
    var is_alone = true
    for other_at, other in listings {
      if other_at == at or not listing.may_be(other) { continue }
      expect letters[at] != letters[other_at]
      is_alone = false
    }

    // Two people also need letters if they're cited alike, as by one initial.
    if is_alone {
      expect (letters[at] == "") == (names.count(each => each == names[at]) == 1)
    }
  }
}

test "two references are compared if their authors may be one, or have one family name" {
  (first, second) = (each(Listing.all), each(Listing.all))
  list = [book(first.name, "1926", "Essays"), book(second.name, "1926", "Essays")]
  families = list.map(each => each.authors[0].family_key(house()))
  expected: List<List<Int>> = if first.may_be(second) or families[0] == families[1] {
    [[1, 2]]
  } else {
    []
  }

  expect duplicates.find(numbered(list), house()).proposals == expected

  editions = [list[0], Reference { ..list[1], year: "1927" }]
  expect duplicates.find(numbered(editions), house()).kept_apart == expected
}

test "merging a whole name with an inverted one loses no prefix" {
  (inverted, whole) =
    (book("Hakim, Tawfiq", "1933", "Return"), book("Tawfiq al-Hakim", "1933", "Return"))
  expect entries(draft_of("", [inverted], [whole], [[1, 2]])) == "al-Hakim, Tawfiq. 1933. Return."

  draft =
    draft_of("(al-Hakim 1933)", [inverted], [book("Tawfiq Hakim", "1933", "Return")], [[2, 1]])
  expect revised_text(draft) == "(Tawfiq al-Hakim 1933)"
}

data Form { is_whole: Bool, has_given_prefix: Bool, has_family_prefix: Bool }

fn Form.family(self) -> Text {
  if @has_family_prefix { "al-Salih" } else { "Salih" }
}

fn Form.name(self) -> Text {
  given = if @has_given_prefix { "al-Tayyib" } else { "Tayyib" }
  if @is_whole { "{given} {@family()}" } else { "{@family()}, {given}" }
}

// The names that it's cited by.
fn Form.cited(self) -> Text {
  if @is_whole { @name() } else { @family() }
}

test "a merged name keeps each prefix that's listed or cited, wherever the lists split it" (
  kept: Form,
  merged: Form,
  is_cited_with_prefix: Bool,
) {
  written = Form { ..merged, has_family_prefix: is_cited_with_prefix }
  (own, other) = (book(merged.name(), "1966", "Season"), book(kept.name(), "1966", "Season"))
  draft = draft_of("({written.cited()} 1966)", [own], [other], [[2, 1]])

  var printed = Form {
    is_whole: kept.is_whole,
    has_given_prefix: kept.has_given_prefix or merged.has_given_prefix,
    has_family_prefix: kept.has_family_prefix or merged.has_family_prefix,
  }

  expect entries(draft) == "{printed.name()}. 1966. Season."

  if is_cited_with_prefix { printed.has_family_prefix = true }
  expect revised_text(draft) == "({printed.cited()} 1966)"
}
