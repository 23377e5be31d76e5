// An ignored prefix is printed once and in full, in the entries and in the citations.
import ./drafts { draft_of, entries, plain_sheet, queries, revised_text, with_list }
import ./reference { Person, Reference }
import ./samples { book }
import ./words

fn ajaib(authors: Str) -> Reference { book(authors, "1880", "Ajaib") }

test "a prefix that ends a given name belongs to the family name" {
  draft = draft_of("So says al-Gabarti (1880, 3).", [ajaib("Jabarti, Abd al-Rahman al-")])
  expect revised_text(draft) == "So says al-Jabarti (1880, 3)."
  expect entries(draft) == "al-Jabarti, Abd al-Rahman. 1880. Ajaib."
}

test "a catalogue's form of a name merges with the usual one" {
  draft = draft_of(
    "(Jabarti 1880)",
    [ajaib("Jabarti, Abd al-Rahman al-")],
    [ajaib("al-Jabarti, Abd al-Rahman")],
    works: [[1, 2]],
  )

  expect draft.review().proposals.map(proposal => proposal.differences.size) == [0]
  expect revised_text(draft) == "(al-Jabarti 1880)"
  expect entries(draft) == "al-Jabarti, Abd al-Rahman. 1880. Ajaib."
}

test "a family name of the greatest length still gets its prefix" {
  family = "J".repeat(200)
  expect revised_text(draft_of("({family} 1880)", [ajaib("{family}, al-")])) == "(al-{family} 1880)"
}

test "a citation keeps a prefix that its entry lacks" {
  draft = draft_of("(al-Gabarti 1880, 3) and (Gabarti 1880, 4)", [ajaib("Jabarti, Abd al-Rahman")])
  expect revised_text(draft) == "(al-Jabarti 1880, 3) and (Jabarti 1880, 4)"
  expect entries(draft) == "Jabarti, Abd al-Rahman. 1880. Ajaib."
  expect draft.bibliography().entries[0].label == "Jabarti 1880"
}

test "a house spelling with a prefix doesn't add a second one" {
  sheet = `
    {"ignored_prefixes": ["al-"], "equivalents": [{"print": "al-Jabarti", "spellings": ["Gabarti"]}]}
    `
  expect revised_text(draft_of("(al-Gabarti 1880)", [ajaib("al-Gabarti")], sheet: sheet))
    == "(al-Jabarti 1880)"
}

test "a given name's prefix is printed once" {
  (listed, written) = each(("al-Tayyib", "al-Tayyib"), ("Tayyib", "Al-Tayyib"))
  list = [book("Salih, {listed}", "1966", "Season"), book("Salih, Fakhri", "1966", "Essays")]
  expect revised_text(draft_of("as {written} Salih (1966)", list)) == "as {written} Salih (1966)"
}

test "a written prefix follows its name into another spelling, and never onto another name" {
  (kept, expected) =
    each(("Hakim", "al-Hakim"), ("Philipp", "Philipp"), ("Zaki; Hakeem", "Zaki and al-Hakeem"))
  draft = draft_of("(al-Hakeem 1880)", [ajaib("Hakeem")], [ajaib(kept)], works: [[2, 1]])
  expect revised_text(draft) == "({expected} 1880)"
}

test "a name that only begins with a prefix's letters keeps the written prefix" {
  family = each("Allam", "Alami", "Ali", "Elias")
  expect revised_text(draft_of("(al-{family} 1880)", [ajaib(family)])) == "(al-{family} 1880)"
}

test "a written prefix inside a name stays too, unless the entry has it in another form" {
  sheet = `
    {"ignored_prefixes": ["al-"], "equivalents": [
      {"spellings": ["Abd al-Rahman", "Abdel Rahman", "Abd ar-Rahman", "Abdurrahman"]},
      {"spellings": ["al-Shafii", "ash-Shafii"]}]}
    `
  (listed, written, expected) = each(
    ("Ibn Athir", "Ibn al-Athīr", "Ibn al-Athir"),
    ("al-Sayyid Marsot", "Sayyid al-Marsot", "al-Sayyid al-Marsot"),
    ("Abdel Rahman", "Abd al-Rahman", "Abdel Rahman"),
    ("Abd ar-Rahman", "Abd al-Rahman", "Abd ar-Rahman"),
    ("Abdurrahman", "Abd al-Rahman", "Abdurrahman"),
    ("ash-Shafii", "al-Shafii", "ash-Shafii"),
  )

  expect revised_text(draft_of("({written} 1880)", [ajaib(listed)], sheet: sheet))
    == "({expected} 1880)"
}

test "a written prefix goes after a label's given name, and on names that a further year gets" {
  list = [book("Hakim, Tawfiq", "1933", "Return"), book("Hakim, Tawfiq", "1937", "Diary")]
  draft = draft_of("(El-Hakim 1933; 1937)", list, [book("Hakim, Yusuf", "1937", "Syria")])
  expect revised_text(draft) == "(El-Hakim 1933; Tawfiq El-Hakim 1937)"
}

table Prefix | text: Str {
  bare       | ""
  al         | "al-"
  el         | "El-"
  no_break   | "al\u{2011}"
}

table Someone | family: Str | variant: Str | given: Str {
  jabarti     | "Jabarti"   | "Gabarti"    | "Abd al-Rahman"
  alami       | "Alami"     | "ʿAlamī"     | "Musa"
  aqqad       | "ʿAqqad"    | "Aqqad"      | ""
  hakim       | "Hakim"     | "Ḥakīm"      | "Jamal"
}

type Position = on_family | after_given | both
data Listing { who: Someone, prefix: Prefix, position: Position }

fn Listing.person(self, is_usual: Bool) -> Person {
  (prefix, position) = (@prefix.text, if is_usual { Position.on_family } else { @position })
  Person {
    family: if position is :after_given { @who.family } else { "{prefix}{@who.family}" },
    given: if position is :on_family { @who.given } else { "{@who.given} {prefix}" },
  }
}

type Listings = List<Listing> where it.size <= 2
data Item { author: Listing, coauthors: Listings, editors: Listings, translators: Listings }
type Items = List<Item> where it.size <= 6

// What the editor is shown, and the book that she gets, if she merges each proposal.
fn outcome(items: [Item], is_usual: Bool) -> Text {
  list = items.map(item => Reference {
    authors: [item.author.person(is_usual)] + item.coauthors.map(each => each.person(is_usual)),
    editors: item.editors.map(each => each.person(is_usual)),
    translators: item.translators.map(each => each.person(is_usual)),
    year: "1880",
    title: "Ajaib",
  })

  review = draft_of("", list).review()
  works = review.proposals.map(proposal => proposal.references.map(each => each.id))
  differences = (review.proposals + review.kept_apart).map(each => each.differences)
  "{works} {differences} {draft_of("", list, works: works).bibliography().entries}"
}

test "it makes no difference where a list puts anyone's prefix" (items: Items) {
  expect outcome(items, is_usual: false) == outcome(items, is_usual: true)
}

// One author's prefix in the chapter's list, and in its text.
data Use { listed: Prefix, position: Position, written: Prefix }
type Uses = List<Use> where 1 <= it.size <= 3

fn cited_as(names: [Text]) -> Text {
  if names.size > 2 { "{names[0]} et al." } else { names.join(" and ") }
}

test "each name in a citation has its entry's prefix, or else its own, and no other" (
  uses: Uses,
  first: Someone,
  is_reordered: Bool,
) {
  var listed = List<Person>(), written = List<Text>(), printed = List<Text>()
  for at, use in uses {
    who = Someone.all[(Int(first) + at) % Someone.all.size]
    listed.push(Listing { who, prefix: use.listed, position: use.position }.person(false))
    written.push("{use.written.text}{who.variant}")
    printed.push(
      "{if use.listed is :bare { use.written.text } else { use.listed.text }}{who.family}"
    )
  }

  // The entry is another chapter's reference, which may have its authors in another order.
  kept = if is_reordered { listed.reversed() } else { listed }
  if is_reordered { printed.reverse() }

  in_full = if written is [a, b, c] { "{a}, {b} and {c}" } else { written.join(" & ") }
  draft = draft_of(
    "as {in_full} (1880, 3)",
    [Reference { authors: listed, year: "1880", title: "Ajaib" }],
    [Reference { authors: kept, year: "1880", title: "Ajaib" }],
    works: [[2, 1]],
  )

  expect revised_text(draft) == "as {cited_as(printed)} (1880, 3)"
}

test "whatever the house spelling, a name that has a prefix is printed with just one" {
  print = each("Jabarti", "al-Jabarti", "AlJabarti", "Eljabarti")
  sheet = plain_sheet.replace("Jabarti", print)
  (listed, written) = each(
    ("al-Gabarti", "al-Gabarti"),
    ("Gabarti", "al-Gabarti"),
    ("al-Gabarti", "Gabarti"),
    ("Gabarti, al-", "Gabarti"),
  )

  expected = if print == "Jabarti" { "al-Jabarti" } else { print }
  expect revised_text(draft_of("({written} 1880)", [ajaib(listed)], sheet: sheet))
    == "({expected} 1880)"
}

test "the bibliography keeps a prefix inside a name, or on a given name" {
  (first, second) = each(("Ibn Athir", "Ibn al-Athir"), ("Salih, Tayyib", "Salih, al-Tayyib"))
  draft = draft_of("", [book(first, "1965", "One"), book(second, "1966", "Two")])
  expect entries(draft) == "{second}. 1965. One.\n{second}. 1966. Two."
}

test "the bibliography keeps a prefix of a reference that was merged away" {
  turned = draft_of("", [ajaib("Hakim; Amin"), ajaib("Amin; al-Hakim")], works: [[1, 2]])
  expect entries(turned) == "al-Hakim and Amin. 1880. Ajaib."

  list = [ajaib("Hakim, T."), ajaib("al-Hakim, Tawfiq"), book("Hakim, Tawfiq", "1937", "Diary")]
  expect entries(draft_of("", list, works: [[1, 2]]))
    == "al-Hakim, T. 1880. Ajaib.\nal-Hakim, Tawfiq. 1937. Diary."
}

// Which of a name's three places have "al-".
data Places { first: Bool, inner: Bool, given: Bool }

fn Places.name(self) -> Text {
  al = [@first, @inner, @given].map(has => if has { "al-" } else { "" })
  "{al[0]}Sayyid {al[1]}Marsot, {al[2]}Tayyib"
}

data Credit { places: Places, is_second_author: Bool, is_merged: Bool }
type Credits = List<Credit> where 1 <= it.size <= 4

test "a person is printed with each prefix that any reference gives, and no other" (
  credits: Credits,
) {
  list = credits.map(credit => {
    name = credit.places.name()
    ajaib(if credit.is_second_author { "Amin; {name}" } else { "{name}; Amin" })
  })

  merged = List.filled_by(list.size, at => at + 1).filter(id => credits[id - 1].is_merged)
  in_full = Places {
    first: credits.any(credit => credit.places.first),
    inner: credits.any(credit => credit.places.inner),
    given: credits.any(credit => credit.places.given),
  }

  (family, some(given)) = in_full.name().cut_text(", ") else panic("it has a given name")
  for entry in draft_of("", list, works: [merged]).bibliography().entries {
    expect entry.text.starts_with("{family}, {given},")
      or entry.text.starts_with("Amin and {given} {family}.")
  }
}

const spaced_sheet = plain_sheet.replace(`"el-"`, `"el-", "El"`)

test "a prefix that ends a given name isn't printed on the family name too" {
  (first, second) =
    (book("Saadawi, Nawal El", "1980", "Eve"), book("El Saadawi, Nawal", "1980", "Eve"))
  expect entries(draft_of("", [first], [second], [[1, 2]], spaced_sheet))
    == "El Saadawi, Nawal. 1980. Eve."
}

table Nawal | name: Str {
  bare      | "Saadawi, Nawal"
  trailing  | "Saadawi, Nawal El"
  comma     | "Saadawi, Nawal, el"
  catalogue | "Saadawi, Nawal el-"
  spaced    | "El Saadawi, Nawal"
  hyphen    | "al-Saadawi, Nawal"
  both      | "El Saadawi, Nawal El"
  whole     | "Nawal El Saadawi"
}

type Joining = merged | listed | respelled

fn count_articles(text: Str) -> Int {
  words.tokens(text).count(token => token.text.lower_ascii() is "el" | "al")
}

test "however a name's forms come together, no entry or citation has its prefix twice" {
  (kept, other, joining) = (each(Nawal.all), each(Nawal.all), each(Joining.all))
  namesakes: List<Reference> = each([], [book("Saadawi, Amal", "1980", "Cairo")])
  sheet = if joining is :respelled {
    spaced_sheet.replace("Jabarti", "El Saadawi").replace("Gabarti", "Saadawi")
  } else {
    spaced_sheet
  }

  (own, second) = (book(kept.name, "1980", "Eve"), book(other.name, "1980", "Eve"))
  text = "As Nawal {each("El ", "al-")}Saadawi (1980) says."
  var draft = draft_of(text, [own], [second] + namesakes, [[1, 2]], sheet)
  if joining is :listed { draft = with_list(draft, ["{kept.name} = {other.name}"]) }

  expect entries(draft).lines().all(entry => count_articles(entry) <= 1)
  expect count_articles(revised_text(draft)) == 1
}

test "a given name that only looks like a prefix stays" {
  name = each("al-Masri, Al", "Saadawi, Nawal El", "al-Masri, John Ed")
  expect entries(draft_of("", [book(name, "1980", "Eve")], sheet: spaced_sheet))
    == "{name}. 1980. Eve."
}

test "a prefix that lacks its hyphen isn't printed before the label's own" {
  draft = draft_of("(al{each(" ", "–")}Jabarti 1880)", [book("al-Jabarti", "1880", "Ajaib")])
  expect queries(draft) == "not_listed []"
}
