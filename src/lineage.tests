// A name with "ibn", "bin", "bint" or "b." has a father's name in it, which may be another
// author's.
import ./drafts { answered, draft_of, queries, revised_text }
import ./reference { Reference }
import ./review { Draft }
import ./samples { book }

fn ghazalis(text: Str) -> Draft {
  list = [
    book("al-Ghazali, Muhammad", "1970", "Ihya"),
    book("al-Ghazali, Ahmad ibn Muhammad", "1970", "Sawanih"),
  ]
  draft_of(text, list, [book("al-Ghazali, Muhammad", "1970", "Munqidh")])
}

test "an author who's named in full isn't taken for his father" {
  draft = ghazalis("Ahmad {each("ibn", "b.")} Muhammad al-Ghazali (1970, 12) says so.")
  expect queries(draft) == "" and draft.review().uncited == [1, 3]
  expect revised_text(draft) == "Ahmad ibn Muhammad al-Ghazali (1970, 12) says so."

  expect revised_text(ghazalis("Muhammad al-Ghazali (1970, 12)"))
    == "Muhammad al-Ghazali (1970a, 12)"
}

test "she's asked if b. may be a listed family name's Ibn" {
  list = [
    book("Abd al-Wahhab, Muhammad", "1967", "Songs"),
    book("Ibn Abd al-Wahhab, Muhammad", "1967", "Tawhid"),
  ]
  draft = draft_of("Muhammad b. Abd al-Wahhab (1967, 12)", list)
  expect queries(draft) == "ambiguous [1, 2]"
  expect revised_text(answered(draft, [2])) == "Muhammad Ibn Abd al-Wahhab (1967, 12)"
}

// A name is `own`, a link, and `father`, whose last word is `family`. `other` is someone else's.
table Name | own: Str      | father: Str                            | family: Str   | other: Str {
  plain    | "Ahmad"       | "Muhammad "                            | "al-Ghazali"  | "Muhammad"
  article  | "Ali"         | "al-Hasan "                            | "Kindi"       | "Hasan"
  long     | "Abd al-Aziz" | "Abd al-Rahman # Abd al-Karim # Umar " | "al-Baghdadi" | "Umar"
  nasab    | "Ahmad"       | ""                                     | "Hanbal"      | "Salih"
  same     | "Muhammad"    | ""                                     | "Abd al-Haqq" | "Muhammad"
}

table Link | text: Str {
  ibn      | "ibn"
  bin      | "bin"
  bint     | "bint"
  short    | "b."
  capital  | "Ibn"
}

// Where a list ends the given name.
type Split = before_family | before_link | whole

fn Name.listed(self, link: Link, split: Split) -> Text {
  text: Text = match split {
    :before_family => "{@family}, {@own} # {@father}"
    :before_link => "# {@father}{@family}, {@own}"
    :whole => "{@own} # {@father}{@family}"
  }

  text.replace("#", link.text)
}

// Its words, with "#" for each link.
fn linked_words(text: Str) -> List<Text> {
  text.words().map(word => if Link.all.any(link => link.text == word) { "#" } else { copy word })
}

test "however his link is listed and written, an author is cited or offered, and named once" {
  (name, split) = (each(Name.all), each(Split.all))
  (listed, written) = (each(Link.all), each(Link.all))
  sheet = `{"ignored_prefixes": ["al-"` + each("", `, "Ibn"`) + "]}"
  (own, other) = (name.listed(listed, split), "{name.family}, {name.other}")
  list: List<Reference> = [book(own, "1970", "Cairo"), book(other, "1970", "Letters")]
  text = "As {name.listed(written, :whole)} (1970, 12) says."
  var draft = draft_of(text, list, sheet: sheet)
  if draft.review().queries is [query] {
    expect query.candidates == [1, 2]
    draft = answered(draft, [1])
  }

  expect draft.review().uncited == [2]
  (names, _) = revised_text(draft).cut('(')
  expect linked_words(names) == linked_words(text.cut('(').0)
}

test "she's asked if a given name is only the father's, or a letter is another author's" {
  list = [book("al-Ghazali, Muhammad", "1970a", "Ihya")]
  text = each("Ahmad ibn Muhammad al-Ghazali (1970a)", "Ahmad b. al-Ghazali (1970a)")
  expect queries(draft_of(text, list)) == "more_names [1]"
  expect queries(draft_of(text, list + [book("al-Ghazali, Ahmad", "1970b", "Sawanih")]))
    == "more_names [1]"
}

test "an author who's plainly meant raises no query, and his link is printed once" {
  (listed, written, expected) = each(
    ("Abd al-Wahhab, Muhammad", "Muhammad b. Abd al-Wahhab", "Muhammad b. Abd al-Wahhab"),
    ("al-Tabari, Muhammad ibn Jarir", "al-Tabari, Muhammad b. Jarir", "al-Tabari"),
    ("Ibn Baz, Ali; Amin", "Ali b. Baz and Amin", "Ali Ibn Baz and Amin"),
    ("Ibn Baz", "Ibn Baz", "Ibn Baz"),
  )

  sheet = `{"ignored_prefixes": ["al-", "Ibn"]}`
  expect revised_text(draft_of("({written} 1967)", [book(listed, "1967", "Cairo")], sheet: sheet))
    == "({expected} 1967)"
}

test "a name that's listed with another link is offered, and keeps its article" {
  draft = draft_of("Ali b. al-Athir (1965)", [book("Ibn Athir, Ali", "1965", "Kamil")])
  expect queries(draft) == "more_names [1]"
  expect revised_text(answered(draft, [1])) == "Ali Ibn al-Athir (1965)"
}

test "an item's b. isn't taken for the label's given name" {
  other_list = [book("Said, Edward", "1978", "Orientalism")]
  expect revised_text(
    draft_of("b. Said (1978)", [book("Said, Bashir", "1978", "Cairo")], other_list)
  ) == "b. Bashir Said (1978)"
}
