import ./drafts {
  all_answered, answered, draft_of, queries, revised_text, with_first_choices, with_list,
}
import ./reference { Reference }
import ./samples { book }
import ./words

fn orientalism() -> Reference { book("Said, Edward", "1978", "Orientalism") }

fn husayns() -> List<Reference> {
  [book("Husayn, Taha", "1926", "Poetry"), book("Husayn, Ahmad", "1926", "Faith")]
}

test "a given name after the family name gives way to the label, and ed. stays" {
  draft = draft_of(
    "(Said, E. 1978: 4) (Said, Edward 1978, 5) (Said, ed. 1978, 6)",
    [orientalism()],
    [book("Said, Edward", "1978", "The Idea of Palestine")],
  )

  expect queries(draft) == ""
  expect revised_text(draft) == "(Said 1978b: 4) (Said 1978b, 5) (Said, ed. 1978b, 6)"
}

test "a given name after the family name tells namesakes apart" {
  draft = draft_of("(Husayn, T. 1926: 7; Husayn, Ahmad 1926: 8)", husayns())
  expect queries(draft) == ""
  expect revised_text(draft) == "(Taha Husayn 1926: 7; Ahmad Husayn 1926: 8)"
}

test "a year isn't given names that already stand in its brackets" {
  draft =
    draft_of("(Said, *Orientalism*, 1978, 4). Said calls it a stage (1978, 63).", [orientalism()])
  expect queries(draft) == "not_listed []; no_names [1]"
}

test "a given name rules out a namesake's years, for a further year too" {
  list = husayns() + [book("Husayn, Ahmad", "1930", "Hope")]
  expect queries(draft_of("(Husayn, T. 1930) (Husayn, T. 1926; 1930)", list))
    == "not_listed []; not_listed []"
  expect queries(draft_of("(Husayn, T. 1926)", list + [book("Husayn", "1926", "Days")]))
    == "ambiguous [1, 4]"
}

test "the editor is asked if a given name may be another author's family name" {
  said = book("Said, Amin", "1978", "Revolt")
  draft = draft_of(
    "(Said, Ameen 1978, 4)",
    [said, book("Amin, Samir", "1978", "Nation")],
    sheet: `{"equivalents": [{"print": "Amin", "spellings": ["Ameen"]}]}`,
  )
  expect queries(draft) == "ambiguous [1, 2]"
  expect revised_text(answered(draft, [1])) == "(Said 1978, 4)"
  expect revised_text(answered(draft, [2])) == "(Said, Amin 1978, 4)"

  other = book(each("Amin, Samir", "Zaki; Amin"), "1990", "Nation")
  expect queries(draft_of("(Said, Amin 1978)", [said, other])) == "ambiguous [1]"
  expect queries(draft_of("(Said, Amin 1978)", [said], [other])) == ""
}

test "any given name that's listed gives way" {
  (listed, written, label) = each(
    ("Mahmud, Mahmud", "Mahmud, Mahmud ", "Mahmud"),
    ("Ziadeh, May", "Ziadeh, May ", "Ziadeh"),
    ("Allen, Roger", "Allen, R. ", "Allen"),
    ("Said, Edward", "Said,E.", "Said"),
    ("Sartre, Jean-Paul", "Sartre, J.-P. ", "Sartre"),
    ("Salih, al-Tayyib", "Salih, al-Tayyib ", "Salih"),
    ("Jabarti, ʿAbd al-Rahman al-", "Gabarti, ʿA. ", "al-Jabarti"),
    ("Jabarti, Abd al-Rahman al-", "Gabarti, Abd al-Rahman al- ", "al-Jabarti"),
    ("Jabarti, Abd al-Rahman", "Gabarti, A. el- ", "el-Jabarti"),
    ("Jabarti, Abd al-Rahman", "al-Gabarti, A. al- ", "al-Jabarti"),
  )

  expect revised_text(draft_of("({written}1978: 4)", [book(listed, "1978", "Essays")]))
    == "({label} 1978: 4)"
}

test "a word that only an initial fits isn't removed unasked, and a title never is" {
  list = [book("Said, E.", "1978", "The Empire")]
  draft = draft_of("(Said, Edward 1978)", list)
  expect queries(draft) == "more_names [1]"
  expect revised_text(answered(draft, [1])) == "(Said 1978)"
  expect queries(draft_of("(Said, Empire, 1978)", list)) == "not_listed []"
}

test "a date that the editor dismisses doesn't hide the name before it" {
  draft = draft_of("(Said on the war, 1967, 1978)", [orientalism(), book("Amin", "1967", "War")])
  expect queries(draft) == "no_names [2]; year_or_page [1]"
  expect queries(answered(draft, [none, 1])) == "not_listed []"
  expect revised_text(answered(draft, [none, none])) == "(Said on the war, 1967, 1978)"
}

test "a year isn't given names that stand right before its bracket" {
  (text, listed, year) = each(
    ("As Said, E. (1978) says.", "Said, Edward", "1978"),
    ("As El Saadawi (1980) says.", "el-Saadawi, Nawal", "1980"),
    ("As ElSaadawi (1980) says.", "el-Saadawi, Nawal", "1980"),
    ("Said, E., ed. (1978)", "Said, Edward", "1978"),
    ("Said (*Orientalism*, 1978)", "Said, Edward", "1978"),
  )

  expect queries(draft_of(text, [book(listed, year, "Essays")])) == "not_listed []"
}

// What an author may put between a family name and a year.
table Filler  | text: Str {
  initial     | ", E."
  initials    | ", E. W."
  given       | ", Edward"
  wrong_given | ", Q."
  editor      | ", ed."
  editors     | " (eds.)"
  title       | ", *Orientalism*"
  chapter     | ", Epilogue"
  prose       | " on the war"
  possessive  | "’s essay"
  aside       | " [the critic]"
  other_year  | ", 1967"
  comma       | ","
}

table Subject | listed: Str               | written: Str | name: Str {
  sole        | "Said, Edward W."         | "Said"       | "Said"
  initialed   | "Said, E."                | "Saʿīd"      | "Said"
  no_given    | "Said"                    | "Said"       | "Said"
  coauthored  | "Said, Edward; Barsamian" | "Said"       | "Said"
  prefixed    | "Jabarti, Edward al-"     | "El-Gabarti" | "Jabarti"
  two_words   | "Abu Zayd, Edward"        | "Abu-Zayd"   | "Zayd"
  lower_case  | "hooks, Edward"           | "hooks"      | "hooks"
}

type Fillers = List<Filler> where it.size <= 4

test "whatever the editor answers, a citation names its author once and keeps its pages" (
  subject: Subject,
  fillers: Fillers,
  is_nested: Bool,
) {
  between = fillers.map(filler => filler.text).join("")
  (year, end) = if is_nested { ("[1978: 12–14]", ": 12–14]).") } else { ("1978, 4", ", 4).") }
  list = [book(subject.listed, "1978", "Orientalism"), book("Amin", "1967", "War")]
  asked = draft_of("It is so (see {subject.written}{between} {year}).", list)

  // She says that 1967 is no citation, and that 1978 is the book, if she's offered that.
  var needs_correcting = false
  draft = all_answered(asked, (_, query) => {
    if not query.written.ends_with("1978") { return none }
    if not query.candidates.is_empty() { return 1 }

    expect query.doubt == :not_listed
    needs_correcting = true
    none
  })

  if needs_correcting { return }

  text = revised_text(draft)
  expect words.fold(text).count(words.fold(subject.name)) == 1
  expect text.starts_with("It is so (see ") and text.ends_with("1978{end}")
}

// How a text may name Said, or the pen name that the list of people gives him.
table Naming | text: Str {
  family     | "Said"
  initial    | "Said, E."
  given      | "Saʿīd, Edward W."
  editor     | "Said, E., ed."
  bracketed  | "Said, E. (ed.)"
  italic     | "*Said*"
  loose      | "El Said"
  others     | "Said et al."
  stranger   | "Said, E. and Smith, J."
  possessive | "Said’s"
  pen_name   | "Adonis"
}

table Dating | text: Str {
  plain      | " (1978a, 4)"
  square     | " [1978a]"
  see        | " (see 1978a)"
  titled     | " (*Orientalism*, 1978a)"
  nested     | " (*Orientalism* [1978a])"
  original   | " ([1977] 1978a)"
  further    | " (1967; 1978a)"
  bare       | " 1978a"
}

test "however he's named right before a year, no answer names him again" {
  (naming, dating) = (each(Naming.all), each(Dating.all))
  authors = each("Said, Edward", "Said", "Amin; Said, E.", "Abu Said, Edward", "el-Said, E.")
  var draft =
    draft_of("As {naming.text}{dating.text} says.", [book(authors, "1978a", "Orientalism")])
  if naming is :pen_name {
    draft = with_list(draft, ["Adonis = {authors.split(';').list().last() else ""}"])
  }

  draft = with_first_choices(draft)
  text = words.fold(revised_text(draft))
  expect text.count("said") + text.count("adonis") == 1
}

test "a year keeps its candidates if prose or a title comes after his name" {
  text = each(
    "Said calls it a stage (1978).",
    "as he said (1978)",
    "Said’s Essays (1978)",
    "Said, Empire (1978)",
    "Said, Culture (1978)",
    "It pleased Said.\n\n(1978)",
    "Amin, S. (1978)",
  )

  list = [book("Said, Edward", "1978", "The Empire"), book("Amin, Samir", "1967", "War")]
  expect queries(draft_of(text, list)) == "no_names [1]"
}

test "each form of a sole author's names becomes the label's, with no query" {
  given = each("", ", Taha", ", T.", ",\nṬ", ", T.H.", ", Ṭāhā H.")
  gap = each(" ", ", ", ", ed. ", " ed., ", " (ed.) ", ", eds. [1925] ", " (Ed.), ")
  list = [book("Husayn, Taha Husni", "1926", "Poetry")]
  draft = draft_of("(see Husayn{given}{gap}1926: 7)", list, [husayns()[1]])
  expect queries(draft) == ""
  expect revised_text(draft) == "(see Taha Husni Husayn{gap}1926: 7)"
}

test "a given name before the family name isn't printed beside the label's own" {
  (listed, kept, written) = each(
    ("Taha", "Taha", "Taha H. Husayn"),
    ("Taha", "Taha", "Taha Husni Husayn"),
    ("T.", "T.", "T. H. Husayn"),
    ("T.", "Taha", "T. H. Husayn"),
    ("T.", "Taha Husni", "Taha Husayn"),
    ("Taha", "Taha", "Taha Husayn, T."),
  )

  others = [book("Husayn, {kept}", "1926", "Poetry"), husayns()[1]]
  var draft =
    draft_of("(see {written} 1926)", [book("Husayn, {listed}", "1926", "Poetry")], others, [[2, 1]])
  if queries(draft) != "" { draft = answered(draft, [1]) }
  expect revised_text(draft) == "(see {kept} Husayn 1926)"
}

test "a given name stays before its own author, however the entry spells him, and before no other" {
  (kept, text) = each(
    ("Mahfouz, Naguib; Mahfuzi", "by Naguib Mahfouz and Mahfuzi (1957)"),
    ("Mahfuzi; Mahfuz, Naguib", "by Mahfuzi and Mahfuz (1957)"),
  )

  (own, other) = (book("Mahfuz, Naguib; Mahfuzi", "1957", "Talks"), book(kept, "1957", "Talks"))
  expect revised_text(draft_of("by Naguib Mahfuz and Mahfuzi (1957)", [own], [other], [[2, 1]]))
    == text
}

test "a word that only begins with the listed initial stays, unless the label has that initial" {
  (text, list) = ("Tellingly Husayn (1926)", [book("Husayn, T.", "1926", "Poetry")])
  expect revised_text(draft_of(text, list, husayns(), [[2, 1]])) == "Tellingly Taha Husayn (1926)"
  expect queries(draft_of(text, list, [husayns()[1]])) == "more_names [1]"
}

test "a prefix that lacks its hyphen isn't printed before the label's own" {
  draft = draft_of("(al{each(" ", "–")}Jabarti 1880)", [book("al-Jabarti", "1880", "Ajaib")])
  expect queries(draft) == "not_listed []"
}

test "a given name that the list doesn't have isn't printed beside the label's own" {
  (listed, written) = each(("Mahfuz", "Naguib"), ("Mahfuz, Naguib", "Najib"))
  others = [book("Mahfuz, Naguib", "1956", "Walk"), book("Mahfuz, Ahmad", "1956", "Hope")]
  draft = draft_of("as {written} Mahfuz (1956)", [book(listed, "1956", "Walk")], others, [[2, 1]])
  expect revised_text(answered(draft, [1])) == "as Naguib Mahfuz (1956)"
}

table GivenName | printed: Str    | written: Str {
  same          | "Tawfiq"        | "Tawfiq"
  respelled     | "Tawfiq"        | "Tewfik"
  initial       | "Tawfiq"        | "T."
  first_of_two  | "Tawfiq Ismail" | "Tawfiq"
  compound      | "Abd al-Rahman" | "Abdel Rahman"
}

table Article | text: Str {
  bare        | ""
  hyphen      | "al-"
  space       | "al "
  capital     | "El "
  dash        | "al–"
}

test "a name that's rewritten is its label's and no more, and the prose before it stays" (
  given: GivenName,
  article: Article,
  is_given_listed: Bool,
) {
  prose = each("See ", "So says Professor ", "It is just as ")
  kept = book("al-Hakim, {given.printed}", "1933", "Return")
  own = if is_given_listed { kept } else { book("Hakim", "1933", "Return") }
  var draft = draft_of(
    "{prose}{given.written} {article.text}Hakim 1933.",
    [own],
    [kept, book("al-Hakim, Yusuf", "1933", "Syria")],
    [[2, 1]],
  )

  // Only a prefix that the style doesn't have may leave her with the chapter to correct.
  if draft.review().queries is [query] {
    if query.candidates.is_empty() and article is not :bare | :hyphen { return }
    draft = answered(draft, [1])
  }

  expect revised_text(draft) == "{prose}{given.printed} al-Hakim 1933."
}
