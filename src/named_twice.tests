// A year by itself gets its names, unless that would name its author twice.
import ./drafts {
  all_answered, answered, draft_of, queries, revised_text, with_first_choices, with_list,
}
import ./reference { Reference }
import ./samples { book }
import ./words

fn orientalism() -> Reference { book("Said, Edward", "1978", "Orientalism") }

test "a year isn't given names that already stand in its brackets" {
  draft =
    draft_of("(Said, *Orientalism*, 1978, 4). Said calls it a stage (1978, 63).", [orientalism()])
  expect queries(draft) == "not_listed []; no_names [1]"
}

test "a date that the editor dismisses doesn't hide the name before it" {
  draft = draft_of("(Said on the war, 1967, 1978)", [orientalism(), book("Amin", "1967", "War")])
  expect queries(draft) == "no_names [2]; year_or_page [1]"
  expect queries(answered(draft, [none, 1])) == "not_listed []"
  expect revised_text(answered(draft, [none, none])) == "(Said on the war, 1967, 1978)"
}

test "a year isn't given names that stand right before its bracket" {
  (text, listed, year) = each(
    ("As Said, E. (1978) says.", "Said, Edward", "1978"),
    ("As El Saadawi (1980) says.", "el-Saadawi, Nawal", "1980"),
    ("As ElSaadawi (1980) says.", "el-Saadawi, Nawal", "1980"),
    ("Said, E., ed. (1978)", "Said, Edward", "1978"),
    ("Said (*Orientalism*, 1978)", "Said, Edward", "1978"),
  )

  expect queries(draft_of(text, [book(listed, year, "Essays")])) == "not_listed []"
}

// What an author may put between a family name and a year.
table Filler  | text: Str {
  initial     | ", E."
  initials    | ", E. W."
  given       | ", Edward"
  wrong_given | ", Q."
  editor      | ", ed."
  editors     | " (eds.)"
  title       | ", *Orientalism*"
  chapter     | ", Epilogue"
  prose       | " on the war"
  possessive  | "’s essay"
  aside       | " [the critic]"
  other_year  | ", 1967"
  comma       | ","
}

table Subject | listed: Str               | written: Str | name: Str {
  sole        | "Said, Edward W."         | "Said"       | "Said"
  initialed   | "Said, E."                | "Saʿīd"      | "Said"
  no_given    | "Said"                    | "Said"       | "Said"
  coauthored  | "Said, Edward; Barsamian" | "Said"       | "Said"
  prefixed    | "Jabarti, Edward al-"     | "El-Gabarti" | "Jabarti"
  two_words   | "Abu Zayd, Edward"        | "Abu-Zayd"   | "Zayd"
  lower_case  | "hooks, Edward"           | "hooks"      | "hooks"
}

type Fillers = List<Filler> where it.size <= 4

test "whatever the editor answers, a citation names its author once and keeps its pages" (
  subject: Subject,
  fillers: Fillers,
  is_nested: Bool,
) {
  between = fillers.map(filler => filler.text).join("")
  (year, end) = if is_nested { ("[1978: 12–14]", ": 12–14]).") } else { ("1978, 4", ", 4).") }
  list = [book(subject.listed, "1978", "Orientalism"), book("Amin", "1967", "War")]
  asked = draft_of("It is so (see {subject.written}{between} {year}).", list)

  // She says that 1967 is no citation, and that 1978 is the book, if she's offered that.
  var needs_correcting = false
  draft = all_answered(asked, (_, query) => {
    if not query.written.ends_with("1978") { return none }
    if not query.candidates.is_empty() { return 1 }

    expect query.doubt == :not_listed
    needs_correcting = true
    none
  })

  if needs_correcting { return }

  text = revised_text(draft)
  expect words.fold(text).count(words.fold(subject.name)) == 1
  expect text.starts_with("It is so (see ") and text.ends_with("1978{end}")
}

// How a text may name Said, or the pen name that the list of people gives him.
table Naming | text: Str {
  family     | "Said"
  initial    | "Said, E."
  given      | "Saʿīd, Edward W."
  editor     | "Said, E., ed."
  bracketed  | "Said, E. (ed.)"
  italic     | "*Said*"
  loose      | "El Said"
  others     | "Said et al."
  stranger   | "Said, E. and Smith, J."
  possessive | "Said’s"
  pen_name   | "Adonis"
}

table Dating | text: Str {
  plain      | " (1978a, 4)"
  square     | " [1978a]"
  see        | " (see 1978a)"
  titled     | " (*Orientalism*, 1978a)"
  nested     | " (*Orientalism* [1978a])"
  original   | " ([1977] 1978a)"
  further    | " (1967; 1978a)"
  bare       | " 1978a"
}

test "however he's named right before a year, no answer names him again" {
  (naming, dating) = (each(Naming.all), each(Dating.all))
  authors = each("Said, Edward", "Said", "Amin; Said, E.", "Abu Said, Edward", "el-Said, E.")
  var draft =
    draft_of("As {naming.text}{dating.text} says.", [book(authors, "1978a", "Orientalism")])
  if naming is :pen_name {
    draft = with_list(draft, ["Adonis = {authors.split(';').list().last() else ""}"])
  }

  draft = with_first_choices(draft)
  text = words.fold(revised_text(draft))
  expect text.count("said") + text.count("adonis") == 1
}

test "a year keeps its candidates if prose or a title comes after his name" {
  text = each(
    "Said calls it a stage (1978).",
    "as he said (1978)",
    "Said’s Essays (1978)",
    "Said, Empire (1978)",
    "Said, Culture (1978)",
    "It pleased Said.\n\n(1978)",
    "Amin, S. (1978)",
  )

  list = [book("Said, Edward", "1978", "The Empire"), book("Amin, Samir", "1967", "War")]
  expect queries(draft_of(text, list)) == "no_names [1]"
}
