import ./drafts { draft_of, revised_text }
import ./samples { book }

fn revised(text: Str, author: Str = "al-Jabarti, Abd al-Rahman") -> Text {
  revised_text(draft_of(text, [book(author, "1880", "Ajaib")]))
}

test "a sentence keeps its capital after a short word, a closing quote or a note mark" {
  text =
    "He saw it. Al-Gabarti (1880) wrote “no.” Al-Gabarti (1880) left.[1] Al-Gabarti (1880) died."
  expect revised(text) == text.replace("Gabarti", "Jabarti")
}

test "a sentence keeps its capital if the name was written with an ayn first" {
  expect revised("He came. ʿAqqad (1880) left.", "al-ʿAqqad") == "He came. Al-ʿAqqad (1880) left."
}

test "within a sentence, the entry's spelling is used" {
  expect revised("It fell, as Al-Gabarti (1880) says (cf. Al-Gabarti 1880, 3).")
    == "It fell, as al-Jabarti (1880) says (cf. al-Jabarti 1880, 3)."
}

// What comes before a name, and whether a sentence starts after it.
table Ending | text: Str            | is_break: Bool {
  nothing    | ""                   | true
  paragraph  | "A heading\n\n"      | true
  long_word  | "He left."           | true
  short_word | "He said no."        | true
  letter     | "It was Ali's."      | true
  number     | "It was day 12."     | true
  bracket    | "He left (twice)."   | true
  citation   | "al-Jabarti (1880)." | true
  like_cf    | "He met the chief."  | true
  like_e_g   | "It weighed 5 g."    | true
  question   | "Was it plan B?"     | true
  cry        | "Go!"                | true
  word       | "He met"             | false
  comma      | "He left,"           | false
  colon      | "He said:"           | false
  year       | "al-Jabarti (1880)"  | false
  plain_note | "He left.12"         | true
  decimal    | "In table 2.1"       | false
  initial    | "So says A."         | false
  with_ayn   | "So says ʿA."        | false
  with_mark  | "So says A\u{304}."  | false
  cf         | "(Cf."               | false
  e_g        | "So, e.g."           | false
  i_e        | "So, i.e."           | false
  viz        | "So, viz."           | false
  title      | "He met Prof."       | false
}

table Mark    | text: Str {
  double      | "”"
  single      | "’"
  straight    | "\""
  apostrophe  | "'"
  guillemet   | "\u{a0}»"
  parenthesis | ")"
  square      | "]"
  note        | "[1]"
  notes       | " [12, 13–15]"
  endnote     | "[iv]"
  raised      | "¹"
  raised_two  | "²⁴"
  dagger      | "†"
}

test "a name keeps its capital just where a sentence starts, whatever marks come between" (
  marks: List<Mark>,
  is_wrapped: Bool,
) {
  for ending in Ending.all {
    // Nothing can be closed at the start of a paragraph.
    between = if ending is :nothing | :paragraph {
      ""
    } else {
      marks.map(mark => mark.text).join("") + if is_wrapped { "\n" } else { " " }
    }

    (before, name) = (ending.text + between, if ending.is_break { "Al" } else { "al" })
    expect revised("{before}Al-Gabarti (1880)") == "{before}{name}-Jabarti (1880)"
    expect revised("{before}al-Gabarti (1880)") == "{before}al-Jabarti (1880)"
  }
}

test "a mark that opens something leaves the entry's spelling" {
  before = each("", "He left. ", "He left.\n\n") + each("(", "[", "“", "‘", "\"", "'", "—")
  expect revised("{before}Al-Gabarti 1880") == "{before}al-Jabarti 1880"
}
