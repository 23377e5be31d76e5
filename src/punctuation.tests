// Rewriting leaves the signs around a citation, though a name or a date may have its own.
import ./drafts { answered, draft_of, queries, revised_text }
import ./editions { editions_of }
import ./rulings { Ruling }
import ./samples { book }

test "a sentence that ends in n.d. still has one full stop" {
  list = [book("Jabarti", "n.d.", "Chronicle")]
  gains_letter =
    draft_of("See Jabarti n.d.\n\nIt is so.", list, [book("Jabarti", "n.d.", "Annals")])
  expect revised_text(gains_letter) == "See Jabarti n.d.-b.\n\nIt is so."

  loses_letter = draft_of("See Jabarti n.d.-a. It is so.", [book("Jabarti", "n.d.-a", "Chronicle")])
  expect revised_text(loses_letter) == "See Jabarti n.d. It is so."
}

test "a quotation mark isn't taken for a name's second ayn" {
  text = "He wrote, ‘ʿAbduh (1897) erred’."
  expect revised_text(draft_of(text, [book("ʿAbduh", "1897", "Risala")])) == text
}

table Name | text: Str {
  plain    | "Said"
  ayn      | "ʿAbduh"
  hamza    | "Wafaʾ"
}

table Year | text: Str {
  plain    | "1897"
  undated  | "n.d."
  lettered | "n.d.-a"
}

// A citation's name goes between `opening` and `middle`, and its year before `closing`.
table Frame | opening: Str  | middle: Str | closing: Str {
  bracketed | "It is so ("  | " "         | ")."
  page      | "See "        | " "         | ", 4."
  sentence  | "See "        | " "         | ". It is so."
  line      | "See "        | " "         | ".\nIt is so."
  paragraph | "See "        | " "         | ".\n\n“It is so.”"
  last      | "See "        | " "         | "."
  quoted    | "He wrote, ‘" | " ("        | ") erred’."
  name_only | "See '"       | "' ("       | ")."
}

// As in print, the full stop of "n.d." also ends a sentence.
fn Frame.around(self, name: Str, year: Str) -> Text {
  "{@opening}{name}{@middle}{year}{@closing}".replace("..", ".")
}

test "a sentence is punctuated as if its author had written the label" (
  frame: Frame,
  name: Name,
  year: Year,
  other_year: Year,
  is_merged: Bool,
) {
  list = [book(name.text, year.text, "Essays"), book(name.text, other_year.text, "Annals")]
  var draft = draft_of(frame.around(name.text, year.text), list[..1], list[1..])
  if is_merged {
    ruling = Ruling { works: [[2, 1]], across_editions: true }
    draft.rulings.record(ruling, editions_of(draft.printed_references(), draft.style))
  }

  if queries(draft) != "" { draft = answered(draft, [1]) }
  expect revised_text(draft)
    == frame.around(name.text, draft.bibliography().label_for(1).date.text())
}

test "a quotation mark before a given name stays" {
  text = "He wrote, ‘Taha Husayn (1926) erred’."
  list = [book("Husayn, Taha", "1926", "Poetry"), book("Husayn, Ahmad", "1926", "Faith")]
  expect revised_text(draft_of(text, list)) == text
}

// A given name as the text and the list have it, and as the label does.
table GivenName | written: Str | listed: Str | printed: Str {
  spelled       | "Taha"       | "Taha"      | "Taha"
  initial       | "T."         | "Taha"      | "Taha"
  by_initial    | "Taha"       | "T."        | "T."
  unlisted      | "Tewfik"     | "Tawfiq"    | "Tawfiq"
  ayn           | "ʿUmar"      | "ʿUmar"     | "ʿUmar"
  typed_ayn     | "‘Umar"      | "ʿUmar"     | "ʿUmar"
  ayn_initial   | "ʿUmar"      | "U."        | "U."
}

test "a given name is quoted as if its author had written the label" {
  (given, mark) = (each(GivenName.all), each("", "‘", "'", "`", "“"))
  list = [book("Husayn, {given.listed}", "1926", "Poetry")]
  others = [book("Husayn, Ahmad", "1926", "Faith")]
  var draft = draft_of("He wrote, {mark}{given.written} Husayn (1926) erred’.", list, others)
  if queries(draft) != "" { draft = answered(draft, [1]) }
  expect revised_text(draft) == "He wrote, {mark}{given.printed} Husayn (1926) erred’."
}
