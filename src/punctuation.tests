// Rewriting leaves the signs around a citation, though a name or a date may have its own.
import ./drafts { draft_of, revised_text }
import ./samples { book }

test "a sentence that ends in n.d. still has one full stop" {
  list = [book("Jabarti", "n.d.", "Chronicle")]
  gains_letter =
    draft_of("See Jabarti n.d.\n\nIt is so.", list, [book("Jabarti", "n.d.", "Annals")])
  expect revised_text(gains_letter) == "See Jabarti n.d.-b.\n\nIt is so."

  loses_letter = draft_of("See Jabarti n.d.-a. It is so.", [book("Jabarti", "n.d.-a", "Chronicle")])
  expect revised_text(loses_letter) == "See Jabarti n.d. It is so."
}

test "a quotation mark isn't taken for a name's second ayn" {
  text = "He wrote, ‘ʿAbduh (1897) erred’."
  expect revised_text(draft_of(text, [book("ʿAbduh", "1897", "Risala")])) == text
}
