import ./drafts { draft_of, revised_text }
import ./samples { book }

fn revised(text: Str, author: Str = "al-Jabarti, Abd al-Rahman") -> Text {
  revised_text(draft_of(text, [book(author, "1880", "Ajaib")]))
}

test "a sentence keeps its capital after a short word, a closing quote or a note mark" {
  text =
    "He saw it. Al-Gabarti (1880) wrote “no.” Al-Gabarti (1880) left.[1] Al-Gabarti (1880) died."
  expect revised(text) == text.replace("Gabarti", "Jabarti")
}

test "a sentence keeps its capital if the name was written with an ayn first" {
  expect revised("He came. ʿAqqad (1880) left.", "al-ʿAqqad") == "He came. Al-ʿAqqad (1880) left."
}

test "within a sentence, the entry's spelling is used" {
  expect revised("It fell, as Al-Gabarti (1880) says (cf. Al-Gabarti 1880, 3).")
    == "It fell, as al-Jabarti (1880) says (cf. al-Jabarti 1880, 3)."
}
