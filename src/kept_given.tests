// A given name stays before its author, though the book spells his family name quite otherwise.
import ./drafts { draft_of, revised_text, with_list }
import ./samples { book }

fn printed_as(text: Str, listed: Str, print: Str) -> Text {
  draft = draft_of(text, [book(listed, "1957", "Sugar Street")])
  revised_text(with_list(draft, ["{print} = {listed}"]))
}

test "a given name stays if it's the printed one, and goes with a pen name" {
  expect printed_as("Najib Mahfoud (1957) says.", "Mahfoud, Najib", "Mahfouz, Naguib")
    == "Najib Mahfouz (1957) says."
  expect printed_as("Ali Ahmad Said (1957) says.", "Said, Ali Ahmad", "Adonis")
    == "Adonis (1957) says."
}
