// A label's given name isn't printed after the one that a chapter's author wrote.
import ./drafts { answered, draft_of, queries, revised_text }
import ./reference { Reference }
import ./samples { book }

fn poetry(author: Str) -> Reference { book(author, "1926", "Poetry") }

fn faith() -> Reference { book("Husayn, Ahmad", "1926", "Faith") }

test "the editor is asked before the label's initial replaces a word" {
  text = "So Taha Husayn (1926, 7) says. Thus Husayn (1926, 8) ends."
  draft = draft_of(text, [poetry("Husayn, T.")], [faith()])
  expect queries(draft) == "more_names [1]" and draft.review().queries[0].at == 16
  expect revised_text(answered(draft, [1]))
    == "So T. Husayn (1926, 7) says. Thus T. Husayn (1926, 8) ends."

  alone = draft_of(text, [poetry("Husayn, T.")])
  expect queries(alone) == "" and revised_text(alone) == text
}

test "a given name isn't doubled by a label that has it in a whole name" {
  draft = draft_of("Taha Husayn (1926)", [poetry("Husayn, T.")], [poetry("Taha Husayn")], [[2, 1]])
  expect revised_text(draft) == "Taha Husayn (1926)"
}
