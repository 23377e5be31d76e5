// A year may have its first edition's before it, as in "[1950] 1957".
import ./drafts { answered, draft_of, queries, revised_text }
import ./samples { book }

test "a year's names go before its original date" {
  list = [book("Mahfouz, Naguib", "1957", "Sugar Street")]
  draft = draft_of("He calls it a world ([1950] 1957, 4).", list)
  expect queries(draft) == "no_names [1]"
  expect revised_text(answered(draft, [1])) == "He calls it a world (Mahfouz [1950] 1957, 4)."
}
