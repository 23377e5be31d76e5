// A year may have its first edition's before it, as in "[1950] 1957".
import ./drafts { answered, draft_of, queries, revised_text, with_first_choices }
import ./samples { book }

test "a year's names go before its original date" {
  list = [book("Mahfouz, Naguib", "1957", "Sugar Street")]
  draft = draft_of("He calls it a world ([1950] 1957, 4).", list)
  expect queries(draft) == "no_names [1]"
  expect revised_text(answered(draft, [1])) == "He calls it a world (Mahfouz [1950] 1957, 4)."
}

// A year's names belong between `before` and `after`.
table Frame | before: Str           | after: Str {
  bracketed | "It is so ("          | ", 4)."
  square    | "It is so ["          | "]."
  see       | "It is so (see "      | ")."
  further   | "(Said 1978; again, " | ": 4)"
  after_old | "[1940] He says so (" | " [1951])."
}

test "a year that gets its names comes out as if its author had written them" {
  frame = each(Frame.all)
  original = each("", "[1950] ", "[1950]", "[1950]\n", "[1949–50] ", "[n.d.] ", "[١٩٥٠] ")
  list = [book("al-Hakim", "1957", "Prison"), book("Said", "1978", "Orientalism")]
  text = "{frame.before}{original}1957{frame.after}"
  draft = with_first_choices(draft_of(text, list, [book("al-Hakim", "1957", "Essays")]))
  expect revised_text(draft) == "{frame.before}al-Hakim {original}1957b{frame.after}"
}

test "names don't go before a year that's a citation itself, or run into a word" {
  list = [book("Said", "1950", "Essays"), book("Mahfouz", "1957", "Sugar Street")]
  expect revised_text(answered(draft_of("([1950]1957)", list), [1, 2]))
    == "([Said 1950]Mahfouz 1957)"
  expect revised_text(answered(draft_of("(see[1950] 1957)", list), [2]))
    == "(see Mahfouz [1950] 1957)"
}

test "names go before an original date that follows another citation" {
  list = [book("Said", "1978", "Orientalism"), book("Mahfouz", "1957", "Sugar Street")]
  draft = draft_of("(Said 1978, 12; [1950] 1957)", list)
  expect revised_text(answered(draft, [2])) == "(Said 1978, 12; Mahfouz [1950] 1957)"
}
