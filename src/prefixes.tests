// A prefix is printed once, wherever a reference list or a chapter's text has put it.
import ./drafts { draft_of, entries, revised_text }
import ./reference { Reference }
import ./samples { book }

fn ajaib(authors: Str) -> Reference { book(authors, "1880", "Ajaib") }

test "a prefix that ends a given name belongs to the family name" {
  draft = draft_of("So says al-Gabarti (1880, 3).", [ajaib("Jabarti, Abd al-Rahman al-")])
  expect revised_text(draft) == "So says al-Jabarti (1880, 3)."
  expect entries(draft) == "al-Jabarti, Abd al-Rahman. 1880. Ajaib."
}

test "a catalogue's form of a name merges with the usual one" {
  draft = draft_of(
    "(Jabarti 1880)",
    [ajaib("Jabarti, Abd al-Rahman al-")],
    [ajaib("al-Jabarti, Abd al-Rahman")],
    works: [[1, 2]],
  )

  expect draft.review().proposals.map(proposal => proposal.differences.size) == [0]
  expect revised_text(draft) == "(al-Jabarti 1880)"
  expect entries(draft) == "al-Jabarti, Abd al-Rahman. 1880. Ajaib."
}

test "a citation keeps a prefix that its entry lacks" {
  draft = draft_of("(al-Gabarti 1880, 3) and (Gabarti 1880, 4)", [ajaib("Jabarti, Abd al-Rahman")])
  expect revised_text(draft) == "(al-Jabarti 1880, 3) and (Jabarti 1880, 4)"
  expect entries(draft) == "Jabarti, Abd al-Rahman. 1880. Ajaib."
  expect draft.bibliography().entries[0].label == "Jabarti 1880"
}

test "a house spelling with a prefix doesn't add a second one" {
  sheet = `
    {"ignored_prefixes": ["al-"], "equivalents": [{"print": "al-Jabarti", "spellings": ["Gabarti"]}]}
    `
  expect revised_text(draft_of("(al-Gabarti 1880)", [ajaib("al-Gabarti")], sheet: sheet))
    == "(al-Jabarti 1880)"
}

test "a given name's prefix is printed once" {
  (listed, written) = each(("al-Tayyib", "al-Tayyib"), ("Tayyib", "Al-Tayyib"))
  list = [book("Salih, {listed}", "1966", "Season"), book("Salih, Fakhri", "1966", "Essays")]
  expect revised_text(draft_of("as {written} Salih (1966)", list)) == "as {written} Salih (1966)"
}
