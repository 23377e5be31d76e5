// One list may give a name whole, as "Taha Husayn", where another has "Husayn, Taha".
import ./drafts { draft_of, entries, queries, revised_text }
import ./merge { merge }
import ./review { Draft }
import ./samples { book }

const both_forms = "Taha Husayn (1926, 4) says so (Husayn 1926, 5)."

// Chapter 1 lists `author`, and chapter 2 lists and cites a `title` of the whole name's.
fn with_whole_name(text: Str, author: Str, title: Str, works: [List<Int>] = []) -> Draft {
  list = [book(author, "1926", "On Pre-Islamic Poetry")]
  var draft = draft_of(text, list, [book("Taha Husayn", "1926", title)], works)
  edit second = draft.chapters.get(2) else panic("a draft has a second chapter")
  second.text = "Taha Husayn (1926, 6) recalls it."
  draft
}

fn proposed(draft: Draft) -> List<List<Int>> {
  draft.review().proposals.map(proposal => proposal.references.map(each => each.id))
}

test "a name that's listed whole shares its letters with the inverted one" {
  author = each("Husayn, Taha", "Husayn, T.")
  draft = with_whole_name(both_forms, author, "The Days")
  expect proposed(draft).is_empty() and queries(draft) == ""
  expect revised_text(draft) == "Taha Husayn (1926a, 4) says so (Husayn 1926a, 5)."
  expect merge(draft).chapters.get(2)?.text == "Taha Husayn (1926b, 6) recalls it."
  expect entries(draft)
    == "{author.trim_suffix(".")}. 1926a. On Pre-Islamic Poetry.\n"
      + "Taha Husayn. 1926b. The Days."
}

test "one title is proposed under a whole name and an inverted one" {
  draft = with_whole_name(both_forms, "Husayn, Taha", "On Pre-Islamic Poetry", [[1, 2]])
  expect proposed(draft) == [[1, 2]]
  expect entries(draft) == "Husayn, Taha. 1926. On Pre-Islamic Poetry."
}

test "a whole name isn't taken for a namesake's" {
  draft = with_whole_name("(Husayn 1926, 5)", "Husayn, Ahmad", "On Pre-Islamic Poetry")
  expect proposed(draft).is_empty()
  expect draft.bibliography().entries.map(entry => entry.label)
    == ["Husayn 1926", "Taha Husayn 1926"]
}
