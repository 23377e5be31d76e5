import ./drafts { answered, draft_of, queries, revised_text }
import ./reference { Reference }
import ./samples { book }

fn orientalism() -> Reference { book("Said, Edward", "1978", "Orientalism") }

fn husayns() -> List<Reference> {
  [book("Husayn, Taha", "1926", "Poetry"), book("Husayn, Ahmad", "1926", "Faith")]
}

test "a given name after the family name gives way to the label, and ed. stays" {
  draft = draft_of(
    "(Said, E. 1978: 4) (Said, Edward 1978, 5) (Said, ed. 1978, 6)",
    [orientalism()],
    [book("Said, Edward", "1978", "The Idea of Palestine")],
  )

  expect queries(draft) == ""
  expect revised_text(draft) == "(Said 1978b: 4) (Said 1978b, 5) (Said, ed. 1978b, 6)"
}

test "a given name after the family name tells namesakes apart" {
  draft = draft_of("(Husayn, T. 1926: 7; Husayn, Ahmad 1926: 8)", husayns())
  expect queries(draft) == ""
  expect revised_text(draft) == "(Taha Husayn 1926: 7; Ahmad Husayn 1926: 8)"
}

test "a year isn't given names that already stand in its brackets" {
  draft =
    draft_of("(Said, *Orientalism*, 1978, 4). Said calls it a stage (1978, 63).", [orientalism()])
  expect queries(draft) == "not_listed []; no_names [1]"
}
