import ./drafts { draft_of, entries, ruled }
import ./samples { book, house, mahfouz_json, numbered, people, sheet_json }

fn proposed(references: [Reference]) -> Text { "{find(numbered(references), house()).proposals}" }

test "one work is proposed across spellings of its author and its title" {
  references = [
    book("Maḥfūẓ, Najīb", "1956a", "Bayna al-Qaṣrayn"),
    book("Said, Edward", "1978", "Orientalism: Western Conceptions of the Orient"),
    book("Mahfouz, N.", "1956", "Bein El Kasrein"),
    book("Mahfouz, Naguib", "1956b", "Qasr al-Shawq"),
    book("Said, E.", "1978", "Orientalsim"),
    book("Mahfoudh", "1956", "Bain al-Qasrain: Riwaya"),
  ]

  expect proposed(references) == "[[1, 3, 6], [2, 5]]"
}

test "names are the same only by the press's equivalents" {
  expect proposed([book("Haykal", "1914", "Zaynab"), book("Heikal", "1914", "Zaynab")]) == "[]"
}

test "another edition or translation is kept apart" {
  walk = book("Mahfouz", "1990", "Palace Walk")
  (other, aspect) = each(
    (Reference { ..walk, year: "2001" }, Aspect.year),
    (Reference { ..walk, edition: "2nd" }, Aspect.edition),
    (Reference { ..walk, translators: people("Hutchins") }, Aspect.translators),
    (Reference { ..walk, language: "French" }, Aspect.language),
    (Reference { ..walk, editors: people("Allen") }, Aspect.editors),
    (Reference { ..walk, volume: "2" }, Aspect.volume),
  )

  findings = find(numbered([walk, other, walk]), house())
  expect "{findings.proposals}" == "[[1, 3]]" and "{findings.kept_apart}" == "[[1, 2, 3]]"
  expect differences([walk, other], house()) == [aspect]
}

test "one edition is proposed however it's written" {
  walk = book("Mahfouz", "1990", "Palace Walk")
  first = Reference { ..walk, edition: "First edition", publisher: "Doubleday" }
  expect proposed([walk, first]) == "[[1, 2]]"
  expect differences([walk, first], house()) == [:publisher]

  second = Reference { ..walk, edition: "2nd ed.", translators: people("Hussein, T.") }
  same = Reference { ..walk, edition: "2", translators: people("Ḥusayn, Ṭāhā") }
  expect proposed([second, same]) == "[[1, 2]]"
}

test "an article is one edition, whether or not its journal's volume and editor are given" {
  short = Reference { ..book("Said, Edward", "1978", "Islam"), container: "Alif" }
  full = Reference { ..short, volume: "2", editors: people("Allen, Roger") }
  draft = draft_of("", [full], [short], sheet: mahfouz_json)
  review = draft.review()
  [proposal] = review.proposals else panic("there's one proposal")
  expect proposal.references.map(each => each.id) == [1, 2]
  expect proposal.differences == [:volume, :editors] and review.kept_apart.is_empty()
  expect entries(ruled(draft, [[1, 2]]))
    == "Said, Edward. 1978. Islam. Alif 2. Edited by Roger Allen."
}

fn plain_distance(a: [u8], b: [u8]) -> Int {
  if a.is_empty() or b.is_empty() { return a.size + b.size }

  replaced = plain_distance(a[1..], b[1..]) + if a[0] == b[0] { 0 } else { 1 }
  min(replaced, 1 + min(plain_distance(a[1..], b), plain_distance(a, b[1..])))
}

type Short = List<u8> where it.size <= 6

test "is_within agrees with the plain edit distance" (a: Short, b: Short) {
  (left, right) = (a.map(byte => byte % 3), b.map(byte => byte % 3))
  for edits in 0..=2 {
    expect is_within(left, right, edits) == (plain_distance(left, right) <= edits)
  }
}

test "translators who share only a family name make different translations" {
  quran = book("Quran", "n.d.", "The Quran")
  list = [
    Reference { ..quran, translators: people("Ali, Abdullah Yusuf") },
    Reference { ..quran, translators: people("Ali, Ahmed") },
  ]

  review = draft_of("", list).review()
  expect review.proposals.is_empty()
  expect review.kept_apart.map(each => each.differences) == [[Aspect.translators]]
  expect draft_of("", list, works: [[1, 2]]) fails :other_edition(2)
}

test "a note that a merge would drop is named as a difference" {
  whole = book("Ibn Khaldun", "1967", "The Muqaddimah")
  expect "{differences([whole, Reference { ..whole, note: "Abridged" }], house())}" == "[note]"
}

// How a list may name a translator or an editor, and who that could be.
table Credit | name: Str             | could_be: Str {
  abdullah   | "Ali, Abdullah Yusuf" | "abdullah"
  shorter    | "Ali, ʿAbdullāh"      | "abdullah"
  initials   | "Ali, A. Y."          | "abdullah ahmed"
  ahmed      | "Ali, Ahmed"          | "ahmed"
  initial    | "Ali, A."             | "abdullah ahmed"
  muhammad   | "Ali, Muhammad"       | "muhammad"
  equivalent | "Ali, Mohamed"        | "muhammad"
  family     | "Ali"                 | "abdullah ahmed muhammad"
}

type Credits = List<Credit> where 2 <= it.size <= 5

fn may_be_one(credits: [Credit]) -> Bool {
  credits[0].could_be.words().any(who => credits.all(credit => credit.could_be.contains(who)))
}

test "one proposal or one merge never has two people's translations or editions" (
  credits: Credits,
  are_editors: Bool,
) {
  quran = book("Quran", "n.d.", "The Quran")
  list = credits.map(credit => if are_editors {
    Reference { ..quran, editors: people(credit.name) }
  } else {
    Reference { ..quran, translators: people(credit.name) }
  })

  proposals = find(numbered(list), house()).proposals
  for ids in proposals { expect may_be_one(ids.map(id => credits[id - 1])) }

  all = List.filled_by(list.size, at => at + 1)
  if not may_be_one(credits) {
    expect draft_of("", list, works: [all], sheet: sheet_json) fails :other_edition(_)
  } else {
    expect proposals == [all]
    expect draft_of("", list, works: [all], sheet: sheet_json) succeeds
  }
}
