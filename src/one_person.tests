// What a volume's list of people does to its bibliography and its citations.
import ./drafts {
  answered, entries, groups, proposed, queries, revised_texts, ruled, volume_of, with_list,
}
import ./reference { Reference }
import ./review { Draft }
import ./samples { book, mahfouz_json, people }

fn three_runs() -> Draft {
  volume_of(
    [
      (
        "(Mahfuz 1956, 12; 1959)",
        [
          book("Mahfuz, N.", "1956", "Palace Walk"),
          book("Mahfuz, N.", "1959", "Children of the Alley"),
        ],
      ),
      (
        "(Mahfouz 1947; 1957, 3)",
        [
          book("Mahfouz, Naguib", "1947", "Midaq Alley"),
          book("Mahfouz, Naguib", "1957", "Sugar Street"),
        ],
      ),
      ("Najib Mahfuz (1957, 40) agrees.", [book("Mahfuz, Najib", "1957", "Palace of Desire")]),
    ],
    mahfouz_json,
  )
}

test "one person's works are printed, sorted and lettered in one run" {
  expect three_runs().review().is_ready
  expect groups(three_runs()) == "Mahfuz, N. [1, 2]; Mahfouz, Naguib [3, 4]; Mahfuz, Najib [5]"

  draft = with_list(three_runs(), ["Mahfouz, Naguib = Mahfuz, N.; Mahfuz, Najib @3"])
  expect groups(draft) == "" and with_list(draft, []).review() == three_runs().review()
  expect entries(draft) == """
    Mahfouz, Naguib. 1947. Midaq Alley.
    Mahfouz, Naguib. 1956. Palace Walk.
    Mahfouz, Naguib. 1957a. Palace of Desire.
    Mahfouz, Naguib. 1957b. Sugar Street.
    Mahfouz, Naguib. 1959. Children of the Alley.
    """
  expect revised_texts(draft)
    == ["(Mahfouz 1956, 12; 1959)", "(Mahfouz 1947; 1957b, 3)", "Najib Mahfouz (1957a, 40) agrees."]
}

test "a name covers no other given name, and no other chapter" {
  line = each("Mahfouz, N.", "Mahfouz, Naguib = Mahfuz, Najib @2", "Said, Edward = Mahfuz")
  expect entries(with_list(three_runs(), [line])) == entries(three_runs())
}

fn one_book_twice() -> Draft {
  volume_of([
    ("", [book("al-Tahtawi, Rifaa", "1834", "Takhlis al-ibriz")]),
    ("(el-Tahtaoui 1834, 9)", [book("el-Tahtaoui, R.", "1834", "Takhlis al-ibriz")]),
  ])
}

test "the list raises a proposal, and merges nothing" {
  expect proposed(one_book_twice()).is_empty()
  expect groups(one_book_twice()) == "al-Tahtawi, Rifaa [1]; el-Tahtaoui, R. [2]"

  draft = with_list(one_book_twice(), ["al-Tahtawi, Rifaa = el-Tahtaoui, R."])
  expect proposed(draft) == [[1, 2]]
  expect draft.review().bibliography.size == 2 and not draft.review().is_ready
  expect entries(ruled(draft, [[2, 1]])) == "al-Tahtawi, Rifaa. 1834. Takhlis al-ibriz."
  expect revised_texts(ruled(draft, [[2, 1]]))[1] == "(al-Tahtawi 1834, 9)"

  apart = with_list(one_book_twice(), ["al-Tahtawi, Rifaa", "el-Tahtaoui, R."])
  expect proposed(apart).is_empty() and entries(apart) == entries(one_book_twice())
  expect groups(apart) == ""
}

test "a name with a chapter outranks the same one without" {
  both = volume_of([
    ("(Husayn 1926, 7)", [book("Husayn, T.", "1926", "Poetry")]),
    ("(Husayn 1926, 7)", [book("Husayn, T.", "1926", "Faith")]),
  ])

  draft = with_list(both, ["Husayn, Taha = Husayn, T.", "Husayn, Tawfiq = Husayn, T. @2"])
  expect entries(draft) == "Husayn, Taha. 1926. Poetry.\nHusayn, Tawfiq. 1926. Faith."
  expect revised_texts(draft) == ["(Taha Husayn 1926, 7)", "(Tawfiq Husayn 1926, 7)"]

  // A `print` isn't looked up again.
  expect entries(with_list(both, ["Amin = Husayn, T.", "Zaki = Amin @1"]))
    == "Amin. 1926a. Faith.\nAmin. 1926b. Poetry."
}

test "a print gets the house spelling, for a coauthor, an editor and a translator too" {
  names = people("Naguib Mahfouz")
  work = Reference {
    ..book("Said; Naguib Mahfouz", "1978", "Talks"),
    editors: names,
    translators: names,
  }

  draft = with_list(volume_of([("", [work])], mahfouz_json), ["Mahfuz, N. = Naguib Mahfuz"])
  expect entries(draft)
    == "Said and N. Mahfouz. 1978. Talks. Edited by N. Mahfouz. Translated by N. Mahfouz."
}

test "letters go by who the printed names may be" {
  list = [book("Hussein, T.", "1926", "Poetry"), book("Taha Husayn", "1926", "The Days")]
  draft = with_list(volume_of([("", copy list)]), ["Husayn, Taha = Hussein, T."])
  expect draft.bibliography().entries.map(entry => entry.label)
    == ["Husayn 1926a", "Taha Husayn 1926b"]
}

fn whole_and_inverted() -> Draft {
  volume_of([
    ("(Tawfiq al-Hakim 1933, 5)", [book("Tawfiq al-Hakim", "1933", "Return of the Spirit")]),
    (
      "(Hakim 1933, 6)",
      [
        book("Hakim, T.", "1933", "People of the Cave"),
        book("Idris, Yusuf", "1954", "Cheapest Nights"),
      ],
    ),
  ])
}

test "a print takes the prefix of a whole name" {
  expect groups(whole_and_inverted()) == "Tawfiq al-Hakim,  [1]; Hakim, T. [2]"

  draft = with_list(whole_and_inverted(), ["Hakim, Tawfiq = Tawfiq al-Hakim; Hakim, T."])
  expect entries(draft) == """
    al-Hakim, Tawfiq. 1933a. People of the Cave.
    al-Hakim, Tawfiq. 1933b. Return of the Spirit.
    Idris, Yusuf. 1954. Cheapest Nights.
    """
  expect revised_texts(draft) == ["(al-Hakim 1933b, 5)", "(al-Hakim 1933a, 6)"]
}

test "a merged reference's prefix is kept, whichever of the two is covered" {
  both = volume_of([
    ("", [book("Hakim, T.", "1933", "Return")]),
    ("", [book("al-Hakim, Tewfik", "1933", "Return")]),
  ])

  merged = ruled(both, [[1, 2]])
  expect entries(with_list(merged, ["Hakeem, Tawfiq = Hakim, T."]))
    == "al-Hakeem, Tawfiq. 1933. Return."
  expect entries(with_list(merged, ["Adonis = Hakim, Tewfik"])) == "al-Hakim, T. 1933. Return."
}

test "a coauthor's prefix stays his own" {
  both = volume_of([
    ("", [book("Hakim, T.; al-Hakim, Ali", "1933", "Talks")]),
    ("", [book("al-Hakim, Ali; Hakim, T.", "1933", "Talks")]),
  ])

  expect entries(with_list(ruled(both, [[1, 2]]), ["Hakim, Tawfiq = Hakim, T."]))
    == "Hakim, Tawfiq, and Ali al-Hakim. 1933. Talks."
}

test "a name that clashes for one chapter is nobody's there" {
  both = volume_of(
    [
      ("", [book("Mahfuz, N.", "1956", "Palace Walk")]),
      ("", [book("Mahfuz, N.", "1957", "Births")]),
    ],
    mahfouz_json,
  )

  draft = with_list(both, [
    "Mahfouz, Naguib = Mahfuz, N.",
    "Mahfouz, Nabil = Mahfuz, N. @2",
    "Mahfouz, Nadia = Mahfouz, N. @2",
  ])

  expect entries(draft) == "Mahfouz, N. 1957. Births.\nMahfouz, Naguib. 1956. Palace Walk."
  expect draft.review().name_clashes.map(clash => (clash.chapter, clash.people)) == [(2, [1, 2])]
}

test "a given name doesn't stay where it would lead to another's entry" {
  (text, expected) = each(
    ("Najib Mahfuz (1957, 4)", "Mahfouz (1957, 4)"),
    ("Najib Mahfuz (1956; 1957)", "Mahfouz (1956; 1957)"),
  )

  novels = [book("Mahfuz, Najib", "1957", "Sugar Street"), book("Mahfuz, Najib", "1956", "Walk")]
  both =
    volume_of([(text, copy novels), ("", [book("Najib Mahfouz", "1957", "Births")])], mahfouz_json)
  expect queries(both) == "" and queries(with_list(both, ["Mahfouz, N. = Mahfuz, Najib"])) == ""

  draft = with_list(both, ["Mahfouz, Naguib = Mahfuz, Najib"])
  expect draft.bibliography().entries.map(entry => entry.label)
    == ["Mahfouz 1956", "Mahfouz 1957", "Najib Mahfouz 1957"]
  [query] = draft.review().queries else panic("there's one query")
  expect query.doubt == :more_names
  expect revised_texts(answered(draft, [query.candidates[0]]))[0] == expected
}
