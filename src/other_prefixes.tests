// A press may ignore "Ibn" and "Abu" for sorting too. They don't stand for the article, or for each
// other.
import ./drafts { entries, revised_texts, volume_of }
import ./samples { book }

const sheet = `{"ignored_prefixes": ["al-", "el-", "Ibn", "Abu"]}`

test "a person has each of his prefixes, and only the article's forms stand for one another" {
  (first, second, printed_first, printed_second) = each(
    ("Ibn Arabi", "Ibn al-Arabi", "Ibn al-Arabi", "Ibn al-Arabi"),
    ("Ibn al-Arabi", "Ibn Arabi", "Ibn al-Arabi", "Ibn al-Arabi"),
    ("al-Jawzi", "Ibn al-Jawzi", "Ibn al-Jawzi", "Ibn al-Jawzi"),
    ("Abu Dawud", "Ibn Dawud", "Abu Dawud", "Ibn Dawud"),
    ("al-Hakim", "el-Hakim", "al-Hakim", "al-Hakim"),
  )

  draft = volume_of(
    [
      ("", [book(first, "1946", "Fusus")]),
      ("({second} 1911, 12)", [book(second, "1911", "Zahra")]),
    ],
    sheet,
  )
  expect entries(draft) == "{printed_second}. 1911. Zahra.\n{printed_first}. 1946. Fusus."
  expect revised_texts(draft)[1] == "({printed_second} 1911, 12)"
}
