// A press may ignore "Ibn" and "Abu" for sorting too. They don't stand for the article, or for each
// other.
import ./drafts { entries, queries, revised_texts, ruled, volume_of, with_list }
import ./reference { Reference }
import ./samples { book }

const sheet = `{"ignored_prefixes": ["al-", "el-", "Ibn", "Abu"]}`

test "a person has each of his prefixes, and only the article's forms stand for one another" {
  (first, second, printed_first, printed_second) = each(
    ("Ibn Arabi", "Ibn al-Arabi", "Ibn al-Arabi", "Ibn al-Arabi"),
    ("Ibn al-Arabi", "Ibn Arabi", "Ibn al-Arabi", "Ibn al-Arabi"),
    ("al-Jawzi", "Ibn al-Jawzi", "Ibn al-Jawzi", "Ibn al-Jawzi"),
    ("Abu Dawud", "Ibn Dawud", "Abu Dawud", "Ibn Dawud"),
    ("al-Hakim", "el-Hakim", "al-Hakim", "al-Hakim"),
  )

  draft = volume_of(
    [
      ("", [book(first, "1946", "Fusus")]),
      ("({second} 1911, 12)", [book(second, "1911", "Zahra")]),
    ],
    sheet,
  )
  expect entries(draft) == "{printed_second}. 1911. Zahra.\n{printed_first}. 1946. Fusus."
  expect revised_texts(draft)[1] == "({printed_second} 1911, 12)"
}

table Kin | text: Str {
  nobody  | ""
  son     | "Ibn "
  father  | "Abu "
}

data Form { kin: Kin, has_article: Bool }
type Forms = List<Form> where 1 <= it.size <= 4

fn Form.text(self) -> Text { "{@kin.text}{if @has_article { "al-" } else { "" }}Dawud" }

// Each of the `forms` has a chapter and a year of its own.
fn printed(forms: Forms, style: Str = sheet, lines: [Str] = []) -> List<Text> {
  years = List.filled_by(forms.size, at => "{1901 + at}")
  texts = List.filled_by(forms.size, at => "({forms[at].text()} {years[at]})")
  var chapters = List<(Str, List<Reference>)>()
  for at, form in forms {
    chapters.push((texts[at], [book(form.text(), years[at], "Zahra")]))
  }

  draft = with_list(volume_of(chapters, style), lines)
  labels = List.filled_by(forms.size, at => draft.bibliography().label_for(at + 1))
  expect revised_texts(draft) == labels.map(label => "({label.text()})")
  labels.map(label => label.names())
}

test "in any order of chapters, a name has its own person's prefixes and no other's" (
  forms: Forms,
) {
  // One with no "Ibn" or "Abu" is the person who has one, unless there are two.
  has_both = forms.any(form => form.kin is :son) and forms.any(form => form.kin is :father)
  expected = forms.map(form => {
    same = forms.filter(other => not has_both or other.kin == form.kin)
    kin = same.first_where(other => other.kin is not :nobody)?.kin else Kin.nobody
    Form { kin, has_article: same.any(other => other.has_article) }.text()
  })

  expect printed(forms) == expected
}

test "no house spelling or list of people drops, replaces or doubles a prefix" (
  form: Form,
  print: Form,
  is_house_spelling: Bool,
  has_bare_spelling: Bool,
) {
  spellings = if has_bare_spelling { `["Dawud"]` } else { "[]" }
  group = `{"print": "` + print.text() + `", "spellings": ` + spellings + "}"
  name = if is_house_spelling {
    printed([form], sheet.replace("]}", `], "equivalents": [` + group + "]}"))[0]
  } else {
    printed([form], lines: [print.text()])[0]
  }

  // It may gain a prefix of the print's, where it has none of that kind.
  kins = [form.kin, if form.kin is :nobody { print.kin } else { form.kin }]
  articles = [form.has_article, form.has_article or print.has_article]
  expect kins.any(kin => articles.any(has_article => name == Form { kin, has_article }.text()))
}

test "a citation keeps each prefix that it's written with, or else she corrects the chapter" (
  listed: Form,
  written: Form,
) {
  draft = volume_of([("({written.text()} 1911)", [book(listed.text(), "1911", "Zahra")])], sheet)
  if listed.kin != written.kin and listed.kin is not :nobody and written.kin is not :nobody {
    expect queries(draft) == "not_listed []"
    return
  }

  both = Form {
    kin: if listed.kin is :nobody { written.kin } else { listed.kin },
    has_article: listed.has_article or written.has_article,
  }

  expect revised_texts(draft) == ["({both.text()} 1911)"]
}

test "equivalents stand for one another, and so do the article's forms" {
  (group, first, second, expected) = each(
    (`{"spellings": ["Ibn", "bin"]}`, "bin Baz", "Ibn al-Baz", "bin al-Baz"),
    (`{"print": "Ibn", "spellings": ["bin"]}`, "bin Baz", "Ibn Baz", "Ibn Baz"),
    (`{"spellings": ["Abu Dawud", "Ibn Dawud"]}`, "Abu Dawud", "Ibn Dawud", "Abu Dawud"),
    (`{"print": "Abu Dawud", "spellings": ["Ibn Dawud"]}`, "Ibn Dawud", "Ibn Dawud", "Abu Dawud"),
    (
      `{"print": "Ibn Arabi", "spellings": ["Ibn al-Arabi"]}`,
      "Ibn al-Arabi",
      "Arabi",
      "Ibn al-Arabi",
    ),
    (`{"spellings": ["Abul Fida", "Abu al-Fida"]}`, "Abul Fida", "Abu al-Fida", "Abul Fida"),
    ("", "as-Sayyid", "Abu El Sayyid", "Abu as-Sayyid"),
    ("", "La Roque", "de La Roque", "de La Roque"),
  )

  style =
    `{"ignored_prefixes": ["al-", "as-", "El", "Ibn", "bin", "Abu", "de", "la"], "equivalents": [`
  list: List<Reference> = [book(first, "1911", "Zahra"), book(second, "1946", "Fusus")]
  expect entries(volume_of([("", list)], style + group + "]}"))
    == "{expected}. 1911. Zahra.\n{expected}. 1946. Fusus."
}

test "a rival prefix gives way where she says that the two are one" {
  list: List<Reference> = [book("Abu Dawud", "1911", "Zahra"), book("Ibn Dawud", "1911", "Zahra")]
  draft = volume_of([("(Ibn Dawud 1911)", list)], sheet)
  expect revised_texts(ruled(draft, [[1], [2]])) == ["(Ibn Dawud 1911b)"]
  expect revised_texts(ruled(draft, [[1, 2]])) == ["(Abu Dawud 1911)"]
  expect revised_texts(ruled(with_list(draft, ["Abu Dawud = Ibn Dawud"]), [[1], [2]]))
    == ["(Abu Dawud 1911b)"]
}

test "she's asked before another chapter's prefix replaces one that only the text has" {
  chapters: List<(Str, List<Reference>)> = [
    ("(Abu Dawud 1911)", [book("Dawud", "1911", "Sunan")]),
    ("", [book("Ibn Dawud", "1932", "Zahra")]),
  ]
  expect queries(volume_of(chapters, sheet)) == "more_names [1]"
}
