import ./samples { house, style_of }

test "equivalent spellings have one key" {
  style = house()
  expect style.key(each("Maḥfūẓ", "MAHFOUDH", "Mahfuz")) == style.key("Mahfouz")
  expect style.key(each("El-Gabarti", "El Gabarti", "Jabartī")) == style.key("al-Jabarti")
  expect style.key(each("Abdelrahman", "‘Abd al-Raḥmān")) == style.key("Abdurrahman")
  expect style.key("Mohamed Hussein") == style.key("Muḥammad Ḥusayn")
}

test "other names have other keys" {
  style = house()
  expect style.key("Mahfuzi") != style.key("Mahfuz")
  expect style.key("Alami") != style.key("Ami")
  expect style.key("as Said") != style.key("Said")
  expect Style {}.key("Mahfuz") != Style {}.key("Mahfouz")
}

test "only a prefix at the start is ignored for sorting" {
  style = house()
  expect style.sort_key("al-Jabartī") == "jabarti"
  expect style.sort_key("El Saadawi") == "saadawi"
  expect style.sort_key("ʿAbd al-Malik") == "abdalmalik"
  expect style.sort_key("El") == "el"
}

test "only an ignored prefix with its hyphen moves from the end of a given name" {
  (family, given, filed) = each(
    ("Saadawi", "Nawal, El- ", "El-Saadawi|Nawal"),
    ("Al Jabarti", "A. al-", "Al Jabarti|A."),
    ("El Jabarti", "A. al-", "El Jabarti|A."),
    ("Saadawi", "Nawal El", "Saadawi|Nawal El"),
    ("Hakim", "Jamal-", "Hakim|Jamal-"),
    ("Din", "Nur ad-", "Din|Nur ad-"),
    ("Din", "Nur -", "Din|Nur -"),
  )

  name = house().filed(family, given)
  expect "{name.family}|{name.given}" == filed
}

test "a name is printed in the press's spelling" {
  style = house()
  expect style.respell(" Najīb  Maḥfūẓ ") == "Naguib Mahfouz"
  expect style.respell("El-Gabarti") == "El-Jabarti"
  expect style.respell("'Abdel-Rahman Hussein") == "ʿAbd al-Rahman Husayn"
  expect style.respell("Mohamed Ṣabrī") == "Mohamed Ṣabrī"
}

test "no spelling of the press's drops a prefix" {
  sheet = `
    {"ignored_prefixes": ["al-", "el-"], "equivalents": [
      {"print": "Jabarti", "spellings": ["al-Gabarti", "Gabarti"]},
      {"print": "ElBaradei", "spellings": []},
      {"print": "al-Sayyid", "spellings": ["El-Sayed"]}]}
    `
  style = style_of(sheet)
  expect style.respell("al-Gabarti") == "al-Jabarti"
  expect style.respell("El-Baradei") == "ElBaradei"
  expect style.respell("El-Sayed") == "al-Sayyid"
}

test "a press can print one prefix for another, which leaves initials alone" {
  style = style_of(
    `{"ignored_prefixes": ["al-", "el-"], "equivalents": [{"print": "al", "spellings": ["el"]}]}`
  )
  expect style.respell("El-Masri") == "al-Masri"
  expect style.respell("E. L. Doctorow") == "E. L. Doctorow"
  expect style.key("El-Masri") == style.key("Masri")
}

test "a spelling can't be in two groups" {
  sheet = json.decode<Sheet>(
    `{"equivalents": [{"spellings": ["Saʿid", "Saeed"]}, {"spellings": ["Said"]}]}`
  )
  expect Style(sheet) fails Overlap { first: 0, second: 1 }
}

test "any name can be respelled, and keeps its key" (name: Text) {
  style = house()
  expect style.key(style.respell(name)) == style.key(name)
}

test "listing a name with its prefix doesn't part it from its other forms" {
  style = style_of(
    `{"ignored_prefixes": ["al-", "el-"], "equivalents": [{"print": "al-Jabarti", "spellings": ["al-Gabarti"]}]}`
  )
  expect style.key(each("el-Gabarti", "Gabarti")) == style.key("al-Gabarti")
  expect style.respell("el-Gabarti") == "al-Jabarti"

  // Without a prefix it may be someone else's name, such as a given name.
  expect style.respell("Gabarti") == "Gabarti"
}

table Article | text: Str {
  bare        | ""
  al          | "al-"
  el          | "El "
}

// One name, such as "al-Sayyid al-Gabarti", in either spelling and with any prefixes.
data Form { first: Article, inner: Article, is_other_spelling: Bool }

fn Form.text(self, is_compound: Bool) -> Text {
  last = "{@inner.text}{if @is_other_spelling { "Gabarti" } else { "Jabarti" }}"
  if is_compound { "{@first.text}Sayyid {last}" } else { last }
}

test "whichever prefixes the press lists a name with, all its forms have one key" (
  print: Form,
  listed: Form,
  written: Form,
  is_compound: Bool,
) {
  names = [
    Form { ..print, is_other_spelling: false },
    Form { ..listed, is_other_spelling: true },
  ].map(form => form.text(is_compound))
  style = Style(Sheet {
    equivalents: [Equivalents { print: names[0], spellings: [names[1]] }],
    ignored_prefixes: ["al-", "El"],
  })

  name = written.text(is_compound)
  expect style.key(name) == style.key(names[0])
  expect style.key(style.respell(name)) == style.key(name)
}

test "an equivalent may be a sign that stands for letters" {
  style = style_of(`{"equivalents": [{"spellings": ["™", "TM", "Tamm"]}]}`)
  expect style.key("TM") == style.key("Tamm")
}

test "any one character that's accepted as a spelling can stand for its group" {
  for code in 0..0x3400 {
    sign = Char.of(u32(code)) else continue
    first = Name.of("{sign}") else continue
    style = Style(Sheet { equivalents: [Equivalents { spellings: [first, "Mahfuz", "Mahfouz"] }] })
    expect style.key("Mahfuz") == style.key("Mahfouz") and style.key("Mahfuz") != ""
  }
}
