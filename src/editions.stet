// What makes two references to a text different editions or translations, whose pages may differ.
import ./reference { Person, Reference }
import ./style { Style }
import ./words

// A detail that one reference gives and another leaves out is a difference, since keeping two
// references apart never misleads a reader.
pub data Edition {
  year: Text,
  edition: Text,
  translators: List<Text>,
  language: Text,
  editors: List<Text>,
  volume: Text,
}

pub fn edition_of(reference: Reference, style: Style) -> Edition {
  // An article's editors and volume describe its container, and authors often leave them out.
  is_whole_book = reference.container.is_blank()
  statement = numbering(reference.edition)
  Edition {
    year: reference.date().year,
    edition: if statement == "1" { "" } else { statement },
    translators: family_keys(reference.translators, style),
    language: words.fold(reference.language),
    editors: if is_whole_book { family_keys(reference.editors, style) } else { [] },
    volume: if is_whole_book { numbering(reference.volume) } else { "" },
  }
}

pub fn family_keys(people: [Person], style: Style) -> List<Text> {
  people.map(person => person.family_key(style))
}

const ordinals: List<Text> = [
  "first", "second", "third", "fourth", "fifth", "sixth", "seventh", "eighth", "ninth", "tenth",
]

// Returns the same text for "2", "2nd ed." and "Second Edition", or for "3" and "vol. 3".
pub fn numbering(statement: Str) -> Text {
  var parts = List<Text>()
  for token in words.tokens(statement) {
    word = words.fold(token.text)
    if word is "" | "ed" | "edn" | "edition" | "vol" | "volume" { continue }

    number = word.trim_suffix("st").trim_suffix("nd").trim_suffix("rd").trim_suffix("th")
    if ordinals.find(word) is some(at) {
      parts.push("{at + 1}")
    } else {
      parts.push(if number.to_u64() is none { word } else { number })
    }
  }

  parts.join(" ")
}

expect numbering("Second Edition") == "2" and numbering("2nd ed.") == "2"
expect numbering("2nd rev. ed.") == "2 rev"
expect numbering("vol. 1-2") != numbering("12")
