// What makes two references to a text different editions or translations, whose pages may differ.
import ./persons { Given }
import ./reference { Listed, Person, Reference }
import ./style { Style }
import ./words

// A detail that one reference gives and another leaves out is a difference, since keeping two
// references apart never misleads a reader.
pub data Edition {
  year: Text,
  edition: Text,
  translators: List<Text>,
  language: Text,
  editors: List<Text>,
  volume: Text,
  namesakes: List<Size> = [],  // which person each of those translators and editors is
}

// Returns each reference's edition, by its id. It takes all of a volume's references, since whether
// "A. Ali" is Ahmed Ali depends on whether there's an Abdullah Ali too.
pub fn editions_of(references: [Listed], style: Style) -> Map<Int, Edition> {
  var editions = Map<Int, Edition>()
  for edition, alike in references.group_by(listed => by_family_names(listed.reference, style)) {
    credited = alike.map(listed => listed.reference.translators + own_editors(listed.reference))
    numbers = List.filled_by(credited[0].size, place => {
      numbered_people(credited.map(people => people[place].filed(style).given), style)
    })

    for at, listed in alike {
      editions[listed.id] = Edition { ..edition, namesakes: numbers.map(each => each[at]) }
    }
  }

  editions
}

fn by_family_names(reference: Reference, style: Style) -> Edition {
  Edition {
    year: reference.date().year,
    edition: statement(reference),
    translators: family_keys(reference.translators, style),
    language: words.fold(reference.language),
    editors: family_keys(own_editors(reference), style),
    volume: if is_whole_book(reference) { numbering(reference.volume) } else { "" },
  }
}

// An article's editors and volume describe its container, and authors often leave them out.
fn is_whole_book(reference: Reference) -> Bool { reference.container.is_blank() }

fn own_editors(reference: Reference) -> List<Person> {
  if is_whole_book(reference) { reference.editors } else { [] }
}

// No edition statement is the same as "1st".
pub fn statement(reference: Reference) -> Text {
  number = numbering(reference.edition)
  if number == "1" { "" } else { number }
}

fn family_keys(people: [Person], style: Style) -> List<Text> {
  people.map(person => person.family_key(style))
}

// Gives two of these given names one number if they fit each other, and fit all the same others.
fn numbered_people(given_names: [Text], style: Style) -> List<Size> {
  distinct = Set.of(given_names).keys()
  names = distinct.map(given => Given(given, style))
  var numbers = Map<List<Bool>, Size>(), by_name = Map<Text, Size>()
  for at, name in names {
    next = numbers.size
    by_name[distinct[at]] = numbers.get_or_insert(names.map(other => name.fits(other)), next)
  }

  given_names.map(given => by_name.get(given) else panic("each name has been numbered"))
}

const ordinals: List<Text> = [
  "first", "second", "third", "fourth", "fifth", "sixth", "seventh", "eighth", "ninth", "tenth",
]

// Returns the same text for "2", "2nd ed." and "Second Edition", or for "3" and "vol. 3".
pub fn numbering(statement: Str) -> Text {
  var parts = List<Text>()
  for token in words.tokens(statement) {
    word = words.fold(token.text)
    if word is "" | "ed" | "edn" | "edition" | "vol" | "volume" { continue }

    number = word.trim_suffix("st").trim_suffix("nd").trim_suffix("rd").trim_suffix("th")
    if ordinals.find(word) is some(at) {
      parts.push("{at + 1}")
    } else {
      parts.push(if number.to_u64() is none { word } else { number })
    }
  }

  parts.join(" ")
}

expect numbering("Second Edition") == "2" and numbering("2nd ed.") == "2"
expect numbering("2nd rev. ed.") == "2 rev"
expect numbering("vol. 1-2") != numbering("12")
