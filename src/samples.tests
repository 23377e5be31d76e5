// Sample data for the tests.
import json
import ./reference { Listed, Person, Reference }
import ./roster { Alias, Member, Print, Roster }
import ./style { Sheet, Style }
import ./volume { Manuscript }

pub const sheet_json = `
  {"equivalents": [
    {"print": "Mahfouz", "spellings": ["Mahfuz", "Mahfoudh"]},
    {"print": "Naguib", "spellings": ["Najib"]},
    {"print": "Jabarti", "spellings": ["Gabarti"]},
    {"print": "ʿAbd al-Rahman", "spellings": ["Abdel Rahman", "Abdurrahman"]},
    {"print": "Husayn", "spellings": ["Hussein"]},
    {"spellings": ["Muhammad", "Mohamed"]}],
   "ignored_prefixes": ["al-", "as-", "El"]}
  `

pub const ordering_json =
  sheet_json.replace(`"ignored_prefixes"`, `"order_years": true, "ignored_prefixes"`)

pub const mahfouz_json = `
  {"ignored_prefixes": ["al-", "el-"], "equivalents": [{"print": "Mahfouz", "spellings": ["Mahfuz"]}]}
  `

pub fn style_of(sheet: Str) -> Style {
  Style(json.decode<Sheet>(sheet)) catch e { panic("a sample style is valid") }
}

pub fn house() -> Style { style_of(sheet_json) }

// `names` is like "Mahfuz, Najib; Said".
pub fn people(names: Str) -> List<Person> {
  names.split(';').map(name => {
    (family, given) = name.cut(',')
    Person { family: family.trim(), given: (given else "").trim() }
  })
}

// Each line is like "Mahfouz, Naguib = Mahfuz, N.; Mahfuz, Najib @3", whose last name has a
// chapter.
pub fn roster_of(lines: [Str]) -> Roster {
  Roster {
    people: lines.map(line => {
      (print, others) = line.cut('=')
      name = people(print)[0]
      Member {
        print: Print { family: name.family, given: name.given },
        names: others.map(names => names.split(';').map(each => alias(each))),
      }
    }),
  }
}

fn alias(written: Str) -> Alias {
  (text, chapter) = written.cut('@')
  name = people(text)[0]
  Alias { family: name.family, given: name.given, chapter: chapter?.to_int() }
}

pub fn book(authors: Str, year: Str, title: Str) -> Reference {
  Reference { authors: people(authors), year, title }
}

pub fn manuscript(text: Str, references: [Reference]) -> Text {
  json.encode(Manuscript { title: "A Chapter", text, references })
}

// Gives the references ids from 1.
pub fn numbered(references: [Reference]) -> List<Listed> {
  List.filled_by(references.size, i => Listed { id: i + 1, reference: references[i] })
}
