// Sample data for the tests.
import json
import ./style { Sheet, Style }

pub const sheet_json = `
  {"equivalents": [
    {"print": "Mahfouz", "spellings": ["Mahfuz", "Mahfoudh"]},
    {"print": "Naguib", "spellings": ["Najib"]},
    {"print": "Jabarti", "spellings": ["Gabarti"]},
    {"print": "ʿAbd al-Rahman", "spellings": ["Abdel Rahman", "Abdurrahman"]},
    {"print": "Husayn", "spellings": ["Hussein"]},
    {"spellings": ["Muhammad", "Mohamed"]}],
   "ignored_prefixes": ["al-", "as-", "El"]}
  `

pub fn style_of(sheet: Str) -> Style {
  Style(json.decode<Sheet>(sheet)) catch e { panic("a sample style is valid") }
}

pub fn house() -> Style { style_of(sheet_json) }
