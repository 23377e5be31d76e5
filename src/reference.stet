// One item of a chapter author's reference list.
import json { Json }
import ./dates { Date }
import ./style { FiledName, Name, Style }

pub type Title = Text where not it.is_blank() and it.size <= 1_000, "must have 1 to 1,000 bytes"
pub type Detail = Text where it.size <= 1_000, "must have at most 1,000 bytes"
pub type GivenName = Text where it.size <= 200, "must have at most 200 bytes"

pub type Year = Text
  where it.size <= 20 and dates.parse(it) is not none,
    "must be like 1956, 1956a, 1956-57, 1377/1958, n.d. or forthcoming"

// A name as it was sent. Compare or print only its `filed` form. An organization has only `family`.
pub data Person { family: Name, given: GivenName = "" }

pub fn Person.filed(self, style: Style) -> FiledName { style.filed(@family, @given) }

pub fn Person.family_key(self, style: Style) -> Text { style.key(@filed(style).family) }

// Two names are the same by the style if they have the same identity.
pub fn Person.identity(self, style: Style) -> (Text, Text) {
  name = @filed(style)
  (style.key(name.family), style.key(name.given))
}

pub type Authors = List<Person> where 1 <= it.size <= 100, "must have 1 to 100 names"
pub type People = List<Person> where it.size <= 100, "must have at most 100 names"

pub data Reference {
  authors: Authors,
  year: Year,  // with the letter that the chapter's author gave it
  title: Title,
  container: Detail = "",  // the journal or book that it's in
  volume: Detail = "",
  pages: Detail = "",
  edition: Detail = "",
  editors: People = [],
  translators: People = [],
  language: Detail = "",
  place: Detail = "",
  publisher: Detail = "",
  note: Detail = "",
}

pub Reference is Json

pub fn Reference.names(self) -> List<Person> { @authors + @editors + @translators }

pub fn Reference.date(self) -> Date {
  claim dates.is_year(result.year.bytes)

  dates.parse(@year) else panic("a Year is a date")
}

// A reference and its id, which no other reference in the volume has ever had.
pub data Listed { id: Int, reference: Reference }
pub Listed is Json
