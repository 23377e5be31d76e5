// An edited volume and its chapters, as they're stored.
import json { Json }
import ./answers { Answer, Reading }
import ./bibliography { Bibliography }
import ./citations { Citation }
import ./label_doubts
import ./reader
import ./reference { Detail, Listed, Reference, Title }
import ./rulings { Rulings }
import ./style { Style }

pub type ChapterNumber = Int where 1 <= it <= 200
pub type ChapterText = Text where it.size <= 1_000_000, "must have at most 1,000,000 bytes"
pub type References = List<Reference> where it.size <= 2_000, "must have at most 2,000 items"

// A chapter as its author sent it.
pub data Manuscript { title: Title, author: Detail = "", text: ChapterText, references: References }
pub Manuscript is Json

pub data Chapter {
  title: Text,
  author: Text,
  text: Text,
  references: List<Listed>,
  bytes: Int,
  version: Int,                       // changes when the text does
  answers: Map<Int, Answer> = Map(),  // by the offset of a citation's year
}

pub fn Chapter.citations(self, bibliography: Bibliography, style: Style) -> List<Citation> {
  label_doubts.with_doubts(@found(style), @text, @references, bibliography, style)
}

// Its citations, without the doubts that depend on their labels.
pub fn Chapter.found(self, style: Style) -> List<Citation> {
  reader.find(@text, @references, style, citation => @reading(citation) is :not_a_citation)
}

pub fn Chapter.reading(self, citation: Citation) -> Reading {
  answers.reading(citation, @answers.get(citation.date.start))
}

// It has no open query.
pub spec fn Chapter.is_answered(self, bibliography: Bibliography, style: Style) -> Bool {
  every citation in @citations(bibliography, style) { @reading(citation) is not :open(_) }
}

// Chapters are rows of their own, since they're large. This has their totals, for the quotas.
pub data Volume {
  title: Title,
  rulings: Rulings = Rulings(),
  changes: Int = 0,
  last_reference_id: Int = 0,
  reference_count: Int = 0,
  bytes: Int = 0,
}

// Returns the chapter to store in place of `earlier`, if there was one.
pub fn Volume.receive(edit self, manuscript: Manuscript, earlier: Chapter?) -> Chapter {
  // Sending a chapter merges nothing, and no answer outlasts the text that it was about.
  claim every id: Int {
    @rulings.kept_for(id) == id or @rulings.kept_for(id) == (old @rulings).kept_for(id)
  }

  claim result.answers.is_empty() or (earlier is some(same) and same.text == result.text)
  claim result.text == manuscript.text and @changes == old @changes + 1
  claim result.references.map(listed => listed.reference) == manuscript.references

  var before = List<Listed>()
  if earlier is some(chapter) { before = chapter.references }

  @changes += 1
  var chapter = Chapter {
    title: manuscript.title,
    author: manuscript.author,
    text: manuscript.text,
    references: with_ids(manuscript.references, before, edit @last_reference_id),
    bytes: json.encode(manuscript).size,
    version: @changes,
  }

  if earlier is some(same) and same.text == chapter.text {
    chapter.version = same.version
    chapter.answers = same.answers
  }

  @rulings.forget(ids_of(before).difference(ids_of(chapter.references)))
  @reference_count += chapter.references.size - before.size
  @bytes += chapter.bytes - (earlier?.bytes else 0)
  chapter
}

pub fn Volume.withdraw(edit self, chapter: Chapter) {
  claim every id: Int {
    @rulings.kept_for(id) == id or @rulings.kept_for(id) == (old @rulings).kept_for(id)
  }

  @rulings.forget(ids_of(chapter.references))
  @changes += 1
  @reference_count -= chapter.references.size
  @bytes -= chapter.bytes
}

fn ids_of(references: [Listed]) -> Set<Int> { Set.of(references.map(listed => listed.id)) }

// A reference keeps its id only while it's unchanged, so a ruling is never applied to a reference
// that the editor didn't see.
fn with_ids(references: [Reference], before: [Listed], edit last_id: Int) -> List<Listed> {
  claim result.map(listed => listed.reference) == references
  claim every listed in result { before.has(listed) or old last_id < listed.id <= last_id }

  var found = List<Listed>(), used = Set<Int>()
  for reference in references {
    if before.first_where(listed => not used.has(listed.id) and listed.reference == reference)
        is some(same) {
      used.add(same.id)
      found.push(same)
    } else {
      last_id += 1
      found.push(Listed { id: last_id, reference })
    }
  }

  found
}
