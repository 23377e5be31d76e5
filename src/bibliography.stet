// Builds the volume's one bibliography from its chapters' references and the editor's rulings.
import json { Json }
import ./labels { Label }
import ./printing
import ./reference { Listed }
import ./rulings { Rulings }
import ./style { Style }
import ./words
import ./work { Work }

// `references` has the ids of all that were merged into this entry.
pub data Entry { label: Text, text: Text, references: List<Int> }
pub Entry is Json

pub type Bibliography { pub readonly entries: List<Entry>, labels: Map<Int, Label> }

pub fn Bibliography.new(references: [Listed], rulings: Rulings, style: Style) -> Bibliography {
  var keyed = work.gather(references, rulings, style).map(each => (sort_key(each, style), each))
  keyed.sort_with((a, b) => a.0 < b.0)
  works = keyed.map(pair => pair.1)

  var bibliography = Bibliography { entries: [], labels: Map() }
  for at, label in labels.for_works(works, style) {
    for id in works[at].cited_as { bibliography.labels[id] = label }

    bibliography.entries.push(Entry {
      label: label.text(),
      text: printing.entry(works[at], label.date),
      references: works[at].cited_as,
    })
  }

  printed_labels = Set.of(bibliography.entries.map(entry => entry.label))
  if printed_labels.size != works.size { panic("two entries have the same label") }
  bibliography
}

pub fn Bibliography.label_for(self, reference_id: Int) -> Label {
  @labels.get(reference_id) else panic("each of the volume's references has an entry")
}

// By authors, then by year, and then by title without its article.
fn sort_key(listed: Work, style: Style) -> (List<(Text, Text)>, Text, Text) {
  authors = listed.authors.map(author => (style.sort_key(author.family), words.fold(author.given)))
  title = listed.reference.title.trim()
  (first_word, rest) = title.cut(' ')
  is_article = first_word.lower_ascii() is "the" | "a" | "an"
  (
    authors,
    listed.reference.date().year,
    style.sort_key(if is_article { rest else title } else { title }),
  )
}
