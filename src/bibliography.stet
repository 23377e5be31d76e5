// Builds the volume's one bibliography from its chapters' references and the editor's rulings.
import json { Json }
import ./dates { Date }
import ./labels { Label }
import ./printing
import ./prints
import ./reference { Listed }
import ./roster { Cover }
import ./rulings { Rulings }
import ./style { Style, words_of }
import ./words { between }
import ./work { Work }

// `references` has the ids of all that were merged into this entry.
pub data Entry { label: Text, text: Text, references: List<Int> }
pub Entry is Json

pub type Bibliography {
  pub readonly entries: List<Entry>,
  labels: List<Label>,          // of each entry
  given_names: List<Text>,      // of each entry's first author
  places: Map<Int, Size>,       // the position of each reference's entry
  dates: Map<Text, Set<Date>>,  // by the key of their labels' names
}
  // No two entries have the same label.
  claim every i in 0..@entries.size {
    every j in 0..i { @entries[i].label != @entries[j].label }
  }
  // The label that a reference is cited by is that of its own entry.
  claim @labels.size == @entries.size
  claim every at, entry in @entries {
    @labels[at].text() == entry.label and every id in entry.references { @places.get(id) == at }
  }
  claim every id, at in @places { at < @entries.size and @entries[at].references.has(id) }

pub fn Bibliography.new(
  references: [Listed],
  rulings: Rulings,
  style: Style,
  cover: Cover = Cover(),
) -> Bibliography {
  claim result.is_from(references, rulings)

  // An entry is printed from the reference that the editor kept. Its label has that one's family
  // names, and the year and letter that are printed.
  claim every entry in result.entries {
    any printed in prints.with_people(
      work.gather(references, rulings, style),
      references,
      cover,
      style,
    ) {
      printed.cited_as == entry.references
        and result.places.get(printed.id) is some(place)
        and result.labels.get(place) is some(label)
        and label.is_for(printed)
        and label.date.year == printed.reference.date().year
        and entry.text == printing.entry(printed, label.date)
    }
  }

  works = in_order(
    prints.with_people(work.gather(references, rulings, style), references, cover, style),
    style,
  )
  prove every each in works { each.is_from(references, rulings) }
  prove every i in 0..works.size {
    every j in 0..i { works[i].id != works[j].id }
  }

  prove every listed in references {
    any each in works { each.cited_as.has(listed.id) }
  }

  given = labels.for_works(works, style)
  entries = List.filled_by(works.size, at => Entry {
    label: given[at].text(),
    text: printing.entry(works[at], given[at].date),
    references: works[at].cited_as,
  })

  Bibliography {
    entries,
    labels: given,
    given_names: works.map(each => each.authors[0].given),
    places: by_reference(works),
    dates: by_names(given, style),
  }
}

fn by_names(given: [Label], style: Style) -> Map<Text, Set<Date>> {
  var found = Map<Text, Set<Date>>()
  for label in given {
    found.get_or_insert(labels.key_of_names(label.names(), style), Set()).add(label.date)
  }

  found
}

fn by_reference(works: [Work]) -> Map<Int, Size> {
  proved require every i in 0..works.size {
    every j in 0..i {
      every id in works[i].cited_as { not works[j].cited_as.has(id) }
    }
  }

  claim every at, each in works {
    every id in each.cited_as { result.get(id) == at }
  }

  claim every id, at in result { at < works.size and works[at].cited_as.has(id) }

  var found = Map<Int, Size>()
  for at, each in works {
    for id in each.cited_as { found[id] = at }
  }

  found
}

// Each reference is in just one entry, and two share one exactly if the editor has merged them.
pub spec fn Bibliography.is_from(self, references: [Listed], rulings: Rulings) -> Bool {
  every listed in references {
    any entry in @entries { entry.references.has(listed.id) }
  }
    and every entry in @entries {
      not entry.references.is_empty() and every id in entry.references {
        any listed in references { listed.id == id }
      }
    }
    and every i, entry in @entries {
      every j, other in @entries {
        every a in entry.references {
          every b in other.references { (i == j) == (rulings.kept_for(a) == rulings.kept_for(b)) }
        }
      }
    }
}

pub fn Bibliography.label_for(self, reference_id: Int) -> Label {
  claim if result.text() returns text {
    any entry in @entries { entry.references.has(reference_id) and entry.label == text }
  }

  @labels[@place_of(reference_id)]
}

// The position of its entry.
pub fn Bibliography.place_of(self, reference_id: Int) -> Size {
  claim result < @entries.size and @entries[result].references.has(reference_id)

  @places.get(reference_id) else panic("each of the volume's references has an entry")
}

// The given name of its entry's first author, which the label may leave out.
pub fn Bibliography.given_name_for(self, reference_id: Int) -> Str {
  @given_names[@place_of(reference_id)]
}

// Whether a `name` before this label's would make another entry's label, with any date that they
// have. A further year may follow, so it needn't be this label's own.
pub fn Bibliography.is_mistakable(self, name: Str, label: Label, style: Style) -> Bool {
  key = labels.key_of_names(name + label.names(), style)
  others = @dates.get(key) else return false
  own = labels.key_of_names(label.names(), style)
  key != own and others.has_any(@dates.get(own) else panic("it's an entry's label"))
}

fn in_order(works: [Work], style: Style) -> List<Work> {
  claim is_permutation(result, works)

  var keyed = works.map(each => (sort_key(each, style), each))
  keyed.sort_with((a, b) => a.0 < b.0)
  keyed.map(pair => pair.1)
}

// By authors, then by year, and then by title without its article.
fn sort_key(listed: Work, style: Style) -> (List<(Text, Text)>, Text, Text) {
  authors = listed.authors.map(author => (style.sort_key(author.family), words.fold(author.given)))
  (authors, listed.reference.date().year, style.sort_key(without_article(listed.reference.title)))
}

fn without_article(title: Str) -> Str {
  [first, second, ..] = words_of(title) else return title
  is_article = first.joint is :space and first.letters is "the" | "a" | "an"
  if is_article { between(title, second.start, title.size) } else { title }
}
