// Finds references that may be the same work. It only proposes, and merges nothing.
import graph { UnionFind }
import json { Json }
import ./editions { Edition, editions_of, numbering }
import ./persons { Author }
import ./reference { Listed, Person, Reference }
import ./style { Style, words_of }
import ./words

pub data Findings {
  // Each has the ids of references with one first author, one edition and similar titles.
  proposals: List<List<Int>>,
  // Each has those of one author's title, in more than one edition or translation.
  kept_apart: List<List<Int>>,
  // Each reference's, by its id.
  editions: Map<Int, Edition>,
}

data Candidate { id: Int, author: read Author, title: Text, edition: Edition }

pub fn find(references: [Listed], style: Style) -> Findings {
  claim identical(result.editions, editions_of(references, style))

  var by_edition = Map<(Size, Edition), List<Candidate>>()
  var by_title = Map<(Size, Text), List<Candidate>>()
  by_id = editions_of(references, style)
  authors = persons.authors_among(references.map(listed => listed.reference.authors[0]), style)
  for at, listed in references {
    candidate = Candidate {
      id: listed.id,
      author: authors[at],
      title: skeleton(listed.reference.title, style),
      edition: by_id.get(listed.id) else panic("each reference has an edition"),
    }

    by_edition.get_or_insert((authors[at].circle, candidate.edition), []).push(candidate)
    by_title.get_or_insert((authors[at].circle, candidate.title), []).push(candidate)
  }

  var proposals = List<List<Int>>(), kept_apart = List<List<Int>>()
  for _, candidates in by_edition { proposals.append(alike(candidates)) }

  for _, candidates in by_title {
    if candidates.all(other => other.edition == candidates[0].edition) { continue }
    for ids in alike(candidates) {
      if ids.any(id => by_id.get(id) != by_id.get(ids[0])) { kept_apart.push(ids) }
    }
  }

  Findings { proposals, kept_apart, editions: by_id }
}

// Returns the ids of each group that has similar titles, and what may be one author.
fn alike(candidates: [Candidate]) -> List<List<Int>> {
  var sets = UnionFind()
  for i, candidate in candidates {
    for j, other in candidates[..i] {
      if is_similar(candidate.title, other.title)
          and (candidate.author.is_namesake(other.author)
            or candidate.author.may_be(other.author)) {
        _ = sets.union(i, j)
      }
    }
  }

  var groups = Map<Size, List<Int>>()
  for i, candidate in candidates { groups.get_or_insert(sets.find(i), []).push(candidate.id) }

  groups.values().filter(ids => ids.size > 1)
}

// Returns the consonants of a title, without its subtitle or articles.
fn skeleton(title: Str, style: Style) -> Text {
  main_words = words_of(title.cut(':').0)
  kept = main_words.filter(word => word.letters is not "the" | "a" | "an" | "and")
  words.consonants(style.key_of_words(kept))
}

// Allows one slip in a title of six consonants, and two in one of twelve or more.
fn is_similar(a: Str, b: Str) -> Bool { is_within(a, b, min(min(a.size, b.size) / 6, 2)) }

// Whether `edits` insertions, removals or replacements can turn `a` into `b`.
fn is_within(a: [u8], b: [u8], edits: Int) -> Bool {
  claim terminates
  decreases a.size + b.size

  if (a.size - b.size).abs() > edits { return false }

  var same = 0
  while same < a.size and same < b.size and a[same] == b[same] { same += 1 }
  if same == a.size or same == b.size { return true }
  if edits == 0 { return false }

  // allow(deep-input): each call has one edit less, and `is_similar` allows two at most.
  is_within(a[same + 1..], b[same + 1..], edits - 1)
    or is_within(a[same + 1..], b[same..], edits - 1)
    or is_within(a[same..], b[same + 1..], edits - 1)
}

pub type Aspect =
  | authors
  | year
  | title
  | container
  | volume
  | pages
  | edition
  | editors
  | translators
  | language
  | place
  | publisher
  | note

pub Aspect is Json

// What the editor should look at before she calls these references the same.
pub fn differences(references: [Reference], style: Style) -> List<Aspect> {
  Aspect.all.filter(aspect => Set.of(references.map(each => aspect.of(each, style))).size > 1)
}

fn Aspect.of(self, reference: Reference, style: Style) -> Text {
  match self {
    :authors => name_keys(reference.authors, style)
    :year => reference.date().year
    :title => words.fold(reference.title)
    :container => words.fold(reference.container)
    :volume => numbering(reference.volume)
    :pages => numbering(reference.pages)
    :edition => editions.statement(reference)
    :editors => name_keys(reference.editors, style)
    :translators => name_keys(reference.translators, style)
    :language => words.fold(reference.language)
    :place => words.fold(reference.place)
    :publisher => words.fold(reference.publisher)
    :note => words.fold(reference.note)
  }
}

fn name_keys(people: [Person], style: Style) -> Text {
  people
    .map(person => person.filed(style))
    .map(name => "{style.key(name.family)},{style.key(name.given)}")
    .join(";")
}
