// Finds listed names that may be one person. It only suggests, and changes nothing.
import graph { UnionFind }
import json { Json }
import ./persons { Split }
import ./reference { Listed, Person }
import ./roster { Cover }
import ./style { Style }
import ./words

// A name as it's first listed, and the references that have it in any spelling of the style's.
pub data ListedName { family: Text, given: Text, references: List<Int> }
pub data Group { names: List<ListedName> }
pub Group is Json

// Returns the groups that have a use which the list of people doesn't cover.
pub fn find(references: [Listed], cover: Cover, style: Style) -> List<Group> {
  var uses = Map<Person, List<Int>>()
  for (id, at) in List.filled_by(references.size, at => (references[at].id, at)).sorted() {
    for name in references[at].reference.names() { uses.get_or_insert(name, []).push(id) }
  }

  names = uses.keys()
  var sets = linked(names, style), connected = Map<Size, List<(Person, List<Int>)>>()
  for at, use in uses.entry_list() {
    connected.get_or_insert(sets.find(at), []).push((use.key, use.value))
  }

  connected.filter_map((_, spellings) => {
    is_covered = spellings.all(((name, ids)) => ids.all(id => cover.person(id, name) is not none))
    if spellings.size == 1 or is_covered { return none }

    shown = spellings.group_by(((name, _)) => name.identity(style)).map((_, same) => ListedName {
      family: same[0].0.family,
      given: same[0].0.given,
      references: Set.of(same.flat_map(((_, ids)) => ids)).keys().sorted(),
    })

    if shown.size > 1 { some(Group { names: shown }) } else { none }
  })
}

// The name at this position, as it's listed or else as a whole name may be split.
data Reading { at: Size, split: read Split, is_listed: Bool }

// Joins the positions of the names that links connect.
fn linked(names: [Person], style: Style) -> UnionFind {
  authors = persons.authors_among(names, style)
  var sets = UnionFind(), by_family = Map<Text, List<Reading>>()
  var first_with = Map<(Text, Text), Size>()
  for at, author in authors {
    name = names[at].filed(style)
    given_sounds = sounds(name.given, style)
    for family in sounds(name.family, style) {
      for given in given_sounds {
        _ = sets.union(at, first_with.get_or_insert((family, given), at))
      }

      by_family.get_or_insert(family, [])
        .push(Reading { at, split: author.listed, is_listed: true })
    }

    for split in author.splits {
      by_family.get_or_insert(words.sound(split.family), [])
        .push(Reading { at, split, is_listed: false })
    }
  }

  for _, readings in by_family {
    if readings.size > 1 { link_fitting(readings, edit sets) }
  }

  sets
}

// As it's compared and as it's written, since "Abdel Rahman" has the prefix of "Abd al-Rahman".
fn sounds(name: Str, style: Style) -> Set<Text> {
  Set.of([style.key(name), style.sort_key(name), words.fold(name)].map(each => words.sound(each)))
}

// The family names of `readings` sound alike. There may be thousands, so not all are compared.
fn link_fitting(readings: [Reading], edit sets: UnionFind) {
  var by_clue = Map<Text, List<Reading>>()
  for reading in readings {
    for clue in reading.split.clues() { by_clue.get_or_insert(clue, []).push(reading) }
  }

  for reading in readings {
    for clue in reading.split.sought_clues() {
      others = by_clue.get(clue) else panic("a reading has the clues that it seeks")
      for other in others {
        if reading.fits(other) { _ = sets.union(reading.at, other.at) }
      }
    }
  }
}

fn Reading.fits(self, other: Reading) -> Bool {
  if @is_listed and other.is_listed { return @split.has_given_that_fits(other.split) }
  (@is_listed or other.is_listed) and @split.fits(other.split)
}
