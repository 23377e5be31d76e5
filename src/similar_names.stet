// Finds listed names that may be one person. It only suggests, and changes nothing.
import graph { UnionFind }
import json { Json }
import ./persons { Split }
import ./reference { Listed, Person }
import ./roster { Cover }
import ./style { Style }
import ./words

// A name as it's first listed, and the references that have it in any spelling of the style's.
pub data ListedName { family: Text, given: Text, references: List<Int> }
pub data Group { names: List<ListedName> }
pub Group is Json

// Returns the groups that have a use which the list of people doesn't cover.
pub fn find(references: [Listed], cover: Cover, style: Style) -> List<Group> {
  var uses = Map<Person, List<Int>>()
  for (id, at) in List.filled_by(references.size, at => (references[at].id, at)).sorted() {
    for name in references[at].reference.names() { uses.get_or_insert(name, []).push(id) }
  }

  names = uses.keys()
  var sets = connected_sets(names, style), connected = Map<Size, List<Size>>()
  for at in 0..names.size { connected.get_or_insert(sets.find(at), []).push(at) }

  connected.filter_map((_, positions) => {
    if positions.size == 1 { return none }
    group_of(positions.map(at => names[at]), uses, cover, style)
  })
}

// It's none if `names` are all one name by the style, or all of their uses are covered.
fn group_of(names: [Person], uses: Map<Person, List<Int>>, cover: Cover, style: Style) -> Group? {
  var shown = Map<(Text, Text), ListedName>(), is_covered = true
  for name in names {
    ids = uses.get(name) else panic("each name has a use")
    if ids.any(id => cover.person(id, name) is none) { is_covered = false }

    first = ListedName { family: name.family, given: name.given, references: [] }
    shown.get_or_insert(name.identity(style), first).references.extend(ids)
  }

  if shown.size == 1 or is_covered { return none }
  Group {
    names: shown.map((_, name) => ListedName {
      ..name,
      references: Set.of(name.references).keys().sorted(),
    }),
  }
}

// The name at this position, as it's listed or else as a whole name may be split.
data Form { at: Size, split: read Split, is_listed: Bool }

// Joins the positions of the names that are similar, directly or by way of others.
fn connected_sets(names: [Person], style: Style) -> UnionFind {
  authors = persons.authors_among(names, style)
  var sets = UnionFind(), by_family = Map<Text, List<Form>>()
  for at, author in authors {
    for family in sounds(names[at].filed(style).family, style) {
      by_family.get_or_insert(family, []).push(Form { at, split: author.listed, is_listed: true })
    }

    for split in author.splits {
      by_family.get_or_insert(words.sound(split.family), [])
        .push(Form { at, split, is_listed: false })
    }
  }

  for _, forms in by_family {
    if forms.size == 1 { continue }

    join_fitting(forms, edit sets)
    var first_with = Map<Text, Size>()
    for form in forms.filter(each => each.is_listed) {
      for given in sounds(names[form.at].filed(style).given, style) {
        _ = sets.union(form.at, first_with.get_or_insert(given, form.at))
      }
    }
  }

  sets
}

// As it's compared and as it's written, since "Abdel Rahman" has the prefix of "Abd al-Rahman".
fn sounds(name: Str, style: Style) -> Set<Text> {
  Set.of([style.key(name), style.sort_key(name), words.fold(name)].map(each => words.sound(each)))
}

// The family names of `forms` sound alike. There may be thousands, so not all are compared.
fn join_fitting(forms: [Form], edit sets: UnionFind) {
  var by_clue = Map<Text, List<Form>>()
  for form in forms {
    for clue in form.split.clues() { by_clue.get_or_insert(clue, []).push(form) }
  }

  for form in forms {
    for clue in form.split.sought_clues() {
      others = by_clue.get(clue) else panic("a form has the clues that it seeks")
      for other in others {
        if form.fits(other) { _ = sets.union(form.at, other.at) }
      }
    }
  }
}

fn Form.fits(self, other: Form) -> Bool {
  if @is_listed and other.is_listed { return @split.has_given_that_fits(other.split) }
  (@is_listed or other.is_listed) and @split.fits(other.split)
}
