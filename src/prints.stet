// Prints each name that the list of people covers as its person's `print`.
import ./print_prefixes
import ./reference { Listed, Person }
import ./roster { Cover }
import ./stand_ins { Who }
import ./style { FiledName, Style }
import ./work { Work }

pub fn with_people(works: [Work], references: [Listed], cover: Cover, style: Style) -> List<Work> {
  claim result.size == works.size
  claim if spelled(works, references, cover, style) returns printed {
    every at, work in result {
      (work.id, work.reference, work.cited_as)
          == (works[at].id, works[at].reference, works[at].cited_as)
        and is_renamed(
          work.authors,
          works[at].authors,
          work.reference.authors,
          work.id,
          cover,
          printed,
        )
        and is_renamed(
          work.editors,
          works[at].editors,
          work.reference.editors,
          work.id,
          cover,
          printed,
        )
        and is_renamed(
          work.translators,
          works[at].translators,
          work.reference.translators,
          work.id,
          cover,
          printed,
        )
    }
  }

  printed = spelled(works, references, cover, style)
  works.map(work => Work {
    ..work,
    authors: renamed(work.authors, work.reference.authors, work.id, cover, printed),
    editors: renamed(work.editors, work.reference.editors, work.id, cover, printed),
    translators: renamed(work.translators, work.reference.translators, work.id, cover, printed),
    compared: cover.printed_names(work.id, work.reference.authors),
  })
}

// Each person is `printed` one way, and every other name is as it `was`.
spec fn is_renamed(
  names: [FiledName],
  was: [FiledName],
  listed: [Person],
  id: Int,
  cover: Cover,
  printed: [FiledName],
) -> Bool {
  names.size == was.size and every at, name in names {
    listed.get(at) is some(own)
      and if cover.person(id, own) is some(person) {
        printed.get(person) == name
      } else {
        name == was[at]
      }
  }
}

// `names` are how the `listed` ones of reference `id` would be printed with no list.
fn renamed(
  names: [FiledName],
  listed: [Person],
  id: Int,
  cover: Cover,
  printed: [FiledName],
) -> List<FiledName> {
  claim is_renamed(result, names, listed, id, cover, printed)

  List.filled_by(names.size, at => {
    if cover.person(id, listed[at]) is some(person) { printed[person] } else { names[at] }
  })
}

// Returns how each person is printed.
fn spelled(works: [Work], references: [Listed], cover: Cover, style: Style) -> List<FiledName> {
  if cover.prints.is_empty() { return [] }

  var known_as = Set<(Int, Person)>()
  for listed in references {
    for name in listed.reference.names() {
      known_as.add((cover.person(listed.id, name) else continue, name))
    }
  }

  by_id = Map.of(references, listed => (listed.id, listed))
  for work in works {
    merged: List<Listed> = work.cited_as
      .filter(id => id != work.id)
      .map(id => by_id.get(id) else panic("a work is made of the volume's references"))
    if merged.is_empty() { continue }

    known_as.extend(
      replaced(Listed { id: work.id, reference: work.reference }, merged, cover, style)
    )
  }

  var names = cover.prints.map(print => print.filed(style))
  for (person, name) in known_as {
    names[person] = print_prefixes.lent_to(names[person], name.filed(style), style)
  }

  names.map(name => style.respell_person(name))
}

// Returns each name of a `merged` reference that one of the `kept` one's people is printed in place
// of, though it's not his.
fn replaced(kept: Listed, merged: [Listed], cover: Cover, style: Style) -> List<(Int, Person)> {
  credits = stand_ins.find(kept, merged, (id, name) => {
    (family, given) = cover.printed_name(id, name).identity(style)
    Who { family, given }
  })

  credits.filter_map(((credit, stand_in)) => {
    some((try cover.person(kept.id, (try stand_in).credit.name), copy credit.name))
  })
}
