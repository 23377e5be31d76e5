// Prints each name that the list of people covers as its person's `print`.
import ./reference { Person }
import ./roster { Cover }
import ./style { Style }
import ./work { Spelled, Work }

pub fn with_people(works: [Work], cover: Cover, style: Style) -> List<Work> {
  printed = spelled(cover, style)
  works.map(work => Work {
    ..work,
    authors: renamed(work.authors, work.reference.authors, work.id, cover, printed),
    editors: renamed(work.editors, work.reference.editors, work.id, cover, printed),
    translators: renamed(work.translators, work.reference.translators, work.id, cover, printed),
    compared: cover.printed_names(work.id, work.reference.authors),
  })
}

// `names` are how the `listed` ones of reference `id` would be printed with no list.
fn renamed(
  names: [Spelled],
  listed: [Person],
  id: Int,
  cover: Cover,
  printed: [Spelled],
) -> List<Spelled> {
  List.filled_by(names.size, at => {
    if cover.person(id, listed[at]) is some(person) { printed[person] } else { names[at] }
  })
}

// Returns how each person is printed.
fn spelled(cover: Cover, style: Style) -> List<Spelled> {
  cover.prints.map(print => Spelled.of(print.filed(style), style))
}
