// Prints an entry as plain text, after Chicago's author-date style.
import ./dates { Date }
import ./style { FiledName }
import ./words
import ./work { Work }

pub fn entry(work: Work, date: Date) -> Text {
  reference = work.reference
  volume = if reference.container.is_blank() {
    volume_of_book(reference.volume)
  } else {
    reference.volume
  }

  parts: List<Text> = [
    name_list(work.authors, inverts_first: true),
    date.text(),
    reference.title,
    joined(joined(reference.container, " ", volume), ": ", reference.pages),
    credit("Edited by", work.editors),
    credit("Translated by", work.translators),
    edition(reference.edition),
    if reference.language.is_blank() { "" } else { "In {reference.language}" },
    joined(reference.place, ": ", reference.publisher),
    reference.note,
  ]

  parts.filter(part => not part.is_blank()).map(part => sentence(part)).join(" ")
}

fn name_list(people: [FiledName], inverts_first: Bool) -> Text {
  var text = ""
  for at, person in people {
    is_last = at == people.size - 1
    needs_comma = people.size > 2 or (inverts_first and not people[0].given.is_empty())
    if at > 0 {
      text.add(if needs_comma { ", " } else { " " })
    }

    if at > 0 and is_last { text.add("and ") }

    is_inverted = at == 0 and inverts_first
    text.add(
      if is_inverted {
        joined(person.family, ", ", person.given)
      } else {
        joined(person.given, " ", person.family)
      }
    )
  }

  text
}

fn credit(role: Str, people: [FiledName]) -> Text {
  if people.is_empty() { "" } else { "{role} {name_list(people, inverts_first: false)}" }
}

fn volume_of_book(volume: Str) -> Text {
  if volume.is_blank() or has_word(volume, ["vol", "vols", "volume", "volumes"]) {
    volume
  } else {
    "Vol. {volume}"
  }
}

fn edition(statement: Str) -> Text {
  if statement.is_blank() or has_word(statement, ["ed", "edn", "edition"]) { return statement }
  if statement.trim().to_u64() is none { "{statement} ed." } else { "Edition {statement}" }
}

fn has_word(text: Str, wanted: [Str]) -> Bool {
  words.tokens(text).any(token => wanted.has(words.fold(token.text)))
}

fn joined(first: Str, between: Str, second: Str) -> Text {
  if first.is_blank() {
    second
  } else if second.is_blank() {
    first
  } else {
    "{words.tidy(first)}{between}{second}"
  }
}

fn sentence(part: Str) -> Text {
  text = words.tidy(part)
  if [".", "?", "!", "؟"].any(stop => text.ends_with(stop)) { text } else { "{text}." }
}
