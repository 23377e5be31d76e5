// Builds books whose true citations are known, merges them, and reads the result as a reader would,
// without the code that finds citations.
import ./drafts { ruled_by_marks, volume_of }
import ./reference { Reference }
import ./samples { book, sheet_json }
import ./volume { Manuscript }

table Author | usual: Str        | variant: Str     | printed: Str {
  mahfouz    | "Mahfouz, Naguib" | "Maḥfūẓ, N."     | "Mahfouz"
  jabarti    | "al-Jabarti"      | "al-Gabarti"     | "al-Jabarti"
  taha       | "Husayn, Taha"    | "Hussein, Ṭāhā"  | "Husayn"
  ahmad      | "Husayn, Ahmad"   | "Hussein, Ahmad" | "Husayn"
}

type Few = Int where 0 <= it <= 2

// One edition of a work, whose publisher names it in the bibliography.
data Truth { author: Author, year: Few, title: Few, is_second_edition: Bool }

fn Truth.mark(self) -> Text { "<{@author.name} {@year} {@title} {@is_second_edition}>" }

data Cite { chapter: Few, work: Truth, is_variant: Bool, is_narrative: Bool, page: u16 }

fn Cite.listed(self, letter: Str) -> Reference {
  names = if @is_variant { @work.author.variant } else { @work.author.usual }
  Reference {
    ..book(names, "{1956 + @work.year}{letter}", ["Walks", "Streets", "Mirrors"][@work.title]),
    edition: if @work.is_second_edition { "2nd" } else { "" },
    publisher: @work.mark(),
  }
}

fn Cite.sentence(self, names: Str, year: Str) -> Text {
  if @is_narrative {
    "So says {names} ({year}: {@page})"
  } else {
    "It is so ({names} {year}, p. {@page})"
  }
}

// The chapter's author gives every reference a letter of their own.
fn written(cites: [Cite]) -> Manuscript {
  references = List.filled_by(
    cites.size,
    i => cites[i].listed("{Char(u8(97 + i / 26))}{Char(u8(97 + i % 26))}"),
  )
  lines = List.filled_by(
    cites.size,
    i => cites[i].sentence(references[i].authors[0].family, references[i].year),
  )
  Manuscript { title: "A Chapter", text: lines.join("\n"), references }
}

// The editor rules rightly on every reference.
fn draft_citing(cites: [Cite]) -> Draft {
  manuscripts = List.filled_by(3, at => written(cites.filter(cite => cite.chapter == at)))
  ruled_by_marks(
    volume_of(manuscripts.map(each => (each.text[..], copy each.references)), sheet_json)
  )
}

type Cites = List<Cite> where it.size <= 200

test "each citation leads to just the work that was cited, at the same page" (cites: Cites) {
  merged = merge(draft_citing(cites))
  expect merged.bibliography.size == Set.of(cites.map(cite => cite.work.mark())).size

  for number, chapter in merged.chapters {
    lines = chapter.text.lines()
    for at, cite in cites.filter(each => each.chapter + 1 == number) {
      found = merged.bibliography.filter(entry => {
        (names, year) = entry.label.cut_last(' ')
        lines[at] == cite.sentence(names, year else "")
      })

      [entry] = found else panic("{found.size} entries fit")
      (names, year) = entry.label.cut_last(' ')
      expect entry.text.contains(cite.work.mark()) and entry.text.contains(". {year else "?"}. ")
      expect entry.text.starts_with(cite.work.author.printed)
        and names.ends_with(cite.work.author.printed)
    }
  }
}

test "no proposal mixes editions, and each edition's references are proposed together" (
  cites: Cites,
) {
  draft = draft_citing(cites)
  marks = Map.of(draft.printed_references(), each => (each.id, each.reference.publisher))
  proposals = draft.review().proposals.map(each => each.references.map(located => located.id))
  for id, mark in marks {
    together = proposals.first_where(ids => ids.has(id)) else [id]
    for other, other_mark in marks {
      // The two Husayns share a family name, so the editor is asked about them too.
      expect together.has(other)
        == (mark.replace("taha", "ahmad") == other_mark.replace("taha", "ahmad"))
    }
  }
}
