// A work as the bibliography gives it, with one spelling for each person.
import ./reference { Listed, Person, Reference }
import ./rulings { Rulings }
import ./style { FiledName, Style }

// A name in the press's spelling, which may be longer than a `Person`'s limits allow.
pub data Spelled { family: Text, given: Text }

// `id` and `reference` are those of the one that the editor kept, and `cited_as` has the ids of all
// that are this work.
pub data Work {
  id: Int = 0,
  authors: List<Spelled>,
  editors: List<Spelled> = [],
  translators: List<Spelled> = [],
  reference: Reference,
  cited_as: List<Int> = [],
}

// Returns a work for each reference that hasn't been merged into another.
pub fn gather(references: [Listed], rulings: Rulings, style: Style) -> List<Work> {
  claim every listed in references {
    any work in result { work.cited_as.has(listed.id) }
  }

  claim every work in result { work.is_from(references, rulings) }
  claim every i in 0..result.size {
    every j in 0..i { result[i].id != result[j].id }
  }

  merged = references.group_by(listed => rulings.kept_for(listed.id))
  var spellings = Spellings {}
  for id, members in merged {
    for member in members { spellings.learn(kept(id, members), member.reference, style) }
  }

  merged.map((id, members) => {
    reference = kept(id, members)
    Work {
      id,
      authors: spellings.of(reference.authors, style),
      editors: spellings.of(reference.editors, style),
      translators: spellings.of(reference.translators, style),
      reference,
      cited_as: members.map(member => member.id),
    }
  })
}

// It's one of the `references`, and stands for just those that the editor has merged into that one.
pub spec fn Work.is_from(self, references: [Listed], rulings: Rulings) -> Bool {
  @cited_as.has(@id)
    and any listed in references { listed.id == @id and listed.reference == @reference }
    and every id in @cited_as {
      rulings.kept_for(id) == @id and any listed in references { listed.id == id }
    }
}

fn kept(id: Int, members: [Listed]) -> read Reference {
  claim any member in members { member.id == id and member.reference == result }

  at = members.find_where(member => member.id == id)
    else panic("a ruling goes when its kept reference does")
  members[at].reference
}

// People are the same if the keys of both their names are.
type Spellings { people: Map<(Text, Text), FiledName> = Map() }

fn identity(name: FiledName, style: Style) -> (Text, Text) {
  (style.key(name.family), style.key(name.given))
}

// A person is spelled as in the first work to name them, except that a prefix is never lost. So it
// may come from a later work, or from a reference that was `merged` into the `kept` one.
fn Spellings.learn(edit self, kept: Reference, merged: Reference, style: Style) {
  for (people, others) in [
    (kept.authors[..], merged.authors[..]),
    (kept.editors[..], merged.editors[..]),
    (kept.translators[..], merged.translators[..]),
  ] {
    for at, person in people {
      name = person.filed(style)
      edit known = @people.get_or_insert(identity(name, style), name)
      other = (others.get(at) else continue).filed(style)
      if style.has_prefix(other.family)
          and not style.has_prefix(known.family)
          and style.key(other.family) == style.key(known.family) {
        known.family = other.family
      }
    }
  }
}

fn Spellings.of(self, people: [Person], style: Style) -> List<Spelled> {
  people.map(person => {
    known = @people.get(identity(person.filed(style), style))
      else panic("each kept person has been learned")
    Spelled { family: style.respell(known.family), given: style.respell(known.given) }
  })
}
