// A work as the bibliography gives it, with one spelling for each person.
import ./labels
import ./persons
import ./reference { Listed, Person, Reference }
import ./rulings { Rulings }
import ./style { FiledName, Style }

// A name in the press's spelling, which may be longer than a `Person`'s limits allow.
pub data Spelled { family: Text, given: Text }

pub fn Spelled.of(name: FiledName, style: Style) -> Spelled {
  (family, given) = (style.respell(name.family), style.respell(name.given))
  Spelled { given: copy style.given_before(family, given), family }
}

// `id` and `reference` are those of the one that the editor kept, and `cited_as` has the ids of all
// that are this work. `compared` has its authors as that reference or the list of people gives
// them.
pub data Work {
  id: Int = 0,
  authors: List<Spelled>,
  editors: List<Spelled> = [],
  translators: List<Spelled> = [],
  compared: List<Person>,
  reference: Reference,
  cited_as: List<Int> = [],
}

// Returns a work for each reference that hasn't been merged into another.
pub fn gather(references: [Listed], rulings: Rulings, style: Style) -> List<Work> {
  claim every listed in references {
    any work in result { work.cited_as.has(listed.id) }
  }

  claim every work in result { work.is_from(references, rulings) }
  claim every i in 0..result.size {
    every j in 0..i { result[i].id != result[j].id }
  }

  merged = references.group_by(listed => rulings.kept_for(listed.id))
  var spellings = Spellings(references, style)
  for id, members in merged { spellings.learn(kept(id, members), style) }

  for id, members in merged {
    for member in members {
      spellings.keep_prefixes(kept(id, members), member.reference, style)
    }
  }

  merged.map((id, members) => {
    reference = kept(id, members)
    Work {
      id,
      authors: spellings.of(reference.authors, style),
      editors: spellings.of(reference.editors, style),
      translators: spellings.of(reference.translators, style),
      compared: reference.authors,
      reference,
      cited_as: members.map(member => member.id),
    }
  })
}

// It's one of the `references`, and stands for just those that the editor has merged into that one.
pub spec fn Work.is_from(self, references: [Listed], rulings: Rulings) -> Bool {
  @cited_as.has(@id)
    and any listed in references { listed.id == @id and listed.reference == @reference }
    and every id in @cited_as {
      rulings.kept_for(id) == @id and any listed in references { listed.id == id }
    }
}

fn kept(id: Int, members: [Listed]) -> read Reference {
  claim any member in members { member.id == id and member.reference == result }

  at = members.find_where(member => member.id == id)
    else panic("a ruling goes when its kept reference does")
  members[at].reference
}

// `marked` has the names that may rule out others with their keys, by `persons.rules_out`.
type Spellings { marked: Map<(Text, Text), Set<FiledName>>, people: Map<Who, FiledName> = Map() }

// People are the same if the keys of both their names are, and they rule out the same others. So it
// doesn't matter which comes first.
data Who { family: Text, given: Text, rules_out: List<FiledName> }

fn Spellings.new(references: [Listed], style: Style) -> Spellings {
  var marked = Map<(Text, Text), Set<FiledName>>()
  for listed in references {
    for person in listed.reference.names() {
      name = person.filed(style)
      if persons.may_rule_out(name, style) {
        marked.get_or_insert(person.identity(style), Set()).add(name)
      }
    }
  }

  Spellings { marked }
}

fn Spellings.who(self, name: FiledName, style: Style) -> Who {
  (family, given) = (style.key(name.family), style.key(name.given))
  others =
    @marked.get((family, given))?.keys().filter(other => persons.rules_out(name, other, style))
  Who { family, given, rules_out: others else [] }
}

// A person is spelled as in the first entry to name them.
fn Spellings.learn(edit self, kept: Reference, style: Style) {
  for person in kept.names() {
    name = person.filed(style)
    _ = @people.get_or_insert(@who(name, style), name)
  }
}

// A prefix is never lost. It goes to the person whom `merged` names, and to whoever is printed in
// their place in the `kept` reference, which may have other given names or another order.
fn Spellings.keep_prefixes(edit self, kept: Reference, merged: Reference, style: Style) {
  for (people, others) in [
    (kept.authors[..], merged.authors[..]),
    (kept.editors[..], merged.editors[..]),
    (kept.translators[..], merged.translators[..]),
  ] {
    printed = people.map(person => @who(person.filed(style), style))
    names = others.map(person => person.filed(style))
    listed = names.map(name => @who(name, style))
    (printed_families, listed_families) =
      (printed.map(who => who.family), listed.map(who => who.family))
    for at, name in names {
      @add_prefixes(listed[at], name, style)
      if printed.has(listed[at]) { continue }

      if labels.listed_as(at, listed_families, printed_families) is some(position) {
        @add_prefixes(printed[position], name, style)
      } else if people.get(at) is some(person)
          and style.split_like(name, person.filed(style).family) is some(split) {
        @add_prefixes(printed[at], split, style)
      }
    }
  }
}

fn Spellings.add_prefixes(edit self, who: Who, written: FiledName, style: Style) {
  edit known = @people.get(who) else return
  if known == written { return }

  known.family = style.with_prefix_of(written.family, known.family)
  if style.key(written.given) == who.given {
    known.given = style.with_prefix_of(written.given, known.given)
  }
}

fn Spellings.of(self, people: [Person], style: Style) -> List<Spelled> {
  people.map(person => {
    known =
      @people.get(@who(person.filed(style), style)) else panic("each kept person has been learned")
    Spelled.of(known, style)
  })
}
