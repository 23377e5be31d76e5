// A work as the bibliography gives it, with one spelling for each person.
import ./persons
import ./reference { Listed, Person, Reference }
import ./rulings { Rulings }
import ./stand_ins { Who }
import ./style { FiledName, Style }

// `id` and `reference` are those of the one that the editor kept, and `cited_as` has the ids of all
// that are this work. `compared` has its authors as that reference or the list of people gives
// them.
pub data Work {
  id: Int = 0,
  authors: List<FiledName>,
  editors: List<FiledName> = [],
  translators: List<FiledName> = [],
  compared: List<Person>,
  reference: Reference,
  cited_as: List<Int> = [],
}

// Returns a work for each reference that hasn't been merged into another.
pub fn gather(references: [Listed], rulings: Rulings, style: Style) -> List<Work> {
  claim every listed in references {
    any work in result { work.cited_as.has(listed.id) }
  }

  claim every work in result { work.is_from(references, rulings) }
  claim every i in 0..result.size {
    every j in 0..i { result[i].id != result[j].id }
  }

  merged = references.group_by(listed => rulings.kept_for(listed.id))
  var spellings = Spellings(references, style)
  for id, members in merged { spellings.learn(kept(id, members).reference, style) }

  for id, members in merged { spellings.keep_prefixes(kept(id, members), members, style) }

  merged.map((id, members) => {
    reference = kept(id, members).reference
    Work {
      id,
      authors: spellings.of(reference.authors, style),
      editors: spellings.of(reference.editors, style),
      translators: spellings.of(reference.translators, style),
      compared: reference.authors,
      reference,
      cited_as: members.map(member => member.id),
    }
  })
}

// It's one of the `references`, and stands for just those that the editor has merged into that one.
pub spec fn Work.is_from(self, references: [Listed], rulings: Rulings) -> Bool {
  @cited_as.has(@id)
    and any listed in references { listed.id == @id and listed.reference == @reference }
    and every id in @cited_as {
      rulings.kept_for(id) == @id and any listed in references { listed.id == id }
    }
}

fn kept(id: Int, members: [Listed]) -> read Listed {
  claim any member in members { member.id == id and member.reference == result.reference }

  at = members.find_where(member => member.id == id)
    else panic("a ruling goes when its kept reference does")
  members[at]
}

// `marked` has the names that may rule out others with their keys, by `persons.rules_out`. They're
// all found first, so that who a name is doesn't depend on the chapters' order.
type Spellings { marked: Map<(Text, Text), Set<FiledName>>, people: Map<Who, FiledName> = Map() }

fn Spellings.new(references: [Listed], style: Style) -> Spellings {
  var marked = Map<(Text, Text), Set<FiledName>>()
  for listed in references {
    for person in listed.reference.names() {
      name = person.filed(style)
      if persons.may_rule_out(name, style) {
        marked.get_or_insert(person.identity(style), Set()).add(name)
      }
    }
  }

  Spellings { marked }
}

fn Spellings.who(self, name: FiledName, style: Style) -> Who {
  (family, given) = (style.key(name.family), style.key(name.given))
  others =
    @marked.get((family, given))?.keys().filter(other => persons.rules_out(name, other, style))
  Who { family, given, rules_out: others else [] }
}

// A person is spelled as in the first entry to name them.
fn Spellings.learn(edit self, kept: Reference, style: Style) {
  for person in kept.names() {
    name = person.filed(style)
    _ = @people.get_or_insert(@who(name, style), name)
  }
}

// A prefix is never lost. It goes to the person whom a `merged` reference names, and to whoever
// stands in for him in the `kept` one.
fn Spellings.keep_prefixes(edit self, kept: Listed, merged: [Listed], style: Style) {
  credits = stand_ins.find(kept, merged, (_, person) => @who(person.filed(style), style))
  for (credit, other) in credits {
    name = credit.name.filed(style)
    @add_prefixes(credit.who, name, style)

    stand_in = other else continue
    if stand_in.has_same_family {
      @add_prefixes(stand_in.credit.who, name, style)
    } else if style.split_like(name, stand_in.credit.name.filed(style).family) is some(split) {
      @add_prefixes(stand_in.credit.who, split, style)
    }
  }
}

fn Spellings.add_prefixes(edit self, who: Who, written: FiledName, style: Style) {
  edit known = @people.get(who) else return
  if known == written { return }

  known.family = style.with_prefix_of(written.family, known.family)
  if style.key(written.given) == who.given {
    known.given = style.with_prefix_of(written.given, known.given)
  }
}

fn Spellings.of(self, people: [Person], style: Style) -> List<FiledName> {
  people.map(person => {
    known =
      @people.get(@who(person.filed(style), style)) else panic("each kept person has been learned")
    style.respell_person(known)
  })
}
