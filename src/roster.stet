// A volume's list of people, in which the editor says which names are one person.
import json { Json }
import ./persons
import ./reference { GivenName, Listed, Person, Reference }
import ./style { Name, Style }
import ./volume { Chapter, ChapterNumber }

// What's left out of a list stays none, so that it's returned as it was sent.
pub data Print { family: Name, given: GivenName? = none }
pub data Alias { family: Name, given: GivenName? = none, chapter: ChapterNumber? = none }
pub data Member { print: Print, names: List<Alias>? = none }

pub type Members = List<Member>
  where it.size <= 2_000 and it.sum(member => 1 + (member.names?.size else 0)) <= 10_000,
    "must have at most 2,000 people and 10,000 names"

// The list as she writes it.
pub data Roster { people: Members }
pub Roster is Json

fn Print.alias(self) -> Alias { Alias { family: @family, given: @given } }

fn Member.aliases(self) -> List<Alias> { [@print.alias()] + (@names else []) }

fn Alias.name(self) -> Person { Person { family: @family, given: @given else "" } }

// A name's identity, and the chapter that it's limited to.
type Scope = ((Text, Text), Int?)

fn Alias.scope(self, style: Style) -> Scope { (@name().identity(style), @chapter) }

// Whether he has only rivals of this name here, as "Abu Dawud" is of "Ibn Dawud".
fn Member.rules_out(self, name: Person, chapter: Int, style: Style) -> Bool {
  filed = name.filed(style)
  persons.may_rule_out(filed, style) and @aliases().all(alias => {
    (alias.chapter else chapter) != chapter
      or alias.name().identity(style) != name.identity(style)
      or persons.have_rival_prefixes(alias.name().filed(style), filed, style)
  })
}

// The person at this position has the name for just that chapter, or without one.
spec fn Roster.gives(self, person: Int, scope: Scope, style: Style) -> Bool {
  0 <= person < @people.size
    and any alias in @people[person].aliases() { alias.scope(style) == scope }
}

// A name as it's first given in the list, and the positions of the `people` who have it.
pub data Holding { family: Text, given: Text, chapter: Int?, people: List<Int> }
pub Holding is Json

spec fn holds(holdings: Map<Scope, Holding>, scope: Scope, person: Int) -> Bool {
  holdings.get(scope) is some(holding) and holding.people.has(person)
}

fn Roster.holdings(self, style: Style) -> Map<Scope, Holding> {
  claim every scope: Scope {
    every person: Int { holds(result, scope, person) == @gives(person, scope, style) }
  }

  claim every _, holding in result {
    holding.people.size > 0
      and every i in 1..holding.people.size { holding.people[i] != holding.people[0] }
  }

  var holdings = Map<Scope, Holding>()
  for at, member in @people {
    invariant every scope: Scope {
      every person: Int {
        holds(holdings, scope, person) == (person < at and @gives(person, scope, style))
      }
    }

    aliases = member.aliases()
    for done, alias in aliases {
      invariant every scope: Scope {
        every person: Int {
          holds(holdings, scope, person)
            == if person == at {
              any earlier in aliases[..done] { earlier.scope(style) == scope }
            } else {
              person < at and @gives(person, scope, style)
            }
        }
      }

      name = alias.name()
      first = Holding { family: name.family, given: name.given, chapter: alias.chapter, people: [] }
      holdings.get_or_insert(alias.scope(style), first).people.push_unique(at)
    }
  }

  holdings
}

// Returns each name that several people have for one chapter, or without any.
pub fn Roster.clashes(self, style: Style) -> List<Holding> {
  claim result.is_empty() == every scope: Scope {
    every a: Int {
      every b: Int {
        if @gives(a, scope, style) and @gives(b, scope, style) { a == b }
      }
    }
  }

  holdings = @holdings(style)

  // The first two people who hold a name are the two that a clash needs.
  prove every scope, holding in holdings {
    if holding.people.size > 1 {
      @gives(holding.people[0], scope, style) and @gives(holding.people[1], scope, style)
    }
  }

  holdings.values().filter(holding => holding.people.size > 1)
}

// Whose a name is in this chapter. One that clashes there is nobody's.
fn holder(holdings: Map<Scope, Holding>, identity: (Text, Text), chapter: Int) -> Int? {
  scope: Scope = (identity, if holdings.has((identity, chapter)) { chapter } else { none })
  holding = try holdings.get(scope)
  if holding.people is [only] { only } else { none }
}

// He alone has the name for this chapter. Or else nobody does, and he alone has it without one.
spec fn Roster.covers(
  self,
  person: Int,
  identity: (Text, Text),
  chapter: Int,
  style: Style,
) -> Bool {
  @gives_only(person, (identity, chapter), style)
    or (@gives_only(person, (identity, none), style)
      and every other: Int { not @gives(other, (identity, chapter), style) })
}

spec fn Roster.gives_only(self, person: Int, scope: Scope, style: Style) -> Bool {
  @gives(person, scope, style)
    and every other: Int { other == person or not @gives(other, scope, style) }
}

pub proof fn holder_is_whom_she_named(
  roster: Roster,
  identity: (Text, Text),
  chapter: Int,
  person: Int,
  style: Style,
) {
  claim if roster.holdings(style) returns holdings {
    (holder(holdings, identity, chapter) == person)
      == roster.covers(person, identity, chapter, style)
  }

  holdings = roster.holdings(style)
  scope: Scope = (identity, if holdings.has((identity, chapter)) { chapter } else { none })
  if holdings.get(scope) is some(holding) {
    prove holds(holdings, scope, holding.people[0])
    prove roster.gives(holding.people[0], scope, style)
    if holding.people.size > 1 { prove holds(holdings, scope, holding.people[1]) }
  }
}

// Who the names in a volume's references are. A person is a position in the list.
pub type Cover {
  pub readonly prints: List<Person> = [],
  people: Map<(Int, Person), Int> = Map(),  // by a reference's id, and a name that it lists
}

pub fn Cover.new() -> Cover { Cover {} }

pub fn Roster.cover(self, chapters: Map<Int, Chapter>, style: Style) -> Cover {
  // A name is a person's only where she said so.
  claim every use, person in result.people {
    any number, chapter in chapters {
      @covers(person, use.1.identity(style), number, style)
        and any listed in chapter.references { listed.id == use.0 }
    }
  }

  // None that has a holder is passed over, unless he has it only with a rival prefix.
  claim if not @people.is_empty() and @holdings(style) returns holdings {
    every number, chapter in chapters {
      every listed in chapter.references {
        @is_looked_up(listed, result.people, holdings, number, style)
      }
    }
  }

  claim result.prints == @people.map(member => member.print.alias().name())

  if @people.is_empty() { return Cover() }

  holdings = @holdings(style)
  var people = Map<(Int, Person), Int>()
  for number, chapter in chapters {
    invariant every done, was in chapters {
      _rest.has(done)
        or every listed in was.references { @is_looked_up(listed, people, holdings, done, style) }
    }

    spec before = people
    for at, listed in chapter.references {
      invariant every use, _ in before { people.has(use) }
      invariant every earlier in chapter.references[..at] {
        @is_looked_up(earlier, people, holdings, number, style)
      }

      @add_people(edit people, listed, holdings, number, style)
    }
  }

  Cover { prints: @people.map(member => member.print.alias().name()), people }
}

fn Roster.add_people(
  self,
  edit people: Map<(Int, Person), Int>,
  listed: Listed,
  holdings: Map<Scope, Holding>,
  chapter: Int,
  style: Style,
) {
  claim every use, _ in old people { people.has(use) }
  claim every use, person in people {
    (old people).get(use) == person
      or (use.0 == listed.id and holder(holdings, use.1.identity(style), chapter) == person)
  }

  claim @is_looked_up(listed, people, holdings, chapter, style)

  for name in listed.reference.names() {
    person = holder(holdings, name.identity(style), chapter) else continue
    if not @people[person].rules_out(name, chapter, style) { people[(listed.id, name)] = person }
  }
}

spec fn Roster.is_looked_up(
  self,
  listed: Listed,
  people: Map<(Int, Person), Int>,
  holdings: Map<Scope, Holding>,
  chapter: Int,
  style: Style,
) -> Bool {
  every name in listed.reference.names() {
    if holder(holdings, name.identity(style), chapter) is some(person) {
      people.has((listed.id, name))
        or (@people.get(person) is some(member) and member.rules_out(name, chapter, style))
    }
  }
}

pub fn Cover.person(self, id: Int, name: Person) -> Int? { @people.get((id, name)) }

pub fn Cover.printed_name(self, id: Int, name: Person) -> Person {
  if @person(id, name) is some(person) { @prints[person] } else { name }
}

pub fn Cover.printed_names(self, id: Int, names: [Person]) -> List<Person> {
  names.map(name => @printed_name(id, name))
}

// Returns the reference with each covered name's `print`.
pub fn Cover.printed(self, listed: Listed) -> Listed {
  Listed {
    id: listed.id,
    reference: Reference {
      ..listed.reference,
      authors: @printed_names(listed.id, listed.reference.authors),
      editors: @printed_names(listed.id, listed.reference.editors),
      translators: @printed_names(listed.id, listed.reference.translators),
    },
  }
}
