// A volume's list of people, in which the editor says which names are one person.
import json { Json }
import ./reference { GivenName, Listed, Person, Reference }
import ./style { Name, Style }
import ./volume { Chapter, ChapterNumber }

// What's left out of a list stays none, so that it's returned as it was sent.
pub data Print { family: Name, given: GivenName? = none }
pub data Alias { family: Name, given: GivenName? = none, chapter: ChapterNumber? = none }
pub data Member { print: Print, names: List<Alias>? = none }

pub type Members = List<Member>
  where it.size <= 2_000 and it.sum(member => 1 + (member.names?.size else 0)) <= 10_000,
    "must have at most 2,000 people and 10,000 names"

// The list as she writes it.
pub data Roster { people: Members }
pub Roster is Json

fn Print.alias(self) -> Alias { Alias { family: @family, given: @given } }

fn Member.aliases(self) -> List<Alias> { [@print.alias()] + (@names else []) }

fn Alias.name(self) -> Person { Person { family: @family, given: @given else "" } }

// A name's identity, and the chapter that it's limited to.
type Scope = ((Text, Text), Int?)

// A name as it's first given in the list, and the positions of the `people` who have it.
pub data Holding { family: Text, given: Text, chapter: Int?, people: List<Int> }
pub Holding is Json

fn Roster.holdings(self, style: Style) -> Map<Scope, Holding> {
  var holdings = Map<Scope, Holding>()
  for at, member in @people {
    for alias in member.aliases() {
      name = alias.name()
      first = Holding { family: name.family, given: name.given, chapter: alias.chapter, people: [] }
      holdings.get_or_insert((name.identity(style), first.chapter), first).people.push_unique(at)
    }
  }

  holdings
}

// Returns each name that several people have for one chapter, or without any.
pub fn Roster.clashes(self, style: Style) -> List<Holding> {
  @holdings(style).values().filter(holding => holding.people.size > 1)
}

// Whose a name is in this chapter. One that clashes there is nobody's.
fn holder(holdings: Map<Scope, Holding>, identity: (Text, Text), chapter: Int) -> Int? {
  scope: Scope = (identity, if holdings.has((identity, chapter)) { chapter } else { none })
  holding = try holdings.get(scope)
  if holding.people is [only] { only } else { none }
}

// Who the names in a volume's references are. A person is a position in the list.
pub type Cover {
  pub readonly prints: List<Person> = [],
  people: Map<(Int, Person), Int> = Map(),  // by a reference's id, and a name that it lists
}

pub fn Cover.new() -> Cover { Cover {} }

pub fn Roster.cover(self, chapters: Map<Int, Chapter>, style: Style) -> Cover {
  if @people.is_empty() { return Cover() }

  holdings = @holdings(style)
  var people = Map<(Int, Person), Int>()
  for number, chapter in chapters {
    for listed in chapter.references {
      for name in listed.reference.names() {
        people[(listed.id, name)] = holder(holdings, name.identity(style), number) else continue
      }
    }
  }

  Cover { prints: @people.map(member => member.print.alias().name()), people }
}

pub fn Cover.person(self, id: Int, name: Person) -> Int? { @people.get((id, name)) }

pub fn Cover.printed_names(self, id: Int, names: [Person]) -> List<Person> {
  names.map(name => if @person(id, name) is some(person) { @prints[person] } else { name })
}

// Returns the reference with each covered name's `print`.
pub fn Cover.printed(self, listed: Listed) -> Listed {
  Listed {
    id: listed.id,
    reference: Reference {
      ..listed.reference,
      authors: @printed_names(listed.id, listed.reference.authors),
      editors: @printed_names(listed.id, listed.reference.editors),
      translators: @printed_names(listed.id, listed.reference.translators),
    },
  }
}
