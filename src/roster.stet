// A volume's list of people, in which the editor says which names are one person.
import json { Json }
import ./reference { GivenName, Person }
import ./style { Name, Style }
import ./volume { ChapterNumber }

// What's left out of a list stays none, so that it's returned as it was sent.
pub data Print { family: Name, given: GivenName? = none }
pub data Alias { family: Name, given: GivenName? = none, chapter: ChapterNumber? = none }
pub data Member { print: Print, names: List<Alias>? = none }

pub type Members = List<Member>
  where it.size <= 2_000 and it.sum(member => 1 + (member.names?.size else 0)) <= 10_000,
    "must have at most 2,000 people and 10,000 names"

// The list as she writes it.
pub data Roster { people: Members }
pub Roster is Json

fn Member.aliases(self) -> List<Alias> {
  [Alias { family: @print.family, given: @print.given }] + (@names else [])
}

fn Alias.name(self) -> Person { Person { family: @family, given: @given else "" } }

// A name's identity, and the chapter that it's limited to.
type Scope = ((Text, Text), Int?)

// A name as it's first given in the list, and the positions of the `people` who have it.
pub data Holding { family: Text, given: Text, chapter: Int?, people: List<Int> }
pub Holding is Json

fn Roster.holdings(self, style: Style) -> Map<Scope, Holding> {
  var holdings = Map<Scope, Holding>()
  for at, member in @people {
    for alias in member.aliases() {
      name = alias.name()
      first = Holding { family: name.family, given: name.given, chapter: alias.chapter, people: [] }
      holdings.get_or_insert((name.identity(style), first.chapter), first).people.push_unique(at)
    }
  }

  holdings
}

// Returns each name that several people have for one chapter, or without any.
pub fn Roster.clashes(self, style: Style) -> List<Holding> {
  @holdings(style).values().filter(holding => holding.people.size > 1)
}
