// Says who is printed in place of each person of a merged reference. The kept one may have other
// given names for them, another spelling or another order.
import ./labels
import ./reference { Listed, Person }
import ./style { FiledName }

// Two names are one person's if their keys are the same, and so are the other names with those keys
// that they rule out.
pub data Who { family: Text, given: Text, rules_out: List<FiledName> = [] }

pub data Credit { name: read Person, who: Who }

// The person of the kept reference with the same family name, or else the one in the same position.
pub data StandIn { credit: Credit, has_same_family: Bool }

// Returns each author, editor and translator of the `merged` references, with any other who stands
// in for him. `identify` takes a reference's id, and a name that it lists.
pub fn find(
  kept: Listed,
  merged: [Listed],
  identify: fn(Int, Person) -> Who,
) -> List<(Credit, StandIn?)> {
  var found = List<(Credit, StandIn?)>()
  kept_roles = roles(kept).map(people => people.map(name => identify(kept.id, name)))
  for member in merged {
    for role, names in roles(member) {
      (people, printed) = (roles(kept)[role], kept_roles[role][..])
      listed = if member.id == kept.id {
        copy printed
      } else {
        names.map(name => identify(member.id, name))
      }

      for at, stand_in in among(people, printed, listed) {
        found.push((Credit { name: names[at], who: listed[at] }, stand_in))
      }
    }
  }

  found
}

fn roles(listed: Listed) -> [[Person]; 3] {
  [listed.reference.authors[..], listed.reference.editors[..], listed.reference.translators[..]]
}

// Finds a stand-in for each of `listed` who isn't among the kept `people` himself. `printed` says
// who those are.
fn among(people: [Person], printed: [Who], listed: [Who]) -> List<StandIn?> {
  from people

  (printed_families, listed_families) =
    (printed.map(who => who.family), listed.map(who => who.family))
  List.filled_by(listed.size, at => {
    if printed.has(listed[at]) { return none }

    same_family = labels.listed_as(at, listed_families, printed_families)
    position = same_family else at
    some(StandIn {
      credit: Credit { name: try people.get(position), who: printed[position] },
      has_same_family: same_family is not none,
    })
  })
}
