// Says who is printed in place of each person of a merged reference. The kept one may have other
// given names for them, another spelling or another order.
import ./labels
import ./reference { Listed, Person }
import ./style { FiledName }

// Two names are one person's if their keys are the same, and so are the other names with those keys
// that they rule out.
pub data Who { family: Text, given: Text, rules_out: List<FiledName> = [] }

pub data Credit { name: read Person, who: Who }

// The person of the kept reference with the same family name, or else the one in the same position.
pub data StandIn { credit: Credit, has_same_family: Bool }

// Returns each author, editor and translator of `merged`, with any other who stands in for him.
// `identify` takes a reference's id, and a name that it lists.
pub fn find(
  kept: Listed,
  merged: Listed,
  identify: fn(Int, Person) -> Who,
) -> List<(Credit, StandIn?)> {
  var found = List<(Credit, StandIn?)>()
  for (people, others) in [
    (kept.reference.authors[..], merged.reference.authors[..]),
    (kept.reference.editors[..], merged.reference.editors[..]),
    (kept.reference.translators[..], merged.reference.translators[..]),
  ] {
    printed = people.map(name => identify(kept.id, name))
    listed = if merged.id == kept.id {
      copy printed
    } else {
      others.map(name => identify(merged.id, name))
    }

    (printed_families, listed_families) =
      (printed.map(who => who.family), listed.map(who => who.family))
    for at, name in others {
      var stand_in: StandIn? = none
      if not printed.has(listed[at]) {
        same_family = labels.listed_as(at, listed_families, printed_families)
        position = same_family else at
        if position < people.size {
          stand_in = StandIn {
            credit: Credit { name: people[position], who: printed[position] },
            has_same_family: same_family is not none,
          }
        }
      }

      found.push((Credit { name, who: listed[at] }, stand_in))
    }
  }

  found
}
