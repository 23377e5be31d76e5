// A work as the bibliography gives it.
import ./reference { Reference }

// A name in the press's spelling, which may be longer than a `Person`'s limits allow.
pub data Spelled { family: Text, given: Text }

// `reference` is the one that the editor kept, and `cited_as` has the ids of all that are this work.
pub data Work {
  authors: List<Spelled>,
  editors: List<Spelled> = [],
  translators: List<Spelled> = [],
  reference: Reference,
  cited_as: List<Int> = [],
}
