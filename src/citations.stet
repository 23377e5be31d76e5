// An author and year citation in a chapter's text, as reader.stet finds it.
import json { Json }
import ./mentions

pub type Doubt =
  | not_listed    // The chapter's list has no such author and year, or its form isn't known.
  | ambiguous     // The list has several, or has the year with another letter.
  | more_names    // The words before it may be part of its names.
  | no_names      // It's a year by itself.
  | year_or_page  // It follows a citation, as in "(Mahfuz 1956, 1957)".
  | may_be_prose  // It may be an ordinary date, as in "Mahfuz's 1956 novel".

pub Doubt is Json

// Byte offsets in a chapter's text.
pub data Span { start: Size, end: Size }

// A citation that's `continued` leaves out its names because the one before it has them.
pub type Names = written(Written) | continued | missing

// `given` is where the first author's given name starts, if it comes before the family names.
// `given_after` is the "E." of "(Said, E. 1978)". `name_starts` has where other names before it
// start, which may be a given name that the list doesn't have, and `inner_starts` where the given
// name's later words do.
pub data Written {
  families: Span,
  given: mentions.GivenWords? = none,
  given_after: Span? = none,
  name_starts: List<Size> = [],
  inner_starts: List<Size> = [],
  may_have_rival_prefix: Bool = false,  // They have a prefix such as "Ibn".
}

pub fn Written.has_words_before(self) -> Bool { @given is not none or not @name_starts.is_empty() }

// The label of this `reference` may double a given name that's written from `start` on, or read as
// another entry's after it.
pub data Doubled { reference: Int, start: Size }

// "(Said, Amin 1978)" may cite Amin Said, or else Amin, and "Taha Husayn" may be a whole name, or
// else Husayn's. This is such a second reading.
pub data Alternative { names: Names, candidates: List<Int> }

// `candidates` has the ids of the chapter's references that it may cite. `original` is where the
// "[1950]" of "[1950] 1957" starts. A year by itself has `leads`, which are the text right before
// it and right before its brackets.
pub data Citation {
  names: Names,
  date: Span,
  candidates: List<Int>,
  doubt: Doubt?,
  alternatives: List<Alternative> = [],
  original: Size? = none,
  doubled: List<Doubled> = [],
  leads: List<Span> = [],
} where doubt is not none or (candidates.size == 1 and doubled.is_empty())

// Where its family names start, or else its year.
pub fn Citation.start(self) -> Size {
  if @names is :written(names) { names.families.start } else { @date.start }
}

// The editor can then only correct the chapter, or say that it's no citation.
pub fn Citation.without_candidates(take self) -> Citation {
  Citation { ..self, candidates: [], doubt: :not_listed }
}

// Its names, if it cites this reference.
pub fn Citation.names_for(self, id: Int) -> Names {
  @alternatives.first_where(each => each.candidates.has(id))?.names else @names
}

// Where the words start that give way to this reference's label only if the editor chooses it.
pub fn Citation.doubled_from(self, id: Int) -> Size? {
  @doubled.first_where(each => each.reference == id)?.start
}
