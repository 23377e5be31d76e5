// Puts each run of years that follow one printing of their names in the bibliography's order.
import unicode
import ./bibliography { Bibliography }
import ./changes { Change }
import ./citations { Citation, Span }
import ./locators
import ./persons { Given }
import ./style { Style }
import ./words { between }

// Where a cited year stands in the author's text, and its planned change. `after` is the text up to
// the next citation.
pub data Slot { change: Change, date: Span, is_continued: Bool, has_original: Bool, after: Str }

// Returns a slot for each of `found` that the editor hasn't dismissed.
pub fn slots_in(text: Str, found: [Citation], planned: [Change?]) -> List<Slot> {
  require planned.size == found.size
  claim result.map(slot => slot.change) == planned.filter_map(change => change)
  claim every slot in result {
    any at, citation in found {
      planned[at] == slot.change
        and slot.date == citation.date
        and slot.has_original == (citation.original is not none or follows_bracket(text, citation))
    }
  }

  var slots = List<Slot>(), until = text.size
  for at, citation in reverse found {
    change = planned[at] else continue
    slots.push(Slot {
      change,
      date: citation.date,
      is_continued: citation.names is :continued,
      has_original: citation.original is not none or follows_bracket(text, citation),
      after: between(text, citation.date.end, until),
    })

    until = start_of(citation, change)
  }

  slots.reverse()
  slots
}

// Square brackets before a year may hold an original date in any form, as in "[Bulaq 1867]".
fn follows_bracket(text: Str, citation: Citation) -> Bool {
  unicode.trim(between(text, 0, citation.date.start)).ends_with("]")
}

// Where all of it starts, with any given name or original date.
fn start_of(citation: Citation, change: Change) -> Size {
  start = change.names?.start else citation.original else citation.date.start
  :written(names) = citation.names_for(change.reference) else return start
  min(start, names.given?.start else start)
}

// Returns the change to make in each of the `slots`.
pub fn in_order(
  slots: [Slot],
  text: Str,
  bibliography: Bibliography,
  style: Style,
) -> List<Change> {
  // No citation is added or lost.
  claim is_permutation(
    result.map(change => change.reference),
    slots.map(slot => slot.change.reference),
  )
  claim result.size == slots.size

  // Only years change, and each is that of its own entry, whose names it follows.
  claim every at, slot in slots {
    result[at].is_redated(
      slot.change,
      bibliography.label_for(result[at].reference),
      text,
      slot.date,
    ) and bibliography.label_for(result[at].reference).names() == slot.names(bibliography)
  }

  // Pages and an original date stay with their work.
  claim every at, slot in slots {
    if slot.has_original or locators.may_follow(slot.after) {
      bibliography.place_of(result[at].reference) == bibliography.place_of(slot.change.reference)
    }
  }

  cited = references_in_order(slots, bibliography, style)
  List.filled_by(slots.size, at => {
    slots[at].change.redated(cited[at], bibliography.label_for(cited[at]), text, slots[at].date)
  })
}

fn references_in_order(slots: [Slot], bibliography: Bibliography, style: Style) -> List<Int> {
  claim is_arranged(result, slots, bibliography)

  var cited = List<Int>()
  while cited.size < slots.size {
    invariant cited.size <= slots.size and is_arranged(cited, slots[..cited.size], bibliography)

    rest = slots[cited.size..]
    cited.append(arranged(rest[..run_size(rest, bibliography)], bibliography, style))
  }

  cited
}

// `cited` has the slots' own references, each in a slot that may take it.
spec fn is_arranged(cited: [Int], slots: [Slot], bibliography: Bibliography) -> Bool {
  cited.size == slots.size
    and is_permutation(cited, slots.map(slot => slot.change.reference))
    and every at, slot in slots {
      cited[at] == slot.change.reference
        or (bibliography.label_for(cited[at]).names() == slot.names(bibliography)
          and (bibliography.place_of(cited[at]) == bibliography.place_of(slot.change.reference)
            or not slot.is_held()))
    }
}

// The size of the run that `slots` begin with, which may be just one year.
fn run_size(slots: [Slot], bibliography: Bibliography) -> Size {
  claim result <= slots.size
  claim every slot in slots[..result] { slot.names(bibliography) == slots[0].names(bibliography) }

  names = slots[0].names(bibliography)
  for at in 1..slots.size {
    if not slots[at].follows(slots[at - 1]) or slots[at].names(bibliography) != names { return at }
  }

  slots.size
}

fn Slot.follows(self, last: Slot) -> Bool {
  @is_continued and not @has_original and is_separator(last.after)
}

fn Slot.names(self, bibliography: Bibliography) -> Text {
  bibliography.label_for(@change.reference).names()
}

fn is_separator(text: Str) -> Bool {
  words.tokens(text).all(token => token.kind is :space or token.text is "," | ";" | "and")
}

// Returns the reference to cite in each of a run's slots.
fn arranged(run: [Slot], bibliography: Bibliography, style: Style) -> List<Int> {
  proved require every slot in run { slot.names(bibliography) == run[0].names(bibliography) }

  claim is_arranged(result, run, bibliography)

  cited = run.map(slot => slot.change.reference)
  var sorted = copy cited
  sorted.sort_by_int(id => bibliography.place_of(id))
  if sorted == cited or has_namesakes(cited, bibliography, style) { return cited }

  for at, slot in run {
    is_moved = bibliography.place_of(sorted[at]) != bibliography.place_of(cited[at])
    if is_moved and slot.is_held() { return cited }
  }

  prove every id in cited {
    bibliography.label_for(id).names() == run[0].names(bibliography)
  }

  prove every id in sorted {
    bibliography.label_for(id).names() == run[0].names(bibliography)
  }

  sorted
}

// Whether their first authors' given names show different people, as "Taha" and "Ahmad" do. Those
// have one label in years that they don't share.
fn has_namesakes(cited: [Int], bibliography: Bibliography, style: Style) -> Bool {
  names = Set.of(cited.map(id => copy bibliography.given_name_for(id)))
    .map(name => (Given(name, style), words.sound(words.fold(name))))
  for at, (given, sound) in names {
    if names[..at].any(other => other.1 != sound and not other.0.fits(given)) { return true }
  }

  false
}

// Whether something beside it belongs to its work, and would go to any other that took its place.
fn Slot.is_held(self) -> Bool { @has_original or locators.may_follow(@after) }
