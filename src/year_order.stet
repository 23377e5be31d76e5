// Puts each run of years that follow one printing of their names in the bibliography's order.
import ./bibliography { Bibliography }
import ./changes { Change }
import ./citations { Citation, Span }
import ./locators
import ./persons { Given }
import ./style { Style }
import ./words { between }

// Where a cited year stands in the author's text, and its planned change. `after` is the text up to
// the next citation.
pub data Slot { change: Change, date: Span, is_continued: Bool, has_original: Bool, after: Str }

// Returns a slot for each of `found` that the editor hasn't dismissed.
pub fn slots_in(text: Str, found: [Citation], planned: [Change?]) -> List<Slot> {
  require planned.size == found.size

  var slots = List<Slot>(), until = text.size
  for at, citation in reverse found {
    change = planned[at] else continue
    slots.push(Slot {
      change,
      date: citation.date,
      is_continued: citation.names is :continued,
      has_original: citation.original is not none,
      after: between(text, citation.date.end, until),
    })

    until = start_of(citation, change)
  }

  slots.reverse()
  slots
}

// Where all of it starts, with any given name or original date.
fn start_of(citation: Citation, change: Change) -> Size {
  start = change.names?.start else citation.original else citation.date.start
  :written(names) = citation.names_for(change.reference) else return start
  min(start, names.given?.start else start)
}

// Returns the change to make in each of the `slots`.
pub fn in_order(
  slots: [Slot],
  text: Str,
  bibliography: Bibliography,
  style: Style,
) -> List<Change> {
  var cited = List<Int>()
  while cited.size < slots.size {
    rest = slots[cited.size..]
    cited.append(arranged(rest[..run_size(rest, bibliography)], bibliography, style))
  }

  List.filled_by(slots.size, at => {
    slots[at].change.redated(cited[at], bibliography.label_for(cited[at]), text, slots[at].date)
  })
}

// The size of the run that `slots` begin with, which may be just one year.
fn run_size(slots: [Slot], bibliography: Bibliography) -> Size {
  for at in 1..slots.size {
    if not slots[at].joins(slots[at - 1], bibliography) { return at }
  }

  slots.size
}

fn Slot.joins(self, last: Slot, bibliography: Bibliography) -> Bool {
  @is_continued
    and not @has_original
    and is_separator(last.after)
    and bibliography.label_for(@change.reference).names()
      == bibliography.label_for(last.change.reference).names()
}

fn is_separator(text: Str) -> Bool {
  words.tokens(text).all(token => token.kind is :space or token.text is "," | ";" | "and")
}

// Returns the reference to cite in each of a run's slots.
fn arranged(run: [Slot], bibliography: Bibliography, style: Style) -> List<Int> {
  cited = run.map(slot => slot.change.reference)
  var sorted = copy cited
  sorted.sort_by_int(id => bibliography.place_of(id))
  if sorted == cited or has_namesakes(cited, bibliography, style) { return cited }

  for at, slot in run {
    is_moved = bibliography.place_of(sorted[at]) != bibliography.place_of(cited[at])
    if is_moved and slot.is_held() { return cited }
  }

  sorted
}

// Whether their first authors' given names show different people, as "Taha" and "Ahmad" do. Those
// have one label in years that they don't share.
fn has_namesakes(cited: [Int], bibliography: Bibliography, style: Style) -> Bool {
  names = Set.of(cited.map(id => copy bibliography.given_name_for(id)))
    .map(name => (Given(name, style), words.sound(words.fold(name))))
  for at, (given, sound) in names {
    if names[..at].any(other => other.1 != sound and not other.0.fits(given)) { return true }
  }

  false
}

// Whether something beside it belongs to its work, and would go to any other that took its place.
fn Slot.is_held(self) -> Bool { @has_original or locators.may_follow(@after) }
