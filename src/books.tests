// Merges drawn books, with an editor who knows what each author meant, and reads what comes out
// without the code that finds citations or makes labels.
import ./bibliography { Entry }
import ./drafts { all_answered, ruled_by_marks, volume_of, with_list }
import ./merge { merge }
import ./reference { Reference }
import ./review { Draft, ShownCitation }
import ./rewrite { Revised }
import ./samples { house, ordering_json, people, sheet_json, style_of }
import ./writer { Plan, Slot, Team, Truth, Written, Year, is_family }
import ./words

// A chapter, and the ids that its references were given.
pub data Sent { written: Written, ids: List<Int> }

// The reference that's meant by the year at this offset. It's none for a page or a plain date.
pub fn Sent.meant(self, at: Int) -> Int? {
  slot = try @written.slots.first_where(slot => slot.at == at)
  @ids[try @written.works.find(slot.work)]
}

// The editor's answer, which has to be among those that she's offered.
pub fn Sent.answer(self, query: ShownCitation) -> Int? {
  id = try @meant(query.at)
  expect query.candidates.has(id)
  id
}

// Each citation has to have the label of the entry for the work that was meant, and the rest of the
// text has to be as it was. If the style `orders_years`, those of a run change places.
pub fn expect_revised(sent: Sent, revised: Revised, entries: [Entry], orders_years: Bool = false) {
  expect revised.citations.size == sent.written.slots.size

  var labels = revised.citations.map(listed => listed.label)
  if orders_years { labels = in_order(labels, sent.written.slots, entries) }

  var text = "", last_names = ""
  for at, slot in sent.written.slots {
    id = sent.meant(slot.at) else panic("each cited work is listed")
    [entry] = entries.filter(each => each.references.has(id)) else panic("{id} isn't in one entry")
    expect entry.text.contains(slot.work.mark())
    listed = revised.citations[at]
    expect (listed.at, listed.reference, listed.label) == (slot.at, id, entry.label)

    (names, year) = split(labels[at])
    text.add(slot.before)
    if slot.names != "" {
      if begins_with_author(names, slot.names) { text.add(slot.given) }
      text.add("{names}{slot.gap}{year}")
    } else {
      text.add(if slot.is_further and names == last_names { year } else { labels[at] })
    }

    last_names = names
  }

  expect revised.text == text + sent.written.ending
}

// Takes the label that each slot cites, and returns the one that it's to print.
fn in_order(labels: [Text], slots: [Slot], entries: [Entry]) -> List<Text> {
  var runs = List<List<Size>>()
  for at, slot in slots {
    is_joined = slot.is_further
      and slot.before is "; " | ", " | " and "
      and split(labels[at]).0 == split(labels[at - 1]).0
    if is_joined { runs[runs.size - 1].push(at) } else { runs.push([at]) }
  }

  runs.flat_map(run => {
    cited = run.map(at => labels[at])
    sorted = entries.flat_map(entry => cited.filter(label => label == entry.label))
    if slots[run[run.size - 1]].has_pages and sorted.last() != cited.last() {
      cited
    } else {
      sorted
    }
  })
}

// Whether a label begins with the family name that was `written` first, and so has no given name.
fn begins_with_author(names: Str, written: Str) -> Bool {
  house().key(names.cut(' ').0) == house().key(written.cut(' ').0)
}

// Someone who has only the printed bibliography has to find each label's own entry, and no other.
pub fn expect_labels_lead_to_entries(entries: [Entry]) {
  for entry in entries {
    expect entries.filter(other => fits(entry.label, other.text)) == [entry]
  }
}

fn fits(label: Str, printed: Str) -> Bool {
  (names, year) = split(label)
  (authors, some(_)) = printed.cut_text(". {year.trim_suffix(".")}. ") else return false
  parts = authors.words().map(word => word.trim_chars(","))
  families: Text = match parts.filter(is_family)[..] {
    [only] => only
    [first, second] => "{first} and {second}"
    _ => "{parts[0]} et al."
  }

  given = (names.strip_suffix(families) else return false).trim()
  given == ""
    or (not is_family(given.cut(' ').0)
      and parts.get(1) is some(listed)
      and words.fold(listed).starts_with(words.fold(given)))
}

fn split(label: Str) -> (Str, Str) {
  (names, year) = label.cut_last(' ')
  (names, year else panic("a label has a year"))
}

// Entries go by authors without their prefixes, then by year, and then by title.
fn expect_sorted(entries: [Entry], works: [Truth]) {
  keys = entries.map(entry => {
    work = works.first_where(each => entry.text.contains(each.mark()))
      else panic("each entry has a mark")
    authors = entry.text.cut_text(". {work.year.text}").0
    (authors.trim_prefix("al-").first_bytes(1), authors, work.year.text[..], work.title.name)
  })

  for i, key in keys {
    for earlier in keys[..i] {
      expect earlier.0 <= key.0 and (earlier.1 != key.1 or earlier <= key)
    }
  }
}

// Labels that share their names and year have letters from a, in order, and no other has one.
fn expect_letters(entries: [Entry]) {
  for stem, alike in entries.group_by(entry => without_letter(entry.label)) {
    for at, entry in alike {
      letter = entry.label.trim_prefix(stem).trim_prefix("-")
      expect letter == if alike.size == 1 { "" } else { "{Char(u8(97 + at))}" }
    }
  }
}

fn without_letter(label: Str) -> Text {
  if label[label.size - 1].is_letter() {
    label.first_bytes(label.size - 1).trim_suffix("-")
  } else {
    label
  }
}

// The editor has merged the references that are one work, and answered nothing. Chapter 1 is the
// first that's sent.
fn received(written: [Written]) -> (Draft, List<Sent>) {
  chapters: List<(Str, List<Reference>)> =
    written.map(each => (each.manuscript.text[..], copy each.manuscript.references))
  draft = ruled_by_marks(volume_of(chapters, sheet_json))
  sent = draft.chapters.map((number, chapter) => Sent {
    written: written[number - 1],
    ids: chapter.references.map(listed => listed.id),
  })

  (draft, sent)
}

fn expect_book(plans: [Plan]) {
  (ruled, sent) = received(plans.map(plan => plan.write()))
  var draft = all_answered(ruled, (so_far, query) => {
    expect merge(so_far) fails :query_in_chapter(number) and number == query.chapter
    sent[query.chapter - 1].answer(query)
  })

  (review, merged) = (draft.review(), merge(draft))
  expect review.is_ready and merged.bibliography == review.bibliography
  marks = Set.of(sent.flat_map(each => each.written.works.map(work => work.mark())))
  expect merged.bibliography.size == marks.size and merged.chapters.size == plans.size
  expect_labels_lead_to_entries(merged.bibliography)
  expect_sorted(merged.bibliography, sent.flat_map(each => each.written.works))
  expect_letters(merged.bibliography)
  for number, revised in merged.chapters {
    expect_revised(sent[number - 1], revised, merged.bibliography)
  }

  draft.style = style_of(ordering_json)
  expect draft.review() == review and merge(draft).bibliography == merged.bibliography
  for number, revised in merge(draft).chapters {
    expect revised.citations == merged.chapters.get(number)?.citations
    expect_revised(sent[number - 1], revised, merged.bibliography, orders_years: true)
  }
}

type Plans = List<Plan> where 1 <= it.size <= 3

test "in a drawn book, each citation leads to the work that was meant, and all else stays" (
  plans: Plans,
) {
  expect_book(plans)
}

// The editor may give any name to anyone, rightly or not.
table Printed | name: Str {
  mahfouz     | "Mahfouz, Naguib"
  taha        | "Husayn, Taha"
  ahmad       | "Husayn, Ahmad"
  tawfiq      | "Husayn, Tawfiq"
  jabarti     | "al-Jabarti"
}

// `listed` has each spelling that a chapter may give it.
table Alias | listed: Str                   | own: Printed? {
  naguib    | "Mahfouz, Naguib"             | :mahfouz
  n         | "Maḥfūẓ, N."                  | none
  taha      | "Husayn, Taha; Hussein, Ṭāhā" | :taha
  ahmad     | "Husayn, Ahmad"               | :ahmad
  a         | "Hussein, A."                 | none
  jabarti   | "al-Jabarti; al-Gabarti"      | :jabarti
}

type Place = Int where 0 <= it <= 2
type Said = List<(Alias, Place?, Printed)> where it.size <= 6

// Who has each name, for a chapter or for none.
type Owners = Map<(Alias, Place?), Printed>

fn owners_in(said: Said) -> Owners {
  var owners = Map.of(said, ((alias, place, person)) => ((alias, place), person))
  for alias in Alias.all { owners[(alias, none)] = alias.own else continue }

  owners
}

fn lines_of(owners: Owners) -> List<Text> {
  Printed.all.map(person => {
    var names: List<Text> = [person.name]
    for (alias, place), owner in owners {
      chapter = if place is some(at) { " @{at + 1}" } else { "" }
      if owner == person { names.push("{alias.listed.cut(';').0}{chapter}") }
    }

    "{person.name} = {names.join(";")}"
  })
}

// The same volume with no list, if its authors had listed each name as she has it printed.
fn retyped(take draft: Draft, owners: Owners) -> Draft {
  for number, edit chapter in draft.chapters {
    for edit listed in chapter.references {
      listed.reference.authors = listed.reference.authors.map(author => {
        alias = Alias.all.first_where(each => people(each.listed).has(author)) else panic("a name")
        owner = owners.get((alias, Place.of(number - 1))) else owners.get((alias, none))
        if owner is some(person) { people(person.name)[0] } else { author }
      })
    }
  }

  draft
}

test "whatever a list says, just those names change, and each citation leads to the work meant" (
  plans: Plans,
  said: Said,
) {
  (unlisted, sent) = received(plans.map(plan => plan.write()))
  listed = with_list(unlisted, lines_of(owners_in(said)))
  draft = all_answered(listed, (_, query) => sent[query.chapter - 1].answer(query))
  merged = merge(draft)
  expect merged.bibliography == retyped(unlisted, owners_in(said)).bibliography().entries
  expect_labels_lead_to_entries(merged.bibliography)
  for number, revised in merged.chapters {
    expect_revised(sent[number - 1], revised, merged.bibliography)
  }
}

test "a work that its author forgot to list isn't taken for another" (
  plan: Plan,
  team: Team,
  year: Year?,
) {
  written = plan.write().without(work => work.team == team and work.year == (year else work.year))
  (ruled, sent) = received([written])

  // The editor dismisses whatever she isn't offered the right reference for.
  draft = all_answered(ruled, (_, query) => {
    id = try sent[0].meant(query.at)
    if query.candidates.has(id) { id } else { none }
  })

  for _, revised in merge(draft).chapters {
    for citation in revised.citations {
      slot =
        written.slots.first_where(slot => slot.at == citation.at) else panic("a page was rewritten")
      cited = written.works[citation.reference - 1]
      expect cited == slot.work or (not written.works.has(slot.work) and slot.could_mean(cited))
    }
  }
}
