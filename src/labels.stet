// Gives each work a label, such as "Mahfouz 1956a", that no other work has.
import graph { UnionFind }
import unicode
import ./dates { Date }
import ./initials
import ./persons { Author }
import ./reference { Person }
import ./style { Style }
import ./words
import ./work { Work }

// `given` is empty unless it's needed to tell the first author from a namesake. `families` has just
// the names that are printed.
pub data Label { given: Text, families: List<Text>, has_others: Bool, date: Date }

// Returns "A", "A and B" or "A et al.".
pub fn Label.names(self) -> Text {
  families = @families.join(" and ") + if @has_others { " et al." } else { "" }
  if @given.is_empty() { families } else { "{@given} {families}" }
}

pub fn Label.text(self) -> Text { "{@names()} {@date.text()}" }

// Whether it begins with the first of `authors`. A merged reference may have had another order.
pub fn Label.has_first_author(self, authors: [Person], style: Style) -> Bool {
  printed = @families.map(family => style.key(family))
  listed = authors.map(author => author.family_key(style))
  position = listed_as(0, printed, listed) else return printed[0].starts_with(listed[0])
  position == 0
}

// Finds the name `printed[at]` among the `listed` ones. The editor may have merged two spellings of
// it that the style doesn't have.
pub fn listed_as(at: Size, printed: [Text], listed: [Text]) -> Size? {
  other = listed.get(at) else return listed.find(printed[at])
  is_same = other == printed[at]
    or (not printed.has(other)
      and not listed.has(printed[at])
      and words.are_alike(other, printed[at]))
  if is_same { at } else { listed.find(printed[at]) }
}

fn short_label(work: Work) -> Label {
  has_others = work.authors.size > 2
  Label {
    given: "",
    families: work.authors.first_items(if has_others { 1 } else { 2 }).map(author => author.family),
    has_others,
    date: Date { year: work.reference.date().year },
  }
}

// `works` are in the bibliography's order, which their letters follow.
pub fn for_works(works: [Work], style: Style) -> List<Label> {
  claim result.size == works.size
  claim every i in 0..result.size {
    every j in 0..i { result[i].text() != result[j].text() }
  }

  claim every at, label in result {
    label.is_for(works[at]) and label.date.year == works[at].reference.date().year
  }

  labels = named(works, style)
  lettered(labels, runs_of(works, labels, style), style)
}

// It has the family names of the work's one or two authors, or else the first and "et al.".
pub spec fn Label.is_for(self, work: Work) -> Bool {
  @has_others == (work.authors.size > 2)
    and @families.size == (if @has_others { 1 } else { work.authors.size })
    and every at, family in @families { family == work.authors[at].family }
}

// Returns the labels without their letters.
fn named(works: [Work], style: Style) -> List<Label> {
  claim result.size == works.size
  claim every at, label in result {
    label.is_for(works[at])
      and label.date.year == works[at].reference.date().year
      and dates.is_year(label.date.year.bytes)
  }

  var labels = works.map(work => short_label(work))
  var clashes = Map<Text, List<Size>>()
  for at, label in labels { clashes.get_or_insert(label.key(style), []).push(at) }
  for _, positions in clashes {
    given_names = telling_apart(positions.map(at => works[at].authors[0].given), style)
    for i, at in positions { labels[at].given = given_names[i] }
  }

  labels
}

// Labels with one key share a run of letters, and so do those of one year whose authors may be the
// same people. Returns the key that names each label's run, by the label's own key.
fn runs_of(works: [Work], labels: [Label], style: Style) -> Map<Text, Text> {
  keys = labels.map(label => label.key(style))
  teams = teams_of(works, labels, style)
  var sets = UnionFind(), first_with = Map<Text, Size>()
  var comparable = Map<(Size, Text, Size, Bool), List<Size>>()
  for at, label in labels {
    _ = sets.union(at, first_with.get_or_insert(keys[at], at))
    edit earlier = comparable.get_or_insert(
      (teams[at][0].circle, label.date.year, teams[at].size, label.has_others),
      [],
    )
    for other in earlier {
      if may_be_same(teams[at], teams[other]) { _ = sets.union(at, other) }
    }

    earlier.push(at)
  }

  Map.of_pairs(List.filled_by(keys.size, at => (keys[at], keys[sets.find(at)])))
}

// The authors whom each label names.
fn teams_of(works: [Work], labels: [Label], style: Style) -> List<List<Author>> {
  var people = List<Person>()
  for at, label in labels { people.extend(works[at].compared[..label.families.size]) }

  var authors = persons.authors_among(people, style), teams = List<List<Author>>()
  for label in reverse labels {
    teams.push(authors.split_off(authors.size - label.families.size))
  }

  teams.reverse()
  teams
}

fn may_be_same(team: [Author], other: [Author]) -> Bool {
  for at, author in team {
    if not author.may_be(other[at]) { return false }
  }

  true
}

fn Label.run(self, runs: Map<Text, Text>, style: Style) -> Text {
  runs.get(@key(style)) else panic("each label has a run")
}

fn lettered(labels: [Label], runs: Map<Text, Text>, style: Style) -> List<Label> {
  proved require every label in labels { dates.is_year(label.date.year.bytes) }
  claim result.size == labels.size
  claim every i in 0..result.size {
    every j in 0..i { result[i].text() != result[j].text() }
  }

  claim every at, label in result {
    label == Label { ..labels[at], date: Date { ..label.date, year: labels[at].date.year } }
  }

  // A label has a letter only if another is in its run.
  claim every at, label in result {
    label.date.letter.is_empty()
      == (labels.map(each => each.run(runs, style)).count(run => run == labels[at].run(runs, style))
        == 1)
  }

  keys = labels.map(label => label.run(runs, style))
  places = places_among_equals(keys)
  found = List.filled_by(labels.size, at => Label {
    ..labels[at],
    date: Date { year: labels[at].date.year, letter: letters(places[at]) },
  })

  prove every i in 0..found.size {
    every j in 0..i { found[i].text() != found[j].text() }
  } by {
    text_tells_apart(found[i], found[j])
  }

  found
}

proof fn text_tells_apart(a: Label, b: Label) {
  require dates.is_year(a.date.year.bytes), dates.is_lettering(a.date.letter.bytes)
  require dates.is_year(b.date.year.bytes), dates.is_lettering(b.date.letter.bytes)
  claim if a.text() == b.text() { a.names() == b.names() and a.date == b.date }

  dates.text_tells_apart(a.date, b.date)
}

// Labels with one key would look like one author's in one year.
fn Label.key(self, style: Style) -> Text { "{key_of_names(@names(), style)} {@date.year}" }

// Names with one key would look like one author's, as "A. Saʿd" and "Asad" wouldn't.
pub fn key_of_names(names: Str, style: Style) -> Text {
  "{initials.letters(words.tokens(names))}.{style.key(names)}"
}

// Takes the given names of authors who share a family name and a year, and returns what to cite
// each of them by. Those who may be one person, such as "N." and "Naguib", get the same.
fn telling_apart(given_names: [Text], style: Style) -> List<Text> {
  nothing: List<Text> = List.filled(given_names.size, "")
  var by_initial = Map<Char, List<Text>>()
  for given in given_names {
    by_initial.get_or_insert(initial(given) else return nothing, []).push(given)
  }

  var cited_as = Map<Text, Text>()
  for first, namesakes in by_initial {
    is_clear = are_clearly_named(namesakes, style)
    for given in namesakes {
      cited_as[given] = if is_clear { given } else { "{unicode.upper_char(first)}." }
    }
  }

  if Set.of(cited_as.values()).size == 1 { return nothing }
  given_names.map(given => cited_as.get(given) else panic("each name has an initial"))
}

pub fn initial(given: Str) -> Char? { words.fold(given).char_list().first() }

// Whether each of these given names is spelled out, and none is the start of a longer one.
fn are_clearly_named(given_names: [Text], style: Style) -> Bool {
  keys = Set.of(given_names.map(given => style.key(given))).keys().sorted()
  for i in 1..keys.size {
    if keys[i].starts_with(keys[i - 1]) { return false }
  }

  given_names.all(given => words.fold(given.cut('.').0.cut(' ').0).char_count() > 1)
}

// Returns 0 for a key that's there only once. Equal keys are numbered from 1.
fn places_among_equals(keys: [Text]) -> List<Int> {
  claim result.size == keys.size
  claim every i in 0..keys.size {
    every j in 0..i {
      if keys[j] == keys[i] { 0 < result[j] < result[i] }
    }
  }

  claim every i in 0..keys.size { (result[i] == 0) == (keys.count(key => key == keys[i]) == 1) }

  var counts = Map<Text, Int>(), places = List<Int>()
  for at, key in keys {
    invariant places.size == at
    invariant every other: Text {
      (counts.get(other) else 0) == keys[..at].count(each => each == other)
    }

    invariant every i in 0..at { 0 < places[i] <= (counts.get(keys[i]) else 0) }
    invariant every i in 0..at {
      every j in 0..i {
        if keys[j] == keys[i] { places[j] < places[i] }
      }
    }

    place = (counts.get(key) else 0) + 1
    counts[key] = place
    places.push(place)
  }

  List.filled_by(keys.size, at => if counts.get(keys[at]) == 1 { 0 } else { places[at] })
}

// Returns "" for 0, and then "a" to "z", "aa", "ab" and so on.
fn letters(place: Int) -> Text {
  claim terminates
  claim result.is_empty() == (place <= 0) and dates.is_lettering(result.bytes)
  claim if place >= 0 { place_of(result.bytes) == place }

  if place <= 0 { return "" }

  // allow(deep-input): each call divides by 26.
  var text = letters((place - 1) / 26)
  text.push(u8(97 + (place - 1) % 26))
  text
}

spec fn place_of(letters: [u8]) -> Int {
  last = letters.last() else return 0
  place_of(letters[..letters.size - 1]) * 26 + Int(last) - 96
}

expect [0, 1, 26, 27, 52, 703].map(place => letters(place)).join(",") == ",a,z,aa,az,aaa"
