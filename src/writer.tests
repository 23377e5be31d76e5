// Writes chapters as authors do, from drawn plans, and keeps what each citation is meant to cite.
import ./reference { Person, Reference }
import ./volume { Manuscript }

// A chapter uses either the first spellings or the second.
table Writer | family: Text | given: Text | other_family: Text | other_given: Text {
  mahfouz    | "Mahfouz"    | "Naguib"    | "Maḥfūẓ"           | "N."
  taha       | "Husayn"     | "Taha"      | "Hussein"          | "Ṭāhā"
  ahmad      | "Husayn"     | "Ahmad"     | "Hussein"          | "A."
  jabarti    | "al-Jabarti" | ""          | "al-Gabarti"       | ""
}

pub fn is_family(word: Str) -> Bool {
  Writer.all.any(writer => word == writer.family or word == writer.other_family)
}

pub type Team =
  | mahfouz
  | taha
  | ahmad
  | jabarti
  | pair
  | namesakes_pair
  | turned_pair
  | trio
  | other_trio

table writers(team: Team) -> List<Writer> {
  :mahfouz        => [:mahfouz]
  :taha           => [:taha]
  :ahmad          => [:ahmad]
  :jabarti        => [:jabarti]
  :pair           => [:taha, :mahfouz]
  :namesakes_pair => [:ahmad, :mahfouz]
  :turned_pair    => [:mahfouz, :taha]
  :trio           => [:mahfouz, :jabarti, :taha]
  :other_trio     => [:mahfouz, :ahmad, :jabarti]
}

pub table Year | text: Text {
  usual        | "1956"
  next         | "1957"
  early        | "1204"
  undated      | "n.d."
}

pub type Title = walks | streets

// One edition of a work, whose publisher names it in the bibliography.
pub data Truth { team: Team, year: Year, title: Title, is_second_edition: Bool }

pub fn Truth.mark(self) -> Text {
  "<{@team.name} {@year.name} {@title.name} {@is_second_edition}>"
}

pub table Pages   | text: Text {
  whole           | ""
  page            | ", 12"
  range           | ": 12–14"
  roman           | ", xii"
  note            | ", 12 n. 3"
  like_year       | ", 1957"
  like_early_year | ", 1204"
  like_span       | ", 1956–57"
  after_colon     | ": 1956"
  after_p         | ", p. 1957"
  after_page      | ", pp. 12, 1956"
  after_and       | ": 12 and 1957"
  following       | ", 1956ff."
}

// What comes before a further year. `letter` is as in "1956a, b", where that can be written.
pub table Separator | text: Text {
  semicolon         | "; "
  comma             | ", "
  both              | " and "
  also              | "; see also "
  letter            | ", "
}

pub type Naming = family | with_given | with_initial | inverted | in_full | ampersand
pub type Form = bracketed | narrative | possessive | unbracketed | without_names

pub data Cite {
  year: Year,
  title: Title,
  is_second_edition: Bool,
  separator: Separator,
  pages: Pages,
}

pub type Cites = List<Cite> where 1 <= it.size <= 3

// One team's names, and the years that follow them.
pub data Series { team: Team, naming: Naming, cites: Cites }
pub type Cited = List<Series> where 1 <= it.size <= 3

pub data Sentence { form: Form, cited: Cited, starts_line: Bool }
pub type Sentences = List<Sentence> where it.size <= 5
pub type Works = List<Truth> where it.size <= 3

// A careless author gives no letters, so the editor has to say which work he means.
pub data Plan { sentences: Sentences, uncited: Works, is_careless: Bool, has_other_spellings: Bool }

// A citation as it's written, with the prose `before` it. `names` is empty if it has none, and
// `given` is what comes before them. `at` is the offset of its year.
pub data Slot {
  before: Text,
  given: Text = "",
  names: Text = "",
  gap: Text = "",
  year: Text,
  at: Int = 0,
  is_further: Bool,
  has_given: Bool,  // whether its series says which Husayn is meant
  has_pages: Bool = false,
  work: Truth,
}

// `works` has the work that each of the manuscript's references is.
pub data Written { manuscript: Manuscript, works: List<Truth>, slots: List<Slot>, ending: Text }

pub fn Plan.write(self) -> Written {
  var slots = List<Slot>(), prose = ""
  for sentence in @sentences {
    prose.add(if sentence.starts_line { "\n" } else { " " })
    @add_sentence(sentence, edit slots, edit prose)
  }

  var text = ""
  for edit slot in slots {
    text.add("{slot.before}{slot.given}{slot.names}{slot.gap}")
    slot.at = text.size
    text.add(slot.year)
  }

  var works = @cited_works()
  for work in @uncited { works.push_unique(work) }

  references = works.map(work => @reference(work))
  manuscript = Manuscript { title: "A Chapter", text: text + prose, references }
  Written { manuscript, works, slots, ending: prose }
}

// `prose` is what has been written since the last slot.
fn Plan.add_sentence(self, sentence: Sentence, edit slots: List<Slot>, edit prose: Text) {
  (opening, between, gap, closing, ending) = match sentence.form {
    :bracketed => ("It is so (", "; ", " ", "", ").")
    :narrative => ("So say ", " and ", " (", ")", ", in 1957.")
    :possessive => ("It is in ", ", as in ", "’s (", ") book", ".")
    :unbracketed => ("See ", "; ", ", ", "", ".")
    :without_names => ("They say so (", " and again (", "", ")", ".")
  }

  for position, series in sentence.cited {
    prose.add(if position == 0 { opening } else { between })
    has_given = series.naming is :with_given | :with_initial
    for at, cite in series.cites {
      work = series.work(cite)
      var slot = Slot { before: prose, year: @date(work), is_further: at > 0, has_given, work }
      if at > 0 {
        slot.before.add(cite.separator.text)
        last = series.cites[at - 1]
        if cite.separator is :letter
            and last.pages is :whole
            and last.year == cite.year
            and @letter(work) != "" {
          slot.year = @letter(work)
        }
      } else if sentence.form is not :without_names {
        (given, names) = @names(series, sentence.form)
        slot = Slot { ..slot, given, names, gap }
      }

      slots.push(Slot { ..slot, has_pages: cite.pages is not :whole })
      prose = cite.pages.text
    }

    prose.add(closing)
  }

  prose.add(ending)
}

fn Series.work(self, cite: Cite) -> Truth {
  Truth {
    team: @team,
    year: cite.year,
    title: cite.title,
    is_second_edition: cite.is_second_edition,
  }
}

// Returns any given name that comes first, with its space, and then the other names.
fn Plan.names(self, series: Series, form: Form) -> (Text, Text) {
  people = @people(series.team)
  (first, given) = (people[0].family, people[0].given)
  initial = "{given.char_list().first() else ' '}."
  families: Text = match (people.map(person => person.family)[..], series.naming) {
    ([_], :inverted) if form is :bracketed and given != "" => "{first}, {initial}"
    ([_], _) => first
    ([_, second], :ampersand) => "{first} & {second}"
    ([_, second], _) => "{first} and {second}"
    ([_, second, third], :in_full) => "{first}, {second}, and {third}"
    ([_, second, third], :ampersand) => "{first}, {second} & {third}"
    _ => "{first} et al."
  }

  match series.naming {
    :with_given if given != "" => ("{given} ", families)
    :with_initial if given != "" => ("{initial} ", families)
    _ => ("", families)
  }
}

fn Plan.people(self, team: Team) -> List<Person> {
  writers(team).map(writer => if @has_other_spellings {
    Person { family: writer.other_family, given: writer.other_given }
  } else {
    Person { family: writer.family, given: writer.given }
  })
}

fn Plan.cited_works(self) -> List<Truth> {
  var works = List<Truth>()
  for sentence in @sentences {
    for series in sentence.cited {
      for cite in series.cites { works.push_unique(series.work(cite)) }
    }
  }

  works
}

// Letters follow the order of citing, which is seldom the bibliography's. Namesakes each have their
// own, and an uncited work has none.
fn Plan.letter(self, work: Truth) -> Text {
  alike = @cited_works().filter(other => other.team == work.team and other.year == work.year)
  at = alike.find(work) else return ""
  if @is_careless or alike.size == 1 { "" } else { "{Char(u8(97 + at))}" }
}

fn Plan.date(self, work: Truth) -> Text {
  letter = @letter(work)
  work.year.text + if work.year is :undated and letter != "" { "-{letter}" } else { letter }
}

fn Plan.reference(self, work: Truth) -> Reference {
  Reference {
    authors: @people(work.team),
    year: @date(work),
    title: work.title.name,
    edition: if work.is_second_edition { "2nd" } else { "" },
    publisher: work.mark(),
  }
}

// The same chapter, if its author forgot to list some works.
pub fn Written.without(self, is_forgotten: fn(Truth) -> Bool) -> Written {
  var works = List<Truth>(), references = List<Reference>()
  for at, work in @works {
    if is_forgotten(work) { continue }
    works.push(work)
    references.push(@manuscript.references[at])
  }

  Written { ..self, works, manuscript: Manuscript { ..@manuscript, references } }
}

// Whether what's written here would be just the same for `other`, but for any letter.
pub fn Slot.could_mean(self, other: Truth) -> Bool {
  is_alike = short_names(other.team) == short_names(@work.team)
  other.year == @work.year
    and is_alike
    and (not @has_given or writers(other.team)[0] == writers(@work.team)[0])
}

fn short_names(team: Team) -> List<Text> {
  families = writers(team).map(writer => writer.family)
  if families.size > 2 { [families[0], "et al."] } else { families }
}
