import ./drafts {
  answered, draft_of, entries, queries, revised_text, with_first_choices, with_list,
}
import ./merge { merge }
import ./reference { Reference }
import ./review { Draft }
import ./samples { book, style_of }

const ordering = `
  {"equivalents": [{"print": "Mahfouz", "spellings": ["Mahfuz"]}],
   "ignored_prefixes": ["al-", "el-"],
   "order_years": true}
  `

// Mahfouz has references 1 to 4.
fn usual_list() -> List<Reference> {
  [
    book("Mahfouz, Naguib", "1947", "Midaq Alley"),
    book("Mahfouz, Naguib", "1956", "Palace Walk"),
    book("Mahfouz, Naguib", "1959", "Children of the Alley"),
    book("Mahfouz, Naguib", "n.d.", "Letters"),
    book("Said, Edward", "1978", "Orientalism"),
    book("Said, Edward", "1993", "Culture and Imperialism"),
  ]
}

// `choices` answers the queries in order.
fn ordered(text: Str, choices: [Int?] = []) -> Text {
  revised_text(answered(draft_of(text, usual_list(), sheet: ordering), choices))
}

fn unordered(draft: Draft) -> Draft {
  Draft { ..draft, style: style_of(ordering.replace("true", "false")) }
}

test "new letters are put in order, and the list of citations keeps the author's" {
  list = [
    book("Mahfuz, Naguib", "1957a", "Sugar Street"),
    book("Mahfuz, Naguib", "1957b", "Palace of Desire"),
  ]
  draft = draft_of("It is so (Mahfuz 1957a, b).", list, sheet: ordering)
  expect revised_text(draft) == "It is so (Mahfouz 1957a, 1957b)."
  expect merge(draft).chapters.get(1)?.citations.map(each => (each.reference, each.label))
    == [(1, "Mahfouz 1957b"), (2, "Mahfouz 1957a")]

  expect revised_text(unordered(draft)) == "It is so (Mahfouz 1957b, 1957a)."
  left_out = style_of(`{"equivalents": [{"print": "Mahfouz", "spellings": ["Mahfuz"]}]}`)
  expect revised_text(Draft { ..draft, style: left_out }) == "It is so (Mahfouz 1957b, 1957a)."
}

test "a run is put in order, and its separators stay where they are" {
  expect ordered("Mahfouz (1959; 1947; 1956) says so.") == "Mahfouz (1947; 1956; 1959) says so."
  expect ordered("Mahfouz (1959 and 1947) says so.") == "Mahfouz (1947 and 1959) says so."
  expect ordered("(Mahfouz n.d.; 1959; 1947)") == "(Mahfouz 1947; 1959; n.d.)"
  expect ordered("(Mahfouz 1959;1956,\n1947, and n.d.)", [1])
    == "(Mahfouz 1947;1956,\n1959, and n.d.)"
}

test "each author's run is ordered by itself, and a year that's there twice stays twice" {
  expect ordered("(see Said 1993; 1978; Mahfouz 1959; 1947)")
    == "(see Said 1978; 1993; Mahfouz 1947; 1959)"
  expect ordered("(Mahfouz 1959; 1947; 1959)") == "(Mahfouz 1947; 1959; 1959)"

  next = each(", Said", ", Edward Said", ", E. Said", ", see also Said", "; cf. Said")
  expect ordered("(Mahfouz 1959; 1947{next} 1978, 12)") == "(Mahfouz 1947; 1959{next} 1978, 12)"
}

test "years with names of their own, or with more between them, are no run" {
  text = each(
    "(Said 1993; Said 1978)",
    "(Mahfouz 1959; see also 1947)",
    "(Mahfouz 1959 & 1947)",
    "(Mahfouz 1959, 12; 1947)",
    "(Mahfouz 1959 [1950]; 1947)",
  )
  expect ordered(text) == text
  expect ordered("(Mahfouz 1959; [1940] 1947)", [1]) == "(Mahfouz 1959; Mahfouz [1940] 1947)"
}

test "a run may come after others of the same names" {
  between = each(", 12; ", "; see also ", " [1950]; ")
  expect ordered("(Mahfouz 1959{between}1956; 1947)") == "(Mahfouz 1959{between}1947; 1956)"
}

test "names that a namesake brings back begin a new run" {
  list = [
    book("Husayn, Taha", "1926", "Poetry"),
    book("Husayn, Taha", "1929", "The Days"),
    book("Husayn, Taha", "1938", "The Future"),
  ]
  other_list = [book("Husayn, Ahmad", "1926", "Speeches")]
  expect revised_text(draft_of("(Husayn 1929; 1926)", list, other_list, sheet: ordering))
    == "(Husayn 1929; Taha Husayn 1926)"
  expect revised_text(draft_of("(Husayn 1926; 1938; 1929)", list, other_list, sheet: ordering))
    == "(Taha Husayn 1926; Husayn 1929; 1938)"
}

test "the names stay as they're printed, even if a year has brought them" {
  expect ordered("He says so (1959; 1947).", [3, 1]) == "He says so (Mahfouz 1947; 1959)."
  expect ordered("(Said, E., ed. 1993; 1978)") == "(Said, ed. 1978; 1993)"

  list = [book("Hakim, Tawfiq", "1933", "The Return"), book("Hakim, Tawfiq", "1937", "Diary")]
  expect revised_text(draft_of("Al-Hakim’s (1937; 1933) books", list, sheet: ordering))
    == "Al-Hakim’s (1933; 1937) books"
}

test "the order is that of the entries, and not of the years" {
  list = [book("Said; Zaki; Amin", "1978", "Cairo"), book("Said; Allen; Amin", "1993", "Beirut")]
  expect revised_text(draft_of("(Said et al. 1978; 1993)", list, sheet: ordering))
    == "(Said et al. 1993; 1978)"
}

test "a date in two calendars is ordered by its first year" {
  list = [book("Ibn Khaldun", "1951", "Tarif"), book("Ibn Khaldun", "1377/1958", "Muqaddimah")]
  draft = draft_of("Ibn Khaldun (1951; 1377/1958)", list, sheet: ordering)
  expect entries(draft) == "Ibn Khaldun. 1377/1958. Muqaddimah.\nIbn Khaldun. 1951. Tarif."
  expect revised_text(draft) == "Ibn Khaldun (1377/1958; 1951)"
}

test "a sentence keeps one full stop, wherever n.d. goes" {
  expect ordered("See Mahfouz n.d.; 1959. It is so.") == "See Mahfouz 1959; n.d. It is so."

  list = [book("Mahfouz, N.", "n.d.", "Letters"), book("Mahfouz, Naguib", "1959", "Children")]
  draft = draft_of("See Mahfouz 1959; n.d. It is so.", list, sheet: ordering)
  expect queries(draft) == "may_be_prose [1]"
  expect revised_text(answered(draft, [1])) == "See Mahfouz n.d.; 1959. It is so."
}

test "a run stays if a year would lose its pages or its original date" {
  text = each(
    "(Mahfouz 1959; 1947, 12)",
    "(Mahfouz 1959; 1947: 12–14; Said 1978)",
    "(Mahfouz 1959; 1947; 1956, p. 12)",
    "(Mahfouz 1959; 1947, 12; 1956)",
    "(Mahfouz 1959; 1947, 1204)",
    "(Mahfouz 1959; 1947, preface)",
    "Mahfouz (1959; 1947), p. 12.",
    "(Mahfouz 1959; 1947 [1940])",
    "(Mahfouz [1950] 1959; 1947)",
  )
  expect ordered(text) == text
  expect ordered("([1950] 1959; 1947)", [3, 1]) == "(Mahfouz [1950] 1959; 1947)"
}

test "a run stays before pages in any form, an ibid. or a remark with no comma" {
  pages =
    each(", especially pp. 12–14", ", sec. 3", ", chs. 2–3", ", vols. 2–3", ", at p. 12", "—p. 12")
  expect ordered("Mahfouz (1959; 1947){pages}") == "Mahfouz (1959; 1947){pages}"

  text = each(
    "(Mahfouz 1959; 1947; especially 12–14)",
    "(Mahfouz 1959; 1947; ibid., 12)",
    "(Mahfouz 1959; 1947). “A quotation” (ibid., 12).",
    "(Mahfouz 1959; 1947 cited in Said 1978)",
    "(Mahfouz 1959; 1947 emphasis added)",
  )
  expect ordered(text) == text
}

test "a run is put in order if the pages or the ibid. are the next citation's" {
  rest = each("; Said 1978, 12)", "). So too (Said 1978; ibid., 12).")
  expect ordered("(Mahfouz 1959; 1947{rest}") == "(Mahfouz 1947; 1959{rest}"
}

test "a run stays after an original date that's no plain year" {
  text = "Ibn Khaldun ({each("[c. 1377]", "[987]", "[1377?]", "[779/1377]")} 1967; 1951)"
  list = [book("Ibn Khaldun", "1951", "Tarif"), book("Ibn Khaldun", "1967", "Muqaddimah")]
  draft = draft_of(text, list, sheet: ordering)
  expect queries(draft) == "" and draft.review().uncited.is_empty()
  expect revised_text(draft) == text
}

test "a run is put in order if the year with pages or an original date keeps its place" {
  expect ordered("(Mahfouz 1956; 1947; 1959, 12)") == "(Mahfouz 1947; 1956; 1959, 12)"
  expect ordered("(Mahfouz 1959; 1947; 1959, 12)") == "(Mahfouz 1947; 1959; 1959, 12)"
  expect ordered("(Mahfouz [1940] 1947; 1959; 1956)") == "(Mahfouz [1940] 1947; 1956; 1959)"
  expect ordered("(Mahfouz 1956; 1947; [1950] 1959)", [3])
    == "(Mahfouz 1947; 1956; Mahfouz [1950] 1959)"
}

test "a number that the editor has dismissed is a page, and one that she hasn't is in the run" {
  text = "(Mahfouz 1959; 1947, 1956)"
  draft = draft_of(text, usual_list(), sheet: ordering)
  expect queries(draft) == "year_or_page [2]" and draft.review() == unordered(draft).review()
  expect ordered(text, [none]) == text
  expect ordered(text, [2]) == "(Mahfouz 1947; 1956, 1959)"
  expect ordered("(Mahfouz 1959, 1956; 1947)", [none]) == "(Mahfouz 1959, 1956; 1947)"
}

test "namesakes keep their order, unless they may be one person" {
  list = [book("Husayn, Taha", "1929", "The Days"), book("Husayn, Ahmad", "1926", "Speeches")]
  draft = draft_of("(Husayn 1929; 1926)", list, sheet: ordering)
  expect revised_text(draft) == "(Husayn 1929; 1926)"
  expect revised_text(with_list(draft, ["Husayn, Taha = Husayn, Ahmad"])) == "(Husayn 1926; 1929)"
  expect revised_text(answered(draft_of("Taha Husayn (1929; 1926)", list, sheet: ordering), [2]))
    == "Taha Husayn (1929; 1926)"

  other = book(each("Husayn", "Husayn, T.", "Husayn, Taaha"), "1926", "Poetry")
  expect revised_text(draft_of("(Husayn 1929; 1926)", [list[0], other], sheet: ordering))
    == "(Husayn 1926; 1929)"
}

table Lead  | text: Str {
  semicolon | "; "
  comma     | ", "
  both      | " and "
  tight     | ";"
  space     | " "
  also      | "; see also "
  mahfouz   | "; Mahfuz "
  given     | ", Naguib Mahfouz "
  inverted  | "; Mahfouz, N. "
  closed_up | "; Mahfouz"
  narrative | "). Mahfouz ("
  bare      | ") and ("
  original  | " [1940] "
}

table Cited | text: Str {
  first     | "1947"
  second    | "1956"
  third     | "1959"
  undated   | "n.d."
  short     | "nd"
  arabic    | "١٩٤٧"
  unlisted  | "1988"
}

data Piece { lead: Lead, year: Cited, has_page: Bool }
type Pieces = List<Piece> where it.size <= 8

// Its words, with each page closed up to what it follows.
fn sorted_words(text: Str) -> List<Text> {
  words.tokens(text.replace("n.d.", "nd").replace(": ", "p"))
    .filter(token => token.kind is :word)
    .map(token => copy token.text)
    .sorted()
}

test "however years are strung together, none is added or lost, and each keeps its page" (
  pieces: Pieces,
) {
  var text = "(Mahfouz 1959"
  for at, piece in pieces {
    text.add("{piece.lead.text}{piece.year.text}{if piece.has_page { ": {at}" } else { "" }}")
  }

  draft = with_first_choices(draft_of("{text})", usual_list(), sheet: ordering))
  expect sorted_words(revised_text(draft)) == sorted_words(revised_text(unordered(draft)))
}

// What may stand between a run and its pages, in one sentence.
table Filler | text: Str {
  comma      | ","
  semicolon  | ";"
  dash       | "—"
  closing    | ")"
  opening    | " ("
  word       | " notably"
  name       | " on Cairo"
  short      | " cols."
  latin      | " e.g.,"
  quoted     | " “alley”"
}

table Own | text: Str {
  page    | " 12"
  range   | " 12–14"
  roman   | " xii"
  arabic  | " ١٢"
  ibid    | " ibid."
  later   | "). It is so.\n\nIt ends (Ibid.)."
}

type Fillers = List<Filler> where it.size <= 5

test "whatever leads to them in its sentence, pages or an ibid. still follow their own year" (
  fillers: Fillers,
  own: Own,
) {
  lead = fillers.map(filler => filler.text).join("")
  expect ordered("(Mahfouz 1959; 1947{lead}{own.text} says so.").starts_with("(Mahfouz 1959; 1947")
}

test "whatever is in square brackets before it, a year keeps its place after them" {
  original = each("[ca. 1377]", "[1370s]", "[1377 CE]", "[١٣٧٧?]", "[Bulaq 1867]", "[14th century]")
  draft = with_first_choices(
    draft_of("He says so ({original} 1959; 1947).", usual_list(), sheet: ordering)
  )
  expect revised_text(draft).replace("Mahfouz ", "") == "He says so ({original} 1959; 1947)."
}
