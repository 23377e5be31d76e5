// Where the words before a year may name more than one of the chapter's works, the editor is asked.
import ./drafts { answered, draft_of, queries, revised_text }
import ./reference { Reference }
import ./samples { book }

fn joint_and_sole() -> List<Reference> {
  [book("Said, Edward; Amin, Samir", "1978", "Talks"), book("Amin, Samir", "1978", "Nation")]
}

test "a joint work isn't taken for its last author's own" {
  text = each("(Said/Amin 1978)", "(Said, Amin 1978)", "(Said, E., and S. Amin 1978)")
  expect queries(draft_of(text, joint_and_sole())) == "more_names [2]"
}

test "a name that ends a clause isn't taken for a coauthor" {
  text =
    each("It was denied by Said, and Amin (1978) agrees.", "So says Said. And Amin (1978) too.")
  draft = draft_of(text, joint_and_sole())
  expect queries(draft) == "more_names [2]"
  expect revised_text(answered(draft, [2])) == text
}

test "a part of a given name doesn't decide between namesakes" {
  list = [book("Husayn, Mohamed Ali", "1926", "Poetry"), book("Husayn, Ali", "1926", "Faith")]
  expect queries(draft_of("Muhammad Ali Husayn (1926)", list)) == "more_names [2]"
}

test "a letter doesn't overrule a given name" {
  list = [
    book("Husayn, T.", "1926", "Poetry"),
    book("Husayn, A.", "1926a", "Faith"),
    book("Husayn, A.", "1926b", "Hope"),
  ]
  expect queries(draft_of("Taha Husayn (1926a)", list)) == "more_names [2]"
}

// Every work is of 1978. A chapter may spell a given name otherwise than its list does.
table Author | family: Str | listed: Str   | written: Str {
  edward     | "Said"      | "Edward"      | "Edward"
  samir      | "Amin"      | "Samir"       | "S."
  ali        | "Nour"      | "Ali"         | "Ali"
  muhammad   | "Nour"      | "Mohamed Ali" | "Muhammad Ali"
  taha       | "Nour"      | "T."          | "Taha"
}

type Team = List<Author> where 1 <= it.size <= 3
type Teams = List<Team> where it.size <= 3
type Naming = family | given_first | inverted

table Joiner | text: Str {
  word       | " and "
  ampersand  | " & "
  comma      | ", "
  serial     | ", and "
  slash      | "/"
  dash       | "–"
  semicolon  | "; "
  french     | " et "
  helper     | " with "
}

// What may come before a citation, and name someone whom it doesn't cite.
table Lead | text: Str {
  nothing  | ""
  clause   | "It was denied by Said, and "
  sentence | "So says Said. And "
}

fn Author.named(self, naming: Naming) -> Text {
  match naming {
    :family => @family
    :given_first => "{@written} {@family}"
    :inverted => "{@family}, {@written}"
  }
}

test "however its authors are written, a citation that isn't queried is of the work meant" (
  meant: Team,
  others: Teams,
  naming: Naming,
  joiner: Joiner,
  lead: Lead,
  is_narrative: Bool,
) {
  // Its first author, its last, and the whole team with Said, have works of their own.
  teams = [meant[..], meant[..1], meant.last_items(1), ([Author.edward] + meant)[..]].map(
    team => copy team
  ) + others
  list = teams.map(team => {
    book(team.map(author => "{author.family}, {author.listed}").join(";"), "1978", "Essays")
  })

  var unique = List<Reference>()
  for reference in list { unique.push_unique(reference) }

  names = meant.map(author => author.named(naming)).join(joiner.text)
  text = if is_narrative { "{lead.text}{names} (1978)" } else { "({lead.text}{names} 1978)" }
  review = draft_of(text, unique).review()
  expect review.queries.size == 1 or not review.uncited.has(1)
}
