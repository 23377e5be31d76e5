// Where the words before a year may name more than one of the chapter's works, the editor is asked.
import ./drafts { answered, draft_of, queries, revised_text }
import ./reference { Reference }
import ./samples { book }

fn joint_and_sole() -> List<Reference> {
  [book("Said, Edward; Amin, Samir", "1978", "Talks"), book("Amin, Samir", "1978", "Nation")]
}

test "a joint work isn't taken for its last author's own" {
  text = each("(Said/Amin 1978)", "(Said, Amin 1978)", "(Said, E., and S. Amin 1978)")
  expect queries(draft_of(text, joint_and_sole())) == "more_names [2]"
}

test "a name that ends a clause isn't taken for a coauthor" {
  text =
    each("It was denied by Said, and Amin (1978) agrees.", "So says Said. And Amin (1978) too.")
  draft = draft_of(text, joint_and_sole())
  expect queries(draft) == "more_names [2]"
  expect revised_text(answered(draft, [2])) == text
}

test "a part of a given name doesn't decide between namesakes" {
  list = [book("Husayn, Mohamed Ali", "1926", "Poetry"), book("Husayn, Ali", "1926", "Faith")]
  expect queries(draft_of("Muhammad Ali Husayn (1926)", list)) == "more_names [2]"
}

test "a letter doesn't overrule a given name" {
  list = [
    book("Husayn, T.", "1926", "Poetry"),
    book("Husayn, A.", "1926a", "Faith"),
    book("Husayn, A.", "1926b", "Hope"),
  ]
  expect queries(draft_of("Taha Husayn (1926a)", list)) == "more_names [2]"
}
