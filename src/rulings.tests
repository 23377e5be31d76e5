import ./editions { editions_of }
import ./samples { book, house, numbered }

// References 1 to 4 are one edition, and 5 is another.
fn Rulings.rule(edit self, works: [List<Int>], across_editions: Bool = false) {
  known = ["1978", "1978", "1978", "1978", "2003"].map(year => book("Said", year, "Orientalism"))
  @record(Ruling { works, across_editions }, editions_of(numbered(known), house()))
}

fn Rulings.kept(self) -> List<Int> { List.filled_by(5, i => @kept_for(i + 1)) }

test "a work is printed as its first reference" {
  var rulings = Rulings()
  expect not rulings.has_ruled_on([1, 2])
  rulings.rule([[2, 1], [3]])
  expect rulings.kept() == [2, 2, 3, 4, 5]
  expect rulings.has_ruled_on([1, 2, 3]) and not rulings.has_ruled_on([1, 2, 4])
}

test "different editions are merged only if the ruling says so" {
  var rulings = Rulings()
  expect rulings.rule([[1, 2, 5]]) fails :other_edition(5)
  rulings.rule([[1, 2], [5]])
  expect rulings.kept() == [1, 1, 3, 4, 5]
  rulings.rule([[1, 2, 5]], across_editions: true)
  expect rulings.kept() == [1, 1, 3, 4, 1]
}

test "a later ruling replaces an earlier one, and has to name a merged work whole" {
  var rulings = Rulings()
  rulings.rule([[1, 2], [3]])
  expect rulings.rule([[4, 1]]) fails :left_out(2)
  expect rulings.rule([[4, 2]]) fails :left_out(1)
  rulings.rule([[4, 1], [2]])
  expect rulings.kept() == [4, 2, 3, 4, 5] and not rulings.has_ruled_on([2, 3])
}

test "a ruling names references that exist, once each" {
  var rulings = Rulings()
  expect rulings.rule([[9]]) fails :unknown(9)
  expect rulings.rule([[1, 2], [2]]) fails :repeated(2)
}

test "references that were merged into one that's gone stand alone again" {
  var rulings = Rulings()
  rulings.rule([[1, 2], [3, 4]])
  rulings.forget(Set.of([1, 4]))
  expect rulings.kept() == [1, 2, 3, 4, 5] and not rulings.has_ruled_on([2, 3])
}
