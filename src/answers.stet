// The copy editor's answers about citations, and what each citation is then taken to cite.
import ./citations { Citation, Doubt }

// `reference` is none if she says that it's no citation. `candidates` is what she chose among.
pub data Answer { reference: Int?, candidates: List<Int> }

pub type Reading = cites(Int) | not_a_citation | open(Doubt)

// An answer lapses if the candidates change, as when a missing reference is added to the list.
pub fn reading(citation: Citation, answer: Answer?) -> Reading {
  claim if result is :cites(id) { citation.candidates.has(id) }

  // Nothing is guessed: it was plain which work is cited, or else the editor chose that one.
  claim if result is :cites(id) {
    (citation.doubt is none and citation.candidates == [id]) or answer?.reference == id
  }

  claim if result is :not_a_citation { answer is some(given) and given.reference is none }
  claim if result is :open(_) { citation.doubt is not none }

  if answer is some(given) and given.candidates == citation.candidates {
    id = given.reference else return :not_a_citation
    if citation.candidates.has(id) { return :cites(id) }
  }

  if citation.doubt is some(doubt) { :open(doubt) } else { :cites(citation.candidates[0]) }
}
