// The copy editor's answers about citations, and what each citation is then taken to cite.
import ./citations { Citation, Doubt }

// `reference` is none if she says that it's no citation. `candidates` is what she chose among.
// `gives_way` is the offset of any word that her choice would replace with the label's given name.
pub data Answer { reference: Int?, candidates: List<Int>, gives_way: Int? = none }

pub fn Answer.to(citation: Citation, reference: Int?) -> Answer {
  var answer = Answer { reference, candidates: citation.candidates }
  if reference is some(id) and citation.doubled_from(id) is some(start) { answer.gives_way = start }
  answer
}

pub type Reading = cites(Int) | not_a_citation | open(Doubt)

// An answer lapses if the candidates change, as when a missing reference is added to the list. It
// also lapses if a word would now give way, as when another chapter brings a namesake.
pub fn reading(citation: Citation, answer: Answer?) -> Reading {
  claim if result is :cites(id) { citation.candidates.has(id) }

  // Nothing is guessed: it was plain which work is cited, or else the editor chose that one.
  claim if result is :cites(id) {
    (citation.doubt is none and citation.candidates == [id]) or answer?.reference == id
  }

  // A word that may be prose is lost only if she was asked while it was at stake.
  claim if result is :cites(id) and citation.doubled_from(id) is some(start) {
    answer?.reference == id and answer?.gives_way == Int(start)
  }

  claim if result is :not_a_citation { answer is some(given) and given.reference is none }
  claim if result is :open(_) { citation.doubt is not none }

  if answer is some(given) and given.candidates == citation.candidates {
    id = given.reference else return :not_a_citation
    is_agreed = citation.doubled_from(id) is none or given == Answer.to(citation, id)
    if citation.candidates.has(id) and is_agreed { return :cites(id) }
  }

  if citation.doubt is some(doubt) { :open(doubt) } else { :cites(citation.candidates[0]) }
}
