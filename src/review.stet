// What the copy editor sees before she commits a volume.
import json { Json }
import ./bibliography { Bibliography, Entry }
import ./citations { Citation, Doubt }
import ./duplicates { Aspect }
import ./editions { editions_of }
import ./label_doubts
import ./reference { Listed, Reference }
import ./roster { Cover, Holding, Roster }
import ./rulings { Rulings }
import ./similar_names
import ./style { Style }
import ./volume { Chapter }
import ./words { between }

// What a request may need for a draft. The quotas allow some 350,000 different names.
pub const memory = 640 << 20

// All that a volume's merge depends on. `revision` rises whenever any of it changes.
pub data Draft {
  revision: Int,
  chapters: Map<Int, Chapter>,
  rulings: Rulings,
  style: Style,
  roster: Roster = Roster { people: [] },
}

pub fn Draft.sent_references(self) -> List<Listed> {
  claim every _, chapter in @chapters {
    every listed in chapter.references { result.has(listed) }
  }

  claim every listed in result {
    any _, chapter in @chapters { chapter.references.has(listed) }
  }

  var references = List<Listed>()
  for _, chapter in @chapters { references.extend(chapter.references) }

  references
}

fn Draft.cover(self) -> Cover { @roster.cover(@chapters, @style) }

// These are the ones to compare, since they have the names that the list of people prints.
pub fn Draft.printed_references(self) -> List<Listed> {
  cover = @cover()
  @sent_references().map(listed => cover.printed(listed))
}

pub fn Draft.bibliography(self) -> Bibliography {
  claim result.is_from(@sent_references(), @rulings)

  Bibliography(@sent_references(), @rulings, @style, @cover())
}

// No name clashes, every proposal has a ruling, every merge still holds, and every query has an
// answer.
pub spec fn Draft.is_settled(self) -> Bool {
  @roster.clashes(@style).is_empty()
    and every ids in duplicates.find(@printed_references(), @style).proposals {
      @rulings.has_ruled_on(ids)
    }
    and every listed in @printed_references() {
      @rulings.holds_for(listed.id, editions_of(@printed_references(), @style))
    }
    and every _, chapter in @chapters { chapter.is_answered(@bibliography(), @style) }
}

pub data Located { id: Int, chapter: Int, reference: Reference }
pub data Comparison { is_ruled: Bool, differences: List<Aspect>, references: List<Located> }

pub data Review {
  revision: Int,
  is_ready: Bool,
  name_clashes: List<Holding>,
  proposals: List<Comparison>,
  kept_apart: List<Comparison>,
  similar_names: List<similar_names.Group>,
  queries: List<ShownCitation>,
  uncited: List<Int>,
  bibliography: List<Entry>,
}

pub Review is Json

pub fn Draft.review(self) -> Review {
  claim result.is_ready == @is_settled()
  claim result.revision == @revision and result.bibliography == @bibliography().entries

  // This comes first, so that its memory is free again for the rest.
  similar = similar_names.find(@sent_references(), @cover(), @style)
  bibliography = @bibliography()
  (located, shown) = (@located(), @citations(bibliography))
  cited = Set.of(shown.filter_map(citation => citation.reference))
  references = @printed_references()
  printed = Map.of(references, listed => (listed.id, listed.reference))
  findings = duplicates.find(references, @style)
  lapsed = @rulings.lapsed(references.map(listed => listed.id), findings.editions)
  proposals = findings.proposals.map(ids => @compare(ids, located, printed))
    + lapsed.map(ids => Comparison { ..@compare(ids, located, printed), is_ruled: false })
  queries = shown.filter(citation => citation.doubt is not none)
  name_clashes = @roster.clashes(@style)
  Review {
    revision: @revision,
    is_ready: name_clashes.is_empty()
      and queries.is_empty()
      and proposals.all(proposal => proposal.is_ruled),
    name_clashes,
    proposals,
    kept_apart: findings.kept_apart.map(ids => @compare(ids, located, printed)),
    similar_names: similar,
    queries,
    uncited: located.keys().filter(id => not cited.has(id)),
    bibliography: bibliography.entries,
  }
}

fn Draft.located(self) -> Map<Int, Located> {
  var located = Map<Int, Located>()
  for number, chapter in @chapters {
    for listed in chapter.references {
      located[listed.id] = Located { id: listed.id, chapter: number, reference: listed.reference }
    }
  }

  located
}

fn Draft.citations(self, bibliography: Bibliography) -> List<ShownCitation> {
  claim result.all(shown => shown.doubt is none)
    == every _, chapter in @chapters { chapter.is_answered(bibliography, @style) }

  var shown = List<ShownCitation>()
  for number, chapter in @chapters {
    shown.append(shown_in(number, chapter, chapter.citations(bibliography, @style)))
  }

  shown
}

// One chapter's citations. It takes long to make the bibliography, so that's done only if need be.
pub fn Draft.citations_of(self, chapter: Chapter) -> List<Citation> {
  claim if @bibliography() returns bibliography
      and chapter.citations(bibliography, @style) returns all {
    result == all
  }

  found = chapter.found(@style)
  if not found.any(citation => label_doubts.depends_on_labels(citation)) { return found }
  label_doubts.with_doubts(found, chapter.text, chapter.references, @bibliography(), @style)
}

fn Draft.compare(
  self,
  ids: [Int],
  located: Map<Int, Located>,
  printed: Map<Int, Reference>,
) -> Comparison {
  claim result.is_ruled == @rulings.has_ruled_on(ids)

  references: List<Located> =
    ids.map(id => located.get(id) else panic("a finding names the volume's references"))
  compared: List<Reference> =
    ids.map(id => printed.get(id) else panic("a finding names the volume's references"))
  Comparison {
    is_ruled: @rulings.has_ruled_on(ids),
    differences: duplicates.differences(compared, @style),
    references,
  }
}

// It has a `doubt` while it's a query, and then a `reference`, unless it's no citation after all.
pub data ShownCitation {
  chapter: Int,
  version: Int,
  at: Int,
  written: Text,
  context: Text,
  candidates: List<Int>,
  doubt: Doubt?,
  reference: Int?,
}

pub ShownCitation is Json

const context_bytes = 60

pub fn shown_in(number: Int, chapter: Chapter, found: [Citation]) -> List<ShownCitation> {
  claim result.size == found.size
  claim result.all(shown => shown.doubt is none)
    == every citation in found { chapter.reading(citation) is not :open(_) }

  // She's shown just what the merge will take each citation to be.
  claim every at, citation in found {
    result[at].at == citation.date.start and match chapter.reading(citation) {
      :cites(id) => result[at].doubt is none and result[at].reference == id
      :not_a_citation => result[at].doubt is none and result[at].reference is none
      :open(doubt) => result[at].doubt == doubt
    }
  }

  found.map(citation => {
    (text, start, end) = (chapter.text[..], citation.start(), citation.date.end)
    (before, after) = (between(text, 0, start), between(text, end, text.size))
    written = between(text, start, end)
    reading = chapter.reading(citation)
    ShownCitation {
      chapter: number,
      version: chapter.version,
      at: citation.date.start,
      written,
      context: "{before.last_bytes(context_bytes)}{written}{after.first_bytes(context_bytes)}",
      candidates: citation.candidates,
      doubt: if reading is :open(doubt) { doubt } else { none },
      reference: if reading is :cites(id) { id } else { none },
    }
  })
}
