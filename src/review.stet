// What the copy editor sees before she commits a volume.
import json { Json }
import ./bibliography { Bibliography, Entry }
import ./duplicates { Aspect }
import ./reference { Listed, Reference }
import ./rulings { Rulings }
import ./style { Style }
import ./volume { Chapter }

// All that a volume's merge depends on. `revision` rises whenever any of it changes.
pub data Draft { revision: Int, chapters: Map<Int, Chapter>, rulings: Rulings, style: Style }

pub fn Draft.references(self) -> List<Listed> {
  var references = List<Listed>()
  for _, chapter in @chapters { references.extend(chapter.references) }

  references
}

pub fn Draft.bibliography(self) -> Bibliography { Bibliography(@references(), @rulings, @style) }

pub data Located { id: Int, chapter: Int, reference: Reference }
pub data Comparison { is_ruled: Bool, differences: List<Aspect>, references: List<Located> }

pub data Review {
  revision: Int,
  proposals: List<Comparison>,
  kept_apart: List<Comparison>,
  bibliography: List<Entry>,
}

pub Review is Json

pub fn Draft.review(self) -> Review {
  var located = Map<Int, Located>()
  for number, chapter in @chapters {
    for listed in chapter.references {
      located[listed.id] = Located { id: listed.id, chapter: number, reference: listed.reference }
    }
  }

  findings = duplicates.find(@references(), @style)
  Review {
    revision: @revision,
    proposals: findings.proposals.map(ids => @compare(ids, located)),
    kept_apart: findings.kept_apart.map(ids => @compare(ids, located)),
    bibliography: @bibliography().entries,
  }
}

fn Draft.compare(self, ids: [Int], located: Map<Int, Located>) -> Comparison {
  references: List<Located> =
    ids.map(id => located.get(id) else panic("a finding names the volume's references"))
  Comparison {
    is_ruled: @rulings.cover(ids),
    differences: duplicates.differences(references.map(each => each.reference), @style),
    references,
  }
}
