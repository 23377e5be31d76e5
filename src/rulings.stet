// The copy editor's rulings on duplicates. Nothing else makes two references one entry.
import json { Json }
import server/store
import ./editions { Edition }

// Sorts some references into works. Those in one list are the same work, which is printed as the
// first of them gives it, and those in different lists are different works.
pub data Ruling { works: List<List<Int>>, across_editions: Bool = false }
pub Ruling is Json

pub type Refusal = unknown(Int) | repeated(Int) | other_edition(Int) | left_out(Int)

// The latest ruling that named a reference, and the reference that's printed for it.
data Verdict { ruling: Int, kept: Int, across_editions: Bool = false }

pub type Rulings { verdicts: Map<Int, Verdict> = Map(), count: Int = 0 }
  // Merges don't chain, so two references can't become one by way of a third.
  claim every _, verdict in @verdicts { @verdicts.get(verdict.kept)?.kept == verdict.kept }

pub Rulings is store.Row
pub Rulings is Equal

pub fn Rulings.new() -> Rulings {
  claim every id: Int { result.kept_for(id) == id }

  Rulings {}
}

// The id of the reference that's printed for this one. It's its own, unless it has been merged.
pub fn Rulings.kept_for(self, id: Int) -> Int { @verdicts.get(id)?.kept else id }

// Whether the latest ruling that named this reference said `across_editions`.
pub fn Rulings.is_across_editions(self, id: Int) -> Bool {
  @verdicts.get(id)?.across_editions else false
}

// It's the same edition as the reference that's printed for it, unless she said that it needn't be.
pub fn Rulings.holds_for(self, id: Int, editions: Map<Int, Edition>) -> Bool {
  @is_across_editions(id) or editions.get(id) == editions.get(@kept_for(id))
}

// Returns each merged work among `ids` whose editions have come to differ since she ruled on it.
pub fn Rulings.lapsed(self, ids: [Int], editions: Map<Int, Edition>) -> List<List<Int>> {
  claim result.is_empty() == every id in ids { @holds_for(id, editions) }

  ids
    .group_by(id => @kept_for(id))
    .values()
    .filter(work => work.any(id => not @holds_for(id, editions)))
}

// Whether the editor has ruled on all of these references together.
pub fn Rulings.has_ruled_on(self, ids: [Int]) -> Bool {
  claim result == every id in ids {
    @verdicts.has(id)
      and every other in ids { @verdicts.get(other)?.ruling == @verdicts.get(id)?.ruling }
  }

  ids.all(
    id => @verdicts.get(id) is some(verdict) and verdict.ruling == @verdicts.get(ids[0])?.ruling
  )
}

// Replaces what was ruled about the references that `ruling` names. `editions` has the edition of
// each reference that exists.
pub fn Rulings.record(edit self, ruling: Ruling, editions: Map<Int, Edition>) {
  claim if fails { identical(self, old self) }
  claim if succeeds {
    every work in ruling.works {
      every id in work { @kept_for(id) == work[0] }
    }
  }

  // A reference that the ruling doesn't name stays as it was.
  claim every id: Int { @kept_for(id) == (old self).kept_for(id) or ruling.names(id) }

  // Only her word lets a work have several editions, and a later ruling can take it back.
  claim if succeeds {
    every id: Int {
      @is_across_editions(id)
        == if ruling.names(id) { ruling.across_editions } else { (old self).is_across_editions(id) }
    }
  }

  // Nobody's citation is turned into one of another edition unless the editor says so.
  claim if succeeds and not ruling.across_editions {
    every id: Int {
      @kept_for(id) == (old self).kept_for(id)
        or (editions.has(id) and editions.get(id) == editions.get(@kept_for(id)))
    }
  }

  kept_by_id = ruling.kept_by_id()
  check_editions(kept_by_id, editions, ruling.across_editions)
  check_works_are_whole(kept_by_id, @verdicts)
  @count += 1
  overrule(edit @verdicts, kept_by_id, @count, ruling.across_editions)
}

fn check_editions(kept_by_id: Map<Int, Int>, editions: Map<Int, Edition>, may_differ: Bool) {
  claim succeeds == every id, kept in kept_by_id {
    editions.has(id) and (may_differ or editions.get(id) == editions.get(kept))
  }

  for id, kept in kept_by_id {
    if not editions.has(id) { fail Refusal.unknown(id) }
    if not may_differ and editions.get(id) != editions.get(kept) { fail Refusal.other_edition(id) }
  }
}

// A merged work has to be named whole, or part of it would move or be left behind unseen.
fn check_works_are_whole(kept_by_id: Map<Int, Int>, verdicts: Map<Int, Verdict>) {
  claim succeeds
    == every id, verdict in verdicts { kept_by_id.has(id) == kept_by_id.has(verdict.kept) }

  for id, verdict in verdicts {
    if kept_by_id.has(id) != kept_by_id.has(verdict.kept) {
      fail Refusal.left_out(if kept_by_id.has(id) { verdict.kept } else { id })
    }
  }
}

fn overrule(
  edit verdicts: Map<Int, Verdict>,
  kept_by_id: Map<Int, Int>,
  ruling: Int,
  across_editions: Bool,
) {
  claim every id: Int {
    verdicts.get(id)
      == if kept_by_id.get(id) is some(kept) {
        some(Verdict { ruling, kept, across_editions })
      } else {
        (old verdicts).get(id)
      }
  }

  for id, kept in kept_by_id { verdicts[id] = Verdict { ruling, kept, across_editions } }
}

spec fn Ruling.names(self, id: Int) -> Bool {
  any work in @works { work.has(id) }
}

fn Ruling.kept_by_id(self) -> Map<Int, Int> {
  claim if succeeds {
    every work in @works {
      every id in work { result.get(id) == work[0] }
    }
  }

  claim if succeeds {
    every id, kept in result { @names(id) and result.get(kept) == kept }
  }

  var kept_by_id = Map<Int, Int>()
  for work in @works {
    for id in work {
      if kept_by_id.has(id) { fail Refusal.repeated(id) }
      kept_by_id[id] = work[0]
    }
  }

  kept_by_id
}

// Drops what was ruled about references that are gone, and about those that were merged into them.
pub fn Rulings.forget(edit self, gone: Set<Int>) {
  claim every id: Int {
    @kept_for(id) == id
      or (@kept_for(id) == (old self).kept_for(id) and not gone.has(@kept_for(id)))
  }

  claim every id: Int {
    (old self).is_across_editions(id) or not @is_across_editions(id)
  }

  // Nothing else is forgotten.
  claim every id: Int {
    gone.has(id)
      or gone.has((old self).kept_for(id))
      or @verdicts.get(id) == (old @verdicts).get(id)
  }

  @verdicts.retain((id, verdict) => not gone.has(id) and not gone.has(verdict.kept))
}
