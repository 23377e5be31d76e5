// A merge that was of one edition when it was ruled may not stay so.
import json
import server/scenarios { TestClient, kill, start }
import ./reference { Reference }
import ./samples { book, manuscript, people }
import ./scenes { add_volume, review_and_commit, review_of, sign_up, with_server }

with scenarios

const one_translator = `{"equivalents": [{"spellings": ["Stewart", "Stuart"]}]}`

fn translated_by(name: Str) -> Text {
  novel = book("Mahfouz, Naguib", "1981", "Children of Gebelawi")
  manuscript("", [Reference { ..novel, translators: people(name) }])
}

// Returns a volume that had this `ruling` while the style took its two translators for one.
fn restyled(press: TestClient, ruling: Str) -> Text {
  volume = add_volume(press)
  _ = press.put("/style", one_translator)
  _ = press.put("{volume}/chapters/1", translated_by("Stewart, Philip"))
  _ = press.put("{volume}/chapters/2", translated_by("Stuart, Philip"))
  expect press.post("{volume}/rulings", ruling).status() == 204
  expect press.put("/style", "\{}").status() == 204
  volume
}

type Remedy = restore_style | merge_across | split

test "a merge is proposed again once the style tells its translators apart" {
  remedy = each(Remedy.all)
  with_server(() => {
    ann = sign_up("ann")
    volume = restyled(ann, `{"works":[[1,2]]}`)
    review = review_of(ann, volume)
    expect not review.is_ready and review.bibliography.map(entry => entry.references) == [[1, 2]]
    [proposal] = review.proposals else panic("there's one proposal")
    expect not proposal.is_ruled and proposal.references.map(each => each.id) == [1, 2]
    expect "{proposal.differences}" == "[translators]"
    expect review_and_commit(ann, volume).text_at("error") == "open_proposal"

    kill()
    start([])
    expect review_and_commit(ann, volume).text_at("error") == "open_proposal"

    reply = match remedy {
      :restore_style => ann.put("/style", one_translator)
      :merge_across => ann.post("{volume}/rulings", `{"works":[[1,2]],"across_editions":true}`)
      :split => ann.post("{volume}/rulings", `{"works":[[1],[2]]}`)
    }

    expect reply.status() == 204 and review_of(ann, volume).is_ready
    expect review_of(ann, volume).bibliography.map(entry => entry.label).join("; ")
      == if remedy is :split { "Mahfouz 1981a; Mahfouz 1981b" } else { "Mahfouz 1981" }
    expect review_and_commit(ann, volume).status() == 201
  })
}

test "a merge across editions outlasts a change of style and a restart" {
  with_server(() => {
    ann = sign_up("ann")
    volume = restyled(ann, `{"works":[[1,2]],"across_editions":true}`)
    kill()
    start([])
    expect review_of(ann, volume).is_ready
    expect review_and_commit(ann, volume).int_at("entry_count") == 1
  })
}

// Each is in a chapter of its own. "A." is Ahmed, unless the volume has Abdullah too.
table Translator | listed: Str {
  stewart        | "Stewart, Philip"
  stuart         | "Stuart, Philip"
  initial        | "Ali, A."
  ahmed          | "Ali, Ahmed"
  abdullah       | "Ali, Abdullah"
}

type Step =
  | send(Translator)
  | withdraw(Translator)
  | merge(Translator, Translator, Bool)  // with whatever each is merged with already
  | restyle(Bool)

type Steps = List<Step> where it.size <= 10

// `works` has each entry's translators, the kept one first, and whether she said across_editions.
type Model {
  ids: Map<Translator, Int> = Map(),
  works: List<(List<Translator>, Bool)> = [],
  has_equivalent: Bool = false,
}

fn Model.person(self, translator: Translator) -> Translator {
  match translator {
    :stuart if @has_equivalent => :stewart
    :initial if @ids.has(:ahmed) and not @ids.has(:abdullah) => :ahmed
    :initial if @ids.has(:abdullah) and not @ids.has(:ahmed) => :abdullah
    _ => translator
  }
}

fn Model.is_mixed(self, work: [Translator]) -> Bool {
  work.any(each => @person(each) != @person(work[0]))
}

fn Model.ids_of(self, work: [Translator]) -> List<Int> {
  work.map(each => @ids.get(each) else panic("a work's references are in the volume"))
}

fn Model.apply(edit self, step: Step, press: TestClient, volume: Str) {
  match step {
    :send(translator) => {
      reply = press.put("{volume}/chapters/{Int(translator) + 1}", translated_by(translator.listed))
      if not @ids.has(translator) { @works.push(([translator], false)) }
      @ids[translator] = reply.int_at("reference_ids.0")
    }
    :withdraw(translator) => {
      _ = press.delete("{volume}/chapters/{Int(translator) + 1}")
      _ = @ids.swap_remove(translator) else return
      (work, is_across) = @take_work(translator)
      rest = work.filter(each => each != translator)
      if work[0] == translator {
        for each in rest { @works.push(([each], false)) }
      } else {
        @works.push((rest, is_across))
      }
    }
    :merge(first, second, is_across) => {
      if not @ids.has(first) or not @ids.has(second) { return }

      var merged = copy self
      var work = merged.take_work(first).0
      if not work.has(second) { work.append(merged.take_work(second).0) }
      ruling = json.object().put("works", [@ids_of(work)]).put("across_editions", is_across)
      is_refused = @is_mixed(work) and not is_across
      expect press.post("{volume}/rulings", ruling.finish()).status()
        == if is_refused { 409 } else { 204 }
      if not is_refused { @works = merged.works + [(work, is_across)] }
    }
    :restyle(has_equivalent) => {
      _ = press.put("/style", if has_equivalent { one_translator } else { "\{}" })
      @has_equivalent = has_equivalent
    }
  }
}

fn Model.take_work(edit self, translator: Translator) -> (List<Translator>, Bool) {
  @works.remove(@works.find_where(work => work.0.has(translator)) else panic("it's in a work"))
}

test "whatever changes after a ruling, mixed translations are open unless she merged them so" (
  steps: Steps,
  is_across: Bool,
) {
  opening: List<Step> = [
    :restyle(true),
    :send(:stewart),
    :send(:stuart),
    :send(:initial),
    :send(:ahmed),
    :merge(:stuart, :stewart, is_across),
    :merge(:initial, :ahmed, false),
  ]

  with_server(() => {
    press = sign_up("ann")
    volume = add_volume(press)
    var model = Model {}
    for step in opening + steps {
      model.apply(step, press, volume)

      // The usual proposals are of one translator, so these are the others.
      review = review_of(press, volume)
      shown = review.proposals.filter(proposal => {
        ids = proposal.references.map(each => each.id)
        model.is_mixed(model.ids.keys().filter(each => ids.has(model.ids_of([each])[0])))
      })

      mixed = model.works.filter(work => model.is_mixed(work.0) and not work.1)
      expect shown.map(proposal => proposal.references.map(each => each.id).sorted()).sorted()
        == mixed.map(work => model.ids_of(work.0).sorted()).sorted()
      expect shown.all(
        proposal => not proposal.is_ruled and "{proposal.differences}" == "[translators]"
      )
      expect review.is_ready == review.proposals.all(proposal => proposal.is_ruled)
      expect review.bibliography.size == model.works.size
    }

    expect (review_and_commit(press, volume).status() == 201) == review_of(press, volume).is_ready
  })
}
