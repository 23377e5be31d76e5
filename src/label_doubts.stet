// Adds the doubts about a chapter's citations that can be seen only once the labels are known.
import ./bibliography { Bibliography }
import ./citation_prefixes
import ./citations { Citation, Doubled, Written }
import ./given_names { Renaming }
import ./named_twice { AuthorIndex }
import ./reference { Authors, Listed, Person }
import ./style { Style }
import ./words { between }

// They're made in this order.
type Check =
  | named_twice   // A year by itself would get names that already stand before it.
  | given_name    // The label would double a given name, or read as another entry's after one.
  | rival_prefix  // The label would replace a prefix, as "Ibn" would "Abu".

// A check is made only on the citations that it applies to, and that's known without the labels.
fn Check.applies_to(self, citation: Citation) -> Bool {
  match self {
    :named_twice => not citation.leads.is_empty()
    :given_name => has_names(citation, names => names.has_words_before())

    // Inverted names aren't marked, so they're checked only if a given name comes first.
    :rival_prefix => citation.doubt is none
      and has_names(citation, names => names.may_have_rival_prefix or names.has_words_before())
  }
}

fn has_names(citation: Citation, test: fn(Written) -> Bool) -> Bool {
  citation.candidates.any(id => citation.names_for(id) is :written(names) and test(names))
}

pub fn depends_on_labels(citation: Citation) -> Bool {
  Check.all.any(check => check.applies_to(citation))
}

pub fn with_doubts(
  take found: List<Citation>,
  text: Str,
  references: [Listed],
  bibliography: Bibliography,
  style: Style,
) -> List<Citation> {
  claim (old found).any(citation => depends_on_labels(citation)) or result == old found

  has_leads = found.any(citation => Check.named_twice.applies_to(citation))
  checker = Checker {
    text,
    bibliography,
    style,
    authors_by_id: Map.of(references, listed => (listed.id, listed.reference.authors)),
    author_index: AuthorIndex(if has_leads { references } else { [] }, bibliography, style),
  }

  for edit citation in found {
    if depends_on_labels(citation) { checker.check(edit citation) }
  }

  found
}

data Checker {
  text: Str,
  bibliography: read Bibliography,
  style: read Style,
  authors_by_id: Map<Int, Authors>,
  author_index: AuthorIndex,
}

fn Checker.check(self, edit citation: Citation) {
  for check in Check.all {
    if not check.applies_to(citation) { continue }

    match check {
      :named_twice => @author_index.check(edit citation, @text, @style)
      :given_name => {
        doubled = citation.candidates.filter_map(id => @doubled(citation, id))
        if not doubled.is_empty() {
          citation = Citation { ..citation, doubt: :more_names, doubled }
        }
      }
      :rival_prefix => if citation.candidates.any(id => @replaces_prefix(citation, id)) {
        citation.doubt = :more_names
      }
    }
  }
}

fn Checker.doubled(self, citation: Citation, id: Int) -> Doubled? {
  :written(written) = citation.names_for(id) else return none
  (label, entry_given) = (@bibliography.label_for(id), @bibliography.given_name_for(id))
  renaming = Renaming {
    text: @text,
    written,
    label,
    entry_given,
    authors: @authors(id),
    style: @style,
  }

  Doubled { reference: id, start: try renaming.doubtful_from(@bibliography) }
}

fn Checker.replaces_prefix(self, citation: Citation, id: Int) -> Bool {
  :written(written) = citation.names_for(id) else return false
  families = between(@text, written.families.start, written.families.end)
  citation_prefixes.would_replace(families, @bibliography.label_for(id), @authors(id), @style)
}

fn Checker.authors(self, id: Int) -> [Person] {
  @authors_by_id.get(id) else panic("a chapter cites its own references")
}
