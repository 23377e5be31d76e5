// Keeps the prefixes that a chapter's author wrote in a citation, where its entry has none.
import ./labels { Label, listed_as }
import ./lineage
import ./reference { Person }
import ./style { FiledName, Style, Word, words_of }
import ./words { between }

// Returns `label` as a citation prints it, whose names were `written` so. `authors` are
// those of the chapter's own reference, and the entry may have others, or another order.
pub fn kept_in(take label: Label, written: FiledName, authors: [Person], style: Style) -> Label {
  claim is_kept_in(result, old label, style) and result.given == (old label).given

  all_words = words_of(written.family)
  last_prefix = all_words.find_last_where(word => style.is_prefix(word))
  is_kept = last_prefix is none
    or (last_prefix == 0
      and not style.has_more_than_articles(all_words)
      and label.families.all(family => style.starts_with_article(family) and not family.has(' ')))
  if is_kept and not style.has_prefix(written.given) { return label }

  listed = authors.map(author => author.family_key(style))
  printed = label.families.map(family => style.key(family))
  families = lineage.spelled_like(written.family, authors[0].family)
  names = each_name(families, words_of(families), listed, style)
  for at in 0..printed.size {
    if listed_as(at, printed, listed) is some(position) and names.get(position) is some(name) {
      own = if at == 0 { after_given(name, label.given, style) } else { copy name }
      label.families[at] = style.with_prefix_of(own, label.families[at])
    } else if names.get(at) is some(name)
        and style.split_like(FiledName { ..written, family: name }, label.families[at])
          is some(split) {
      label.families[at] = style.with_prefix_of(split.family, label.families[at])
    }
  }

  label
}

// Whether another chapter has given the label a rival of a `written` prefix, as "Ibn Dawud" is of
// "Abu Dawud" if this one lists a plain "Dawud". Any other rival is there by the editor's choice.
pub fn would_replace(written: Str, label: Label, authors: [Person], style: Style) -> Bool {
  printed = words_of(label.families[0])
  style.have_rival_prefixes(words_of(written), printed)
    and not style.have_rival_prefixes(words_of(authors[0].family), printed)
}

// Returns `family` without a prefix that the label's `given` name ends in, as "Nawal El" does.
fn after_given(family: Str, given: Str, style: Style) -> Text {
  if given.is_empty() { return family }

  [_, next, ..] = words_of(family) else return family
  own = lineage.spelled_like(given, family)
  if style.given_before(family, own) == own {
    family
  } else {
    between(family, next.start, family.size)
  }
}

// `printed` is `label`, but for the prefixes that its names have been given.
pub spec fn is_kept_in(printed: Label, label: Label, style: Style) -> Bool {
  (printed.date, printed.has_others, printed.families.size)
      == (label.date, label.has_others, label.families.size)
    and is_prefixed(printed.given, label.given, style)
    and every at, family in printed.families { is_prefixed(family, label.families[at], style) }
}

pub spec fn is_prefixed(printed: Str, name: Str, style: Style) -> Bool {
  printed == name or any written: Text { printed == style.with_prefix_of(written, name) }
}

// Splits names such as "Amin & al-Hakim" by their `keys`. Those that "et al." hides are left out.
fn each_name(written: Str, all_words: [Word], keys: [Text], style: Style) -> List<Str> {
  var names = List<Str>(), first = 0
  for last, word in all_words {
    if first == last and word.letters == "and" {
      first += 1
    } else if keys.get(names.size) == style.key_of_words(all_words[first..=last]) {
      names.push(between(written, all_words[first].start, word.end))
      first = last + 1
    }
  }

  names
}
