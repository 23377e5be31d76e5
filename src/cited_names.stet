// Reads the names before a year, and says which references they leave it.
part of reader

// Reads a date that doesn't continue the last citation.
fn Reader.named_at(self, place: Place) -> Found? {
  lead = gaps.up_to_names(place.before)
  if @is_open_before(place.before[lead.size..]) and @index.inverted_ending(lead) is some(inverted) {
    return @named_inverted(place, lead, inverted)
  }

  names = ending_in_word(lead)
  plain = @index.mention_ending(names)
  linked = @index.linked_mentions(names, plain)
  if plain is some(mention) { return @named_either_way(place, names, mention, linked) }
  if linked is [first, ..] { return @named_either_way(place, names, first, linked[1..]) }

  Found { citation: try @unnamed(place, names), citables: [] }
}

// Whether a bracket was open before `gap`, which has just been read.
fn Reader.is_open_before(self, gap: [Token]) -> Bool {
  @brackets.size > gap.count(prose.is_opening) - gap.count(prose.is_closing)
}

// Returns nothing unless `tokens` end as names do.
fn ending_in_word(tokens: [Token]) -> [Token] {
  stem = without_last(tokens, token => token.is_quote() or token.text == ".")
  if ends_in(stem, token => token.kind is :word) { tokens } else { [] }
}

fn Reader.named(self, place: Place, names: [Token], mention: Mention) -> Citation? {
  before = tokens_before(names, mention.start)
  in_year = mention.citables.filter(citable => citable.date.year == place.date.year)
  givens = in_year.map(citable => @index.given_ending(before, citable.given))
  given = givens.filter_map(each => each).min_by(each => (not each.is_sure, each.start))

  // A given name rules out namesakes only if it's sure to be one.
  var citables = List<Citable>(), fitting = Set<Int>()
  for at, citable in in_year {
    fits = given is none or givens[at] is not none or citable.given.is_blank()
    if fits { fitting.add(citable.id) }
    if fits or given?.is_sure != true { citables.push(citable) }
  }

  (candidates, doubt) = narrowed(citables, place.date)
  is_after_month = ends_in(names, prose.is_month) and @brackets.is_empty()
  if candidates.is_empty() and (is_after_month or @is_period(place, mention.citables)) {
    return none
  }

  before_names = tokens_before(before, given?.start else mention.start)
  has_more_names = mention.is_guess
    or not candidates.any(id => fitting.has(id))
    or mentions.has_coauthor(before_names)
    or @index.may_end_joint_work(before, mention, place.date.year)
    or ((given is none or citables.size < in_year.size) and mentions.has_more_of_name(before_names))
  doubt_of_names: Doubt? = if has_more_names {
    :more_names
  } else if is_after_month {
    :may_be_prose
  } else {
    none
  }

  (starts, given_start) = (@index.name_starts(before), given?.start else mention.start)
  Citation {
    names: :written(Written {
      families: Span { start: mention.start, end: mention.end },
      given,
      name_starts: starts.filter(start => start < given_start),
      inner_starts: starts.filter(start => start > given_start),
      may_have_rival_prefix: @index.may_have_rival_prefix(names, mention),
    }),
    date: place.span,
    candidates,
    doubt: doubt else doubt_of_names else @doubt_of_prose(place),
  }
}

// A list may have "Husayn, Taha" beside the whole name "Taha Husayn", or others that are `linked`.
fn Reader.named_either_way(
  self,
  place: Place,
  names: [Token],
  mention: Mention,
  linked: [Mention],
) -> Found? {
  citation = try @named(place, names, mention)
  inner = @index.mentions_within(names, mention) + linked
  if inner.is_empty() { return Found { citation, citables: mention.citables } }

  var citables =
    (mention.citables + inner.flat_map(each => each.citables)).sorted_by(each => each.id)
  citables.dedup_by(each => each.id)
  others = inner
    .filter_map(each => @named(place, names, each))
    .filter(other => not other.candidates.is_empty())
  if others.is_empty() { return Found { citation, citables } }

  // A letter may tell them apart.
  (fitting, doubt) = narrowed(citables, place.date)
  readings = [citation] + others
  if doubt is none and readings.first_where(each => each.candidates == fitting) is some(only) {
    return Found { citation: only, citables }
  }

  either = Citation {
    ..citation,
    candidates: Set.of(readings.flat_map(each => each.candidates)).keys().sorted(),
    doubt: :ambiguous,
    alternatives: others.map(other => Alternative {
      names: other.names,
      candidates: other.candidates,
    }),
  }

  Found { citation: either, citables }
}

fn Reader.named_inverted(self, place: Place, names: [Token], inverted: Inverted) -> Found? {
  family = inverted.family
  (candidates, doubt) = narrowed(family.citables, place.date)
  if candidates.is_empty() and @is_period(place, family.citables) { return none }

  before = tokens_before(names, family.start)
  written = Written {
    families: Span { start: family.start, end: family.end },
    given: family.citables.filter_map(each => @index.given_ending(before, each.given)).first(),
    given_after: Span { start: inverted.given_start, end: inverted.given_end },
  }

  is_plain = candidates.any(id => inverted.plain.has(id))
    and not mentions.has_inverted_coauthor(before)
    and not @index.may_end_joint_work(before, family, place.date.year)
  citation = Citation {
    names: :written(written),
    date: place.span,
    candidates,
    doubt: doubt else (if is_plain { none } else { :more_names }),
  }

  other = @alternative(place, names, candidates)
  if other is none and not inverted.may_be_family {
    return Found { citation, citables: family.citables }
  }

  either = (candidates + (other?.candidates else [])).sorted()
  doubt_of_either: Doubt = if either.is_empty() { :not_listed } else { :ambiguous }
  alternatives: List<Alternative> = if other is some(only) { [only] } else { [] }
  Found {
    citation: Citation { ..citation, candidates: either, doubt: doubt_of_either, alternatives },
    citables: [],
  }
}

// Reads the end of `names` as family names, if that cites anything but the `known` references.
fn Reader.alternative(self, place: Place, names: [Token], known: [Int]) -> Alternative? {
  citation = try @named(place, names, try @index.mention_ending(ending_in_word(names)))
  candidates = citation.candidates.filter(id => not known.has(id))
  if candidates.is_empty() { none } else { Alternative { names: citation.names, candidates } }
}

// A year that no listed names come before.
fn Reader.unnamed(self, place: Place, names: [Token]) -> Citation? {
  (candidates, doubt) = @of_year(place.date)
  is_lettered = not place.date.letter.is_empty() and not place.is_decade()
  is_after_name = ends_in(names, prose.may_be_name) or names is [.., al, _] and al.text == "al"
  if not is_lettered {
    if place.is_decade() or (candidates.is_empty() and @is_period(place, [])) { return none }

    is_dated = not place.opens_bracket() and prose.leads_to_date(gaps.without_gap(place.before))
    may_cite = is_after_name or not @brackets.is_empty() or place.date.year == "n.d."
    if is_dated or not may_cite {
      // A title may come between an author and his year, as in "Allen, The Arab Spring, 1990".
      may_follow_title = not is_dated or place.follows_comma()
      return if may_follow_title and @is_near_author(place) { unlisted(place) } else { none }
    }
  }

  // Names are added to a year by itself, which would be wrong right after other names.
  if is_after_name and not place.opens_bracket() { return unlisted(place) }
  Citation { names: :missing, date: place.span, candidates, doubt }
}

fn unlisted(place: Place) -> Citation {
  Citation { names: :missing, date: place.span, candidates: [], doubt: :not_listed }
}

// Whether the first author of a work of about this date stands shortly before it.
fn Reader.is_near_author(self, place: Place) -> Bool {
  if place.runs_on() and sentences.starts_after(place.before) { return false }
  @index.has_author_of(place.date, place.further_before)
}

// Whether it's like "1950s", or a life's "(1911–2006)". A span that starts when a listed span does,
// or in the year of one of the `named` works, may be that work's date in another form.
fn Reader.is_period(self, place: Place, named: [Citable]) -> Bool {
  start = place.date.first_year()
  may_be_listed =
    @span_starts.has(start) or named.any(citable => citable.date.first_year() == start)
  place.is_decade() or (place.date.is_span() and place.opens_bracket() and not may_be_listed)
}
