# Notes

## Open questions
None.

## Rules that must always hold
README.md's known limits say where the program still falls short of these.

1. Every rewritten citation identifies exactly one entry in the bibliography. Two entries whose sole
   authors may be one person never have the same year and letter.
2. That entry is the work that the chapter's author cited, whatever the list of people says. Where
   that's in doubt, the editor is asked, and the merge waits for her answer.
3. Page numbers, and all else in a chapter but a citation's names and year, stay as they were.
   Rewriting never names an author twice in one citation.
4. No references are merged unless the editor says so, and different editions or translations only
   if she says so knowing that they differ. No book is committed with them in one entry, unless she
   merged them with `across_editions`.
5. A name prefix that's ignored for sorting is still printed in full. Rewriting never drops or doubles
   a prefix on a name that it prints.
6. What's committed is what the editor reviewed, and it stays so until she reopens the volume.
7. Nobody sees or changes another press's work.
8. The list of people changes a name only where she said so, and each person in it is printed one way
   throughout the bibliography. It never merges anything.
9. Years change places only with `order_years`. That never adds or loses a citation, and never gives
   one work's pages or original date to another.

## Other rules
These are the ones that neither SPEC.md nor README.md gives.

### Duplicates and editions
- References are proposed as duplicates if they have one first author's family name, one edition and
  similar titles. A subtitle after a colon, articles, vowels and a slip or two in a title don't count. A
  proposal's `differences` go by the printed names, and its references are shown as they were sent.
- An edition is a year, an edition statement, translators and a language, and for a whole book its
  editors and volume too. A detail that only one reference gives is a difference, but no edition
  statement is the same as "1st". Another publisher or note is named as a difference, but is no edition.
- Translators or editors with one family name are the same if their given names agree as far as both go,
  as "A. Y." and "Abdullah" do. "A. Ali" or "Ali" is neither Ahmed nor Abdullah if the volume credits both
  in that year, so a new chapter can have a merge proposed again.
- A later ruling replaces an earlier one for the references that it names. It has to name all of a
  merged work or none of it. One that was stored before rulings kept `across_editions` counts as ruled
  without it.

### Changes to a volume
- When a chapter is sent again, its unchanged references keep their ids and rulings. Those that were
  merged into a changed one stand alone again, with no proposal unless they look like duplicates.
- An answer lapses if its candidates change, or if a word would now give way to the label's initial.
- A change to the style affects every open volume, and no committed one.
- Text that's nothing but citations, or thousands of works or translators with one family name in one
  year, can be within the quotas and still pass a request's memory or time limit. So can the review of
  tens of thousands of different names with one family name and one first given name.

### Entries and labels
- Entries are sorted letter by letter: by authors, then year, then title without "The", "A", "An" or
  an ignored prefix. Letters follow that order. Uncited references are printed too. "1377/1958" goes by
  1377, and "forthcoming" and then "n.d." come last. A given name's prefix counts, a volume's number
  doesn't, and "Al-e Ahmad" is under E if "al-" is ignored.
- A person is spelled one way throughout, but "N." and "Naguib" are printed as they were given.
- Three or more authors are cited as "A et al.".
- Authors who share a family name and a year are cited with their given names, as in "Taha Husayn
  1926". If they may be one person, as "Husayn, T." and "Taha Husayn" may, their works of that year
  share a run of letters. So do joint works, if that holds of each author whom their labels name.
- A name that's listed whole, as "Taha Husayn", may be another author if it ends in his family name, and
  the rest fits his given name or initials, or he has none. Their references are compared as one
  author's are, but each name is sorted, labelled and printed as it's listed.

### The list of people
- A name that clashes for one chapter is nobody's there, even if someone has it without a chapter.
- Each `print` counts toward a list's 10,000 names.
- A name in `similar_names` is shown as it was sent in the reference with the lowest id.

### Prefixes
- An equivalent fits a name whichever prefixes either has, so "al-Gabarti" also covers "el-Gabarti" and
  "Gabarti", though the last is only compared. A house spelling that would drop a prefix isn't used,
  and one that has a prefix replaces the name's own form of it.
- A prefix follows its own name, into another order of authors or a spelling that differs only as
  "Najib" and "Naguib" do, and inside a name too, as in "Ibn al-Athir". It isn't added to a name that has
  it closed up, as "ElBaradei" does.
  - A citation keeps one that its entry lacks, as written, and the entry and its label don't change.
  - A person's `print` keeps its own, and takes those of the names that it covers or stands in for in a
    merged reference. So "el-Tahtaoui" gives one to "Tahtawi", and "al-Said" none to "Adonis".
- Rivals, such as "Abu Dawud" and "Ibn Dawud", are compared, sorted and lettered together, and clash in
  a list of people unless they have chapters. A plain "Dawud" beside both is neither's. One is printed
  for the other only if she merges their references, or lists both or a plain "Dawud" as one person's
  names. A citation of "Ibn Dawud" doesn't fit a listed "Abu Dawud". It does fit a plain "Dawud", but
  she's asked (`more_names`) if that entry is printed as "Abu Dawud".
- A prefix that ends a given name with no hyphen, as in "Saadawi, Nawal El", stays there, unless the
  family name is printed with it too. Then it's printed only on the family name.
- Where the style has only "al-", "al Jabarti" isn't read as a listed name, so she's asked, and can add
  "al" to the style. "As", "an", "at" and "ad" before a space are taken for English words.

### Reading a citation's names
- If one chapter lists "Taha Husayn" whole and inverted, a further year is `ambiguous` as the first is.
  "Husayn, T." and a bare "Husayn" count as inverted. A letter that only one of them has settles it, and if
  just the inverted one has that year, it's `not_listed`. A family name of two words, as in "Taha Husayn,
  Suzanne", is cited with no such query.
- "US Army" counts as having the initials of "U.S. Army". An initial with no full stop is joined to the
  next word only if that word is no listed name, as in "O Brien" for "O'Brien".
- "Ibn", "bin", "bint" and "b." fit one another. She's always asked before a family name is read with
  another of them than it's listed with, or as the end of a longer listed one.
- "(Said, Edward 1978)" against a listed "E." is a query (`more_names`), and the word gives way if she
  chooses the reference. A word of the work's title is never taken for a given name in this way. In
  "(Said, Amin 1978)", if she chooses a work by Amin, "Said," stays.
- She's asked (`more_names`) if the names may be just the end of a longer set. That's so of "Said, E." in
  "(Allen, R. and Said, E. 1978)", and where a given name rules out a namesake and another name comes
  before it. It's also so where the first author of a joint work of that year stands within some 25
  words, as in "(Said/Amin 1978)". To cite that work, she corrects the chapter.
- Two names aren't read as coauthors across a full stop or ", and", as in "by Said, and Amin (1978)". An
  author with a slash, such as "UNDP/AFESD", is `not_listed` even if it's listed so.

### Reading its years
- Outside brackets, a plain year is a possible citation only after a listed name, a capitalized word
  or another citation, or within some 25 words of the first author of a work of that year, as in "See
  Said, *Orientalism*, 1978". After a word such as "in" or "July" it's a date, unless a comma follows
  that word and such an author is near. Years are 1000 to 2099.
- "Ibid." and names without a year are left alone. A citation inside a quotation is read as any other.
- A span in brackets, as in "Mahfuz (1911–2006)", is a period. But if it starts when a listed span or
  one of that author's works does, she's asked.
- The text may have "n.d." as "n. d.", "N.d.", "n.d" or "nd". Outside brackets, it shares its last full
  stop with a sentence that it ends.
- A listed letter may be set apart from its year, as in "1956 a", "1956-a" and "1956(a)". One by itself
  that's listed for its citation's last year is that year's, so "1956a, b; 1957a, b" has no query.
- A range of letters, as in "1956a–c" or "1956A–C", is `not_listed`, since no one label can replace it.
- Of the unusual forms, "Said1978a" fits each of his listed works of 1978, if none has that letter. A
  further year in Arabic digits or "N.D." counts as coming after the name.
- A number after a citation's colon, "p." or dash is a page. After a comma, "or" or "esp." the editor
  is asked, unless it's under 1800 and the author has no listed work of that year. She's also asked
  about one after "and" if a page comes before that, even a page that she has dismissed.
- She's asked about a further year if she has dismissed the citation whose names it follows
  (`no_names`), or if its reference doesn't fit the given name before them, as when the 1930 of "Taha
  Husayn (1926; 1930)" is listed only for Ahmad (`more_names`).

### Rewriting
- A given name before a citation stays, unless the label has its own or begins with another author. The
  "Taha" of a label that's the whole name "Taha Husayn" counts as its own. Where a merge or the list of
  people changes the family name, the given name stays if it fits the entry's or is a spelling of it, as
  "Najib" is of "Naguib". But any words of it that the new family name has give way, as the "Abu" of "Zayd,
  Nasr Abu" does to "Abu Zayd".
- Other words before it give way to the label in three cases. She's asked first, with `more_names` in
  place of any other doubt.
  - They're a spelling of the label's given name that the chapter's list lacks, as "Tewfik" is of "Tawfiq"
    if the list has only "T.". A word that only sounds so goes too, as "Yemen" does for "Amin".
  - The label has an initial. It replaces the nearest word that begins with it, and the names after that,
    as in "Muhammad Husayn Haykal" for "M.". A prefix, "ʿAbd" or "Abu" before that word goes too, but
    the "Today" of "Today Taha Husayn" stays.
  - They'd make the label read as another entry's, as "Najib" would before "Mahfouz 1957" if the whole
    name "Najib Mahfouz" has that year too.
- The original date that a year's names go before is a year in square brackets that isn't a citation itself.
  It may be early or uncertain, as in "[987]", "[c. 1377]", "[1377?]", "[779/1377]" or "[779 AH]".
- A year's author stands in "the same brackets" even if the year is in inner ones, as in "(Said,
  *Orientalism* [1978])", or if something that she has dismissed comes between. He's named "right before"
  it if only initials, what may be his given name, coauthors or "ed." follow his family name. That may be
  any of the work's authors, as the chapter lists him or as the label prints him. "Said's *Orientalism*
  (1978)" gets its names.
- With `order_years`, the entries' order needn't be that of the years: "Mahfouz, N." has all his entries
  before "Mahfouz, Naguib", and "Said et al." goes by the coauthors. ", and" joins a run too, and an "ed."
  stays with the names. A run needn't come right after its names, so the last two years of "(Mahfouz 1959,
  12; 1956; 1947)" and of "(Mahfouz 1959; see also 1956; 1947)" are runs.
