# Notes

## Open questions
None.

## Rules that must always hold
1. Every rewritten citation identifies exactly one entry in the bibliography. Two entries whose sole
   authors may be one person never have the same year and letter.
2. That entry is the work that the chapter's author cited, whatever the list of people says. Where
   that's in doubt, the editor is asked, and the merge waits for her answer.
3. Page numbers, and all else in a chapter but a citation's names and year, stay as they were.
   Rewriting never names an author twice in one citation.
4. No references are merged unless the editor says so, and different editions or translations only
   if she says so knowing that they differ. No book is committed with them in one entry, unless she
   merged them with `across_editions`.
5. A name prefix that's ignored for sorting is still printed in full. Rewriting never drops or doubles
   a prefix on a name that it prints.
6. What's committed is what the editor reviewed, and it stays so until she reopens the volume.
7. Nobody sees or changes another press's work.
8. The list of people changes a name only where she said so, and each person in it is printed one way
   throughout the bibliography. It never merges anything.
9. With `order_years` off, no year changes places.
10. Putting a run of years in order never adds or loses a citation, and never gives one work's pages or
    original date to another.

## Other rules
- References are proposed as duplicates if they have one first author's family name, one edition and
  similar titles. Subtitles, articles, vowels and a slip or two in a title don't count.
- A name that's listed whole, as "Taha Husayn", may be another author if it ends in his family name, and
  the rest fits his given name or initials, or he has none. Their references are compared as one
  author's are. Each name is still sorted, labelled and printed as it's listed, unless the list of
  people covers it.
- If one chapter lists both forms as first authors, "Taha Husayn (1926)" is `ambiguous` where each has a
  work of that year, and so is a further year. "Husayn, T." and a bare "Husayn" count too. A letter that
  only one of them has settles it. If just the inverted one has that year, it's `not_listed`.
- A name that the list of people doesn't cover is printed just as it would be with no list.
- A person's `print` takes a prefix from a word of a covered name that's the same by the style, or differs
  only as "Najib" and "Naguib" do. So "el-Tahtaoui" gives one to "Tahtawi", and "al-Said" none to
  "Adonis". Its own prefix stays. The name in its place in a merged reference gives one too.
- A name that clashes for one chapter is nobody's there, even if someone has it without a chapter.
- Each `print` counts toward a list's 10,000 names.
- A proposal's `differences` go by the printed names, and its references are shown as they were sent.
- A name in `similar_names` is shown as it was sent in the reference with the lowest id.
- An edition is a year, an edition statement, translators and a language, and for a whole book its
  editors and volume too. A detail that only one reference gives is a difference, but no edition
  statement is the same as "1st".
- Translators or editors with one family name are the same if their given names agree as far as both go,
  as "A. Y." and "Abdullah" do. "A. Ali" or "Ali" is neither Ahmed nor Abdullah if the volume credits both
  in that year.
- Another publisher or note in the same year isn't another edition. The pair is proposed, with the
  difference named.
- Even identical references stay apart until the editor merges them.
- A later ruling replaces an earlier one for the references that it names. It has to name all of a
  merged work or none of it.
- A merge is also proposed again if a new chapter tells its translators or editors apart, as an
  Abdullah Ali does for "A. Ali" and Ahmed. One that was stored before rulings kept `across_editions`
  counts as ruled without it.
- When a chapter is sent again, its unchanged references keep their ids and rulings. Those that were
  merged into a changed one stand alone again.
- Answers to queries are dropped when the chapter's text changes, and one lapses when its
  candidates change. It also lapses if a word would now give way to the label's initial.
- Entries are sorted letter by letter: by authors, then year, then title without "The", "A", "An" or
  an ignored prefix. Letters follow that order. Uncited references are printed too.
- A person is spelled one way throughout, with each prefix that any of their references has. A house
  spelling that would drop a prefix isn't used, and one that has a prefix replaces the name's own form
  of it. "N." and "Naguib" are printed as they were given.
- Forms of the article, such as "al-", "El" and "as-", stand for one another, and so do equivalents.
  Other prefixes in one place, as in "Abu Dawud" and "Ibn Dawud", are rivals. Each of those keeps his
  name, and a plain "Dawud" is then neither's. They're still compared, sorted and lettered together,
  and clash in a list of people unless they have chapters.
- One rival is printed for another only if she merges their references, or lists both or a plain
  "Dawud" as one person's names. A citation of "Ibn Dawud" doesn't fit a listed "Abu Dawud". It does fit
  a plain "Dawud", but she's asked (`more_names`) if that entry is printed as "Abu Dawud".
- A prefix that ends a given name with no hyphen, as in "Saadawi, Nawal El", stays there, unless the
  family name is printed with it too. Then it's printed only on the family name.
- An equivalent fits a name whichever prefixes either has. So "al-Gabarti" also covers "el-Gabarti" and
  "Gabarti", but the last is only compared, and not respelled.
- Where an entry's name lacks a prefix, a citation keeps the one that its author wrote, as written. The
  entry and its label don't change. The prefix stays with its own name, even if the entry has its
  authors in another order, or spells the name with other vowels. It isn't added to one that's closed
  up, as in "ElBaradei". One inside a name, as in "Ibn al-Athir" or "Tawfiq al-Hakim", is kept in the
  same way.
- Where the style has only "al-", "al Jabarti" isn't read as a listed name, so she's asked, and can add
  "al" to the style. "As", "an", "at" and "ad" before a space are taken for English words.
- Authors who share a family name and a year are cited with their given names, as in "Taha Husayn
  1926". If they may be one person, as "Husayn, T." and "Taha Husayn" may, their works of that year
  share a run of letters. So do joint works, if that holds of each author whom their labels name.
- An initial with its full stop is no part of a family name, unless the name is listed with it, so
  "A. Saʿd" is never "Asad". "US Army" counts as having the initials of "U.S. Army". An initial with no
  full stop is joined to the next word only if that word is no listed name, as in "O Brien" for "O'Brien".
- "Ibn", "bin", "bint" and "b." are part of a name, and one fits another. The word after one is the
  father's, so "Ahmad ibn Muhammad" doesn't fit a listed "Muhammad". She's always asked before a family
  name is read with another of them than it's listed with, or as the end of a longer listed one.
- Three or more authors are cited as "A et al.".
- A citation's names and year become its entry's. Its punctuation stays, and so does a given name
  before it, unless the label has its own or begins with another author. The label's own also replaces
  one that the chapter's list lacks, if the two differ only as "Najib" and "Naguib" do.
- Where a merge or the list of people changes the family name, the given name stays if it fits the
  entry's, or differs only as "Najib" and "Naguib" do. Any words of it that the new family name has give
  way, as the "Abu" of "Zayd, Nasr Abu" does to "Abu Zayd".
- The label's initial replaces the nearest word that begins with it, and the names after that, as in
  "Muhammad Husayn Haykal" for "M.". A prefix, "ʿAbd" or "Abu" before that word goes too, but the
  "Today" of "Today Taha Husayn" stays. She's asked first, with `more_names` in place of any other doubt.
  She's also asked if the list has only "T.", and the label would put "Tawfiq" after "Tewfik".
- The "Taha" of a label that's the whole name "Taha Husayn" counts as its given name, where a merge or
  the list of people gives that label to a reference to "Husayn" or "Hussein".
- A given name doesn't stay if it would make the label read as another entry's, as "Najib" would before
  "Mahfouz 1957" if the whole name "Najib Mahfouz" has that year too. She's asked first (`more_names`).
- "(Said, Edward 1978)" against a listed "E." is a query (`more_names`), and the word gives way if she
  chooses the reference. A word of the work's title is never taken for a given name in this way.
- Outside brackets, "n.d." shares its last full stop with a sentence that it ends.
- In "(Said, Amin 1978)", if the editor chooses a work by Amin, "Said," stays. She's also asked about
  "Said, E." after what may be a coauthor, as in "(Allen, R. and Said, E. 1978)".
- She's asked (`more_names`) if the names may be just the end of a joint work's of that year, whose
  first author stands within some 25 words, as in "(Said/Amin 1978)". To cite that work, she corrects
  the chapter. She's also asked if a given name rules out a namesake and another name comes before it.
- Two names aren't read as coauthors across a full stop or ", and", as in "by Said, and Amin (1978)".
- A year by itself gets its names when it's rewritten, unless it follows a citation with those names.
  They go before a year in square brackets that stands right before it, as in "Mahfouz [1950] 1957",
  unless that one is a citation too. That original date may be early or uncertain, as in "[987]",
  "[c. 1377]", "[1377?]", "[779/1377]" or "[779 AH]".
  A name stands in "the same brackets" as a year in inner ones too, as in "(Said, *Orientalism*
  [1978])", and what the editor has dismissed doesn't count as a citation between them.
- An author is named "right before" a year or its bracket if only initials, what may be his given name,
  coauthors or "ed." follow his family name. That may be any of the work's authors, as the chapter lists
  him or as the label prints him. "Said's *Orientalism* (1978)" still gets its names.
- The editor is asked about a further year if she has dismissed the citation whose names it follows
  (`no_names`), or if its reference doesn't fit the given name before them, as when the 1930 of "Taha
  Husayn (1926; 1930)" is listed only for Ahmad (`more_names`).
- Outside brackets, a plain year is a possible citation only after a listed name, a capitalized word
  or another citation, or within some 25 words of the first author of a work of that year, as in "See
  Said, *Orientalism*, 1978". After a word such as "in" or "July" it's a date, unless a comma follows
  that word and such an author is near. Years are 1000 to 2099.
- A span in brackets, as in "Mahfuz (1911–2006)", is a period. But if it starts when a listed span or
  one of that author's works does, she's asked.
- The text may have "n.d." as "n. d.", "N.d.", "n.d" or "nd".
- A letter by itself, as in "1956a, b", is a further year. If the list has it, but pages come before it
  or words after it, she's asked (`may_be_prose`), so also in "1956b, a novel". A listed letter may be
  set apart from its year, as in "1956 a", "1956-a" and "1956(a)".
- Inside a citation's brackets, she's asked about its listed letter after any comma or semicolon,
  whatever comes between, even another citation. A capital that may be an initial, as in "; A. Husayn",
  isn't asked about after such text.
- A letter that's listed for the last year of its citation is that year's, so "1956a, b; 1957a, b" has
  no query. A further year in Arabic digits or "N.D." counts as coming after the name.
- "Said1978a" fits each of his listed works of 1978, if none has that letter.
- A range in an unusual form, as in "1956A–C", is `not_listed`, as "1956a–c" is, since no one label can
  replace it.
- An unusual form that she dismisses may still be initials, as in "(Mahfouz 1956b; A. Husayn 1926)".
- "Ibid." and names without a year are left alone.
- A number after a citation's colon, "p." or dash is a page. After a comma, "or" or "esp." the editor
  is asked, unless it's under 1800 and the author has no listed work of that year. She's also asked
  about one after "and" if a page comes before that, even a page that she has dismissed.
- With `order_years`, a run goes in the order of its entries, which needn't be that of the years: "Mahfouz,
  N." has all his entries before "Mahfouz, Naguib", and "Said et al." goes by the coauthors. ", and" joins a
  run too.
- A run needn't come right after its names, so the last two years of "(Mahfouz 1959, 12; 1956; 1947)" and
  of "(Mahfouz 1959; see also 1956; 1947)" are runs. An "ed." after the names stays with them.
- Lists of people don't count toward a press's 250 MB.
- A change to the style affects every open volume, and no committed one.
- Text that's nothing but citations, or thousands of works or translators with one family name in one
  year, can be within the quotas and still pass a request's memory or time limit. So can the review of
  tens of thousands of different names with one family name and one first given name. That request fails
  and saves nothing.
