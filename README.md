# Edited volume bibliography merge

The chapters of an edited book come with their own reference lists, and their authors spell Arabic names
in different ways. This HTTP service merges those lists into one sorted bibliography, and rewrites every
author and year citation in the chapters to match it.

It's meant for a press's copy editor. You send it the press's style and the chapters. It proposes the
references that look like duplicates, and asks about each citation that it's unsure of. Once you have
ruled on the duplicates and answered the queries, you commit the merge and fetch the book.

## How to run a merge

`stet build` writes the server to tmp/main. It listens on `HOST`:`PORT` (127.0.0.1:8080), and keeps its
data in the folder `DATA` (data). Anyone who can reach it can sign up, and one account is one press.
Start it, and run these commands in another shell. They need curl and jq.

First sign up, set the press's style, and send two chapters. The reply to each chapter gives the ids of
its references.

```sh
url=http://127.0.0.1:8080
token=$(curl -s $url/join --json '{"name": "press", "password": "a long password"}' | jq -r .token)
api() { curl -s -X "$1" "$url$2" -H "Authorization: Bearer $token" --json "${3-}"; }

api PUT /style '{"ignored_prefixes": ["al-", "el-"], "equivalents": [
  {"print": "Mahfouz", "spellings": ["Mahfuz"]}, {"print": "Jabarti", "spellings": ["Gabarti"]}]}'
volume=/volumes/$(api POST /volumes '{"title": "Writing Cairo"}' | jq -r .id)

api PUT $volume/chapters/1 '{"title": "Streets",
  "text": "The alley is a world (Maḥfūẓ 1957, 12–14; al-Gabarti 1880, 3).",
  "references": [
    {"authors": [{"family": "Maḥfūẓ", "given": "Naguib"}], "year": "1957", "title": "Qaṣr al-Shawq"},
    {"authors": [{"family": "al-Gabarti"}], "year": "1880", "title": "ʿAjaʾib al-Athar"}]}' | jq -c
api PUT $volume/chapters/2 '{"title": "Houses",
  "text": "Mahfouz (1957a: 40; 1957b) wrote after Suez (1956).",
  "references": [
    {"authors": [{"family": "Mahfouz", "given": "Naguib"}], "year": "1957a", "title": "al-Sukkariyya"},
    {"authors": [{"family": "Mahfouz", "given": "Naguib"}], "year": "1957b", "title": "Kasr el-Shok"}]}' | jq -c
```
```text
{"reference_ids":[1,2]}
{"reference_ids":[3,4]}
```

Then review the volume. It proposes that references 1 and 4 are one work, and asks whether the "1956"
after "Suez" is a citation.

```sh
api GET $volume/review | jq -c '[.proposals[].references[].id], (.queries[] | {chapter, version, at, written})'
```
```text
[1,4]
{"chapter":2,"version":2,"at":45,"written":"1956"}
```

Rule that the two are one work, answer that the year is no citation, and commit the revision that
you've reviewed.

```sh
api POST $volume/rulings '{"works": [[1, 4]]}'
api POST $volume/chapters/2/answers '{"version": 2, "not_citations": [45]}'
api POST $volume/merge "$(api GET $volume/review | jq '{revision}')" | jq -c
```
```text
{"revision":5,"entry_count":3,"chapters":[1,2]}
```

Now fetch the bibliography and the revised chapters. The names are in the press's spelling, and the
letters are the book's own.

```sh
api GET $volume/merge | jq -r '.bibliography[].text'
for n in 1 2; do api GET $volume/merge/chapters/$n | jq -r .text; done
```
```text
al-Jabarti. 1880. ʿAjaʾib al-Athar.
Mahfouz, Naguib. 1957a. Qaṣr al-Shawq.
Mahfouz, Naguib. 1957b. al-Sukkariyya.
The alley is a world (Mahfouz 1957a, 12–14; al-Jabarti 1880, 3).
Mahfouz (1957b: 40; 1957a) wrote after Suez (1956).
```

Read the [known limits](#known-limits) before you use it on a real book, since a few mistakes raise no query.

## The API

| Route | What it does |
|-|-|
| `POST /join`, `/login`, `/logout`, `DELETE /me` | Accounts. The first two take `name` and `password`, and return a `token` |
| `GET`, `PUT /style` | The press's `equivalents`, `ignored_prefixes` and `order_years` |
| `GET`, `POST /volumes`; `GET`, `DELETE /volumes/:id` | Its volumes |
| `GET`, `PUT`, `DELETE /volumes/:id/chapters/:number` | A chapter's `title`, `author`, plain `text` and `references` |
| `GET`, `PUT /volumes/:id/people` | The volume's list of `people`, which says which names are one person |
| `GET /volumes/:id/review` | The `revision`, whether it `is_ready`, `name_clashes`, `proposals`, editions that are `kept_apart`, `similar_names`, `queries` about citations, `uncited` references, and the `bibliography` so far |
| `POST /volumes/:id/rulings` | Rules on duplicates |
| `GET /volumes/:id/chapters/:number/citations` | Every citation that was found, and what it's taken to cite |
| `POST /volumes/:id/chapters/:number/answers` | Answers queries |
| `POST /volumes/:id/merge` | Commits the reviewed `revision`, once nothing is open |
| `GET /volumes/:id/merge`, `/volumes/:id/merge/chapters/:number` | The bibliography, and a revised chapter with a list of its citations |
| `DELETE /volumes/:id/merge` | Discards those and reopens the volume, with its rulings and answers |

An error is `{"error": code, "message": …}`. A write can be retried safely with an `Idempotency-Key` header.

### The style

When names are compared, case, accents and hyphens don't count. Nor do ayn and hamza, if they're written
as ʿ and ʾ, or as a quotation mark or an apostrophe.

Each group of `equivalents` has spellings of one name. A group with `print` is printed so wherever it's
part of a name. Leave `print` out to only compare them, as for Said and Saeed. Then "Said, Edward" and
"Saeed, Ehsan" each keep their spelling, but two names with the same given name are still printed as one.

The `ignored_prefixes` don't count for sorting or comparing, and are still printed. The prefix `al-` needs
its hyphen, and `El` also matches before a space. An ignored prefix that ends a given name, with its
hyphen, belongs to the family name: "Jabarti, Abd al-Rahman al-" is compared, sorted, labelled and printed
as "al-Jabarti, Abd al-Rahman". The stored chapter shows what was sent.

A person is printed with each prefix that any of his references has, so "Ibn Arabi" and "al-Arabi" become
"Ibn al-Arabi" if both prefixes are ignored. The article's forms, such as "al-", "El" and "as-", stand for
one another, and so do equivalents. Other prefixes in one place are *rivals*, and neither replaces the other,
so "Abu Dawud" and "Ibn Dawud" each keep their name.

With `order_years`, a citation's years are [put in order](#years-in-order).

### References

A reference has `authors` (each with `family`, and perhaps `given`), `year` and `title`. The year
has the chapter's own letter, and is like `1956`, `1956a`, `1956-57`, `1377/1958`, `n.d.` or
`forthcoming`. It may also have `edition`, `translators`, `editors`, `language`, `volume`,
`container`, `pages`, `place`, `publisher` and `note`.

### Rulings

A ruling sorts reference ids into works. `{"works": [[1, 4], [7]]}` says that 1 and 4 are one
work, printed as 1, and that 7 is another. It settles each proposal whose references it all names,
and may name others too. Merging different editions or translations takes `"across_editions": true`.
If a work was merged without that, and its editions differ by the present style and list of people, it's an
open proposal with all of its references. It stays merged, but the volume isn't ready until you rule on it
again or they're one edition again.

### Queries

A query is a possible citation with one of these doubts:

| `doubt` | What it means |
|-|-|
| `not_listed` | The chapter's list has no such author and year, or the citation's form can't be rewritten. |
| `ambiguous` | The list has several works that fit, or has the year with another letter. |
| `more_names` | The words before it may be part of its names, or its label would replace one of them. |
| `no_names` | It's a year by itself. |
| `year_or_page` | It follows a citation and may be a page, as in "(Mahfuz 1956, 1957)". |
| `may_be_prose` | It may be an ordinary date or word, as in "Mahfuz's 1956 novel". |

Answer it by its `version` and `at`, as in
`{"version": 2, "cites": [{"at": 9, "reference": 3}], "not_citations": [45]}`. The reference has to be
one of its `candidates`. If none is right, correct the chapter or the style. You can also dismiss a
citation that had no doubt, by putting it in `not_citations`.

### The list of people

A volume's list of people says which names are one person. It starts empty, and is returned as it was sent:

```json
{"people": [{"print": {"family": "Mahfouz", "given": "Naguib"}, "names": [
  {"family": "Mahfuz", "given": "N."}, {"family": "Mahfuz", "given": "Najib", "chapter": 3}]}]}
```

`given`, `chapter` and `names` are optional, and `print` is one of that person's names. A name covers each
author, editor and translator whose family and given names are both the same by the style, so "N." doesn't
cover "Naguib". Nor does "Abu Dawud" cover "Ibn Dawud". One with a `chapter` covers only that chapter's references, and outranks the same name
without one.

A covered name is printed, sorted, labelled, lettered and compared as its person's `print`. That gets the
house spelling, and any prefix that the person's references have on a spelling of it. So the list can raise
a proposal, but it merges nothing. Citations are still found by the names in their chapter's own list, and
stored chapters don't change.

A list that gives two people one name, for one chapter or both without, is refused with `name_clash`. If a
later style causes that, the name is nobody's, and a commit gets the same error until it's mended. Each of
the review's `name_clashes` has the name's `family`, `given` and any `chapter`, and the positions of its
`people` in the list, from 0.

### Similar names

The review's `similar_names` are groups of listed names that may be one person. Each group has `names`, each
with `family`, `given` and the ids of its `references`. Two names are similar if either:
- their family names are the same by the style, or differ only as "Najib" and "Naguib" do, and their given
  names differ only so, or fit, as "N." fits "Naguib" and no given name fits any. Such spellings differ in
  vowels (with w and y), in doubled letters, or in q for k or j for g;
- one is listed whole, as "Taha Husayn", and ends in the other's family name, and the rest fits the other's
  given name.

No other spelling is suggested, such as "Mahfoudh" for "Mahfouz", and nor is a pen name, though you can still
list it. A group has all the names that are similar, directly or by way of others. It goes once every use
of its names is covered, by one person or several, and it never holds up a commit.

### Quotas

A chapter has up to 1 MB of text and 2,000 references. A volume has up to 200 chapters,
10,000 references and 12 MB, and one that large takes about two seconds to review or commit. Its list
has up to 2,000 people and 10,000 names. A press has up to 500 volumes and 250 MB of chapters.

## What's proved, and what's tested

A proof covers the requests that finish. One that panics or passes a limit fails, and saves nothing.

**That a citation leads to the work that its author meant is only tested.** So is finding the citations,
with their candidates and doubts, and telling their names and years from pages and prose. [Known limits](#known-limits)
has cases where these go wrong with no query.

These things are proved of the bibliography:
- Each reference is in exactly one entry. Two share an entry exactly if they've been merged, and only
  the route for rulings can merge them. That no two references get one id is only tested.
- A ruling changes only the references that it names, and merges different editions only with
  `across_editions`. Merges never chain.
- No book is committed with different editions or translations in one entry, by the style and the list of
  people at the commit, unless her ruling on them had `across_editions`. Telling editions apart, and
  giving that step the printed names, are only tested.
- An entry is printed from the reference that the editor kept, and its label is made from the same
  work's family names and year. Respelling, printing and sorting are only tested.
- A name is covered exactly if one person alone has it for that chapter, or else nobody does and one alone
  has it without a chapter. The exception is a name that he has only with a rival prefix, as "Abu" is of
  "Ibn". This trusts that no two references have one id. Which names are the same by the style, and that
  exception, are only tested.
- All the names that one person covers get one spelling in the entries, and every other name gets the
  one that it has with no list. That the spelling is the `print`, with the right prefixes, is only tested.
- No two entries have the same label. The step that adds letters gives them to just the labels that
  clash. Deciding which names clash or may be one person's, adding given names and the letters'
  order are only tested.

These are proved of the citations that are found:
- A citation in doubt is taken to cite a reference only if the editor chose that one from its
  candidates. No answer outlasts a change to its chapter's text. Storing her answers is only tested. That
  she can dismiss a citation that had no doubt isn't proved.
- If a word before the names is found to need her consent, as "Taha" does before the label "T. Husayn", it's
  replaced only if she answered while that was so. Other words that are taken for a given name may be
  replaced without asking.
- With `order_years` off, each citation gets the year and letter of its own reference's entry, and that
  entry's names. A year goes without names only if it continues a citation that has the same ones. The
  names may be given a prefix or a capital, and those two steps are only tested, as is which given name
  stays before them.
- With it on, only years change places, and no citation is added or lost. Each year is still its own
  entry's, and stands under the same names. Finding the runs and their namesakes is only tested, and so is
  that a year stays in its own run, and that the run ends up in order.
- A year that's found to have an original date, pages or a remark keeps its place. Finding those is only
  tested.
- Only what was found as names, given names or a year is replaced, and all other text is copied exactly,
  except that a new "n.d." may share a full stop that follows it. Added names go before the year, or
  before the original date that was found.
- What's taken as dismissed isn't rewritten as a citation. It may still be replaced as part of the next
  one's names, as the "A." of "(Mahfouz 1956b; A. Husayn 1926)" is if that label is "Ahmad Husayn 1926".
- Each label in a revised chapter's list of citations is that of exactly one entry, which has the
  reference that was cited.

These are proved of a commit:
- The book can be made exactly if the review says `is_ready`, and its bibliography is the review's. It's
  ready when no two people share a name, every proposal has a ruling, no merged work needs a new one, and
  no query is open. Finding the duplicates to propose is only tested.
- No route edits or reopens a volume, or changes its list of people or the style, without raising the
  revision, and none saves a merge at any revision but the current one. A commit saves the bibliography
  and chapters that were merged at the revision which the editor approved. This trusts that a volume's id
  is never used again. Reading the chapters, rulings, list and style (with `order_years`) from the store,
  and serving the saved book, are only tested.
- No route changes another press's rows, or a volume that stays committed, and a row's contents are
  opened only for the press that owns it. This trusts sign-in and the store.

The quotas are checked at run time.

Besides the jobs named above, it's only tested:
- that no prefix is dropped or doubled, and no author is named twice in a citation, apart from the known limits;
- that authors who may be one person never share a year and letter;
- that a merge's new proposal and the groups of similar names are right, and a clashing list is refused;
- that rulings, answers and the list outlast reopening, and that a commit survives crashes and races.

These tests check that a citation leads to the work that its author meant:
- src/books.tests draws books with coauthors, namesakes, further years, pages that look like years,
  queries and works that aren't listed, and lists of people that give any name to anyone.
- src/editing.tests follows such a book on the server, through resending, ruling, answering, changing
  the style or the list, committing and reopening, and reads what comes out.
- src/whose_work.tests, src/missed_years.tests and src/further_letters.tests draw unusual ways to write
  names, years and letters. Each has to be read rightly or queried. src/unusual_forms.tests tries the
  forms that are always queried.
- src/initials.tests and src/lineage.tests put an author beside another whom his initials or his father's
  name could be taken for.
- With `order_years` on, src/books.tests and src/editing.tests compare the years with a plain model's order.
- src/merge.tests draws longer and plainer books, and test/largest_volume.py has the largest.

## Known limits

These things still go wrong, with no query unless one is mentioned. They're exceptions to the rest of this
page, and to the rules in NOTES.md. The examples' style ignores "al-" and "el-". A *namesake* is another
author with the same family name and year, so that the label needs a given name.

**Ordinary text can be changed or lost.**
- A date or a number can be taken for a citation. If Andrew March is listed for 2009, "(interview, 3 March
  2009)" may get his letter, and so may the 2000 of "(Said 1978; 2000 copies were printed)". Find it in the
  chapter's `citations`, and dismiss it.
- Such a dismissal can lapse with no new query when the chapter is sent again, if its text or that
  reference has changed. Look through the chapter's `citations` after you resend it, and dismiss it again.
- A capital that ends a sentence can be taken for an initial. If Ibrahim Husayn has a namesake, "World War I.
  Husayn (1926) says" becomes "World War Ibrahim Husayn (1926) says". Put a word before the name, as in "As
  Husayn (1926) says".
- A heading can be taken for a given name. If Taha Husayn has a namesake, or is printed as a whole name, the
  heading "Taha Husayn Reconsidered" is deleted when the very next line begins "Husayn (1926)". Put a blank
  line after the heading, made of two line feeds. Table cells with tabs between them can go in the same way,
  so put a cell's citation in brackets.
- A sentence that ends in "n.d." can lose its full stop before a note mark, a quotation mark or a bracket. If
  the year gets a letter, "says Said n.d.¹ Next" becomes "says Said n.d.-b¹ Next". Write "Said (n.d.).¹".
- "(Mahfouz 1947ff.)" is `ambiguous`, and choosing the work loses the "ff". Write "1947 ff.".

**A name can be printed twice.**
- A given name isn't recognized if it's a month, ends in a word such as "von", or is in Arabic script. With a
  namesake, "May Ziadeh (1922)" becomes "May May Ziadeh (1922)", and "Gustave von Grunebaum" and "طه حسين" are
  doubled likewise. Leave the given name out of the text, since the label supplies it.
- An initial doesn't fit a given name that has a prefix. If al-Tayyib Salih's namesake is in the same list,
  "T. Salih 1966" is `ambiguous`, and choosing his work gives "T. al-Tayyib Salih 1966". Write "al-Tayyib Salih".
- An author with brackets in the name isn't recognized. "(Adonis [Ali Ahmad Said] 2002)" is a `no_names` query,
  and choosing the work prints the whole name again. List and cite the author without the brackets.

**A name can be misspelled.**
- An equivalent for part of a name garbles the names that have it. With the spellings "Abd" and "Abdel",
  "Abdel-Malek" and "Abd al-Malek" both become "Abdel-al-Malek". Printing "al-" for "el-" gives "al--Hakim", and
  printing "ibn" for "b." turns "Lewis, B." into "Lewis, ibn.". Give equivalents for whole names, write "al" and
  "el" without their hyphens, and leave "b." out.
- An initial is enough to make two names one person. If "Said, E." and "El-Said, E." are both listed, "Edward
  Said (1978)" becomes "Edward El-Said (1978)", and `similar_names` shows nothing. So with "Saeed, E.", if the
  style compares that with Said. Spell out the given name in the chapter's list, or in the list of people.
- A rival prefix can be replaced in an inverted name. Suppose that the style also ignores "Abu" and "Ibn", the
  chapter lists a plain "Dawud, Sulayman", and another has "Ibn Dawud, Sulayman". Then "(Abu Dawud, S. 1911)"
  becomes "(Ibn Dawud 1911)". Add the prefix to the chapter's list.

**A duplicate can be missed,** so that one work gets two entries. Read the review's `bibliography` for these. A
ruling can merge references that weren't proposed.
- Two transliterations of a short title may differ too much, as "al-Muqaddima" and "al-Muqaddimah" do, or
  "al-Liss wa-l-kilab" and "al-Liṣṣ wa-al-kilāb". Merge them by a ruling.
- An ayn that's written ᶜ, ˤ or ʕ counts as a letter, so "ᶜAbduh" is neither compared nor sorted with "ʿAbduh".
  Add that spelling to a group that prints "ʿAbduh".
- Equivalents for part of a name don't always apply. "Abd al-" and "Abdel" don't bring "Abd al-Nasser" and "Abdel
  Nasser" together. Nor do groups chain: if one prints "Abu" for "Abou" and another "Abu Zayd" for "Abu Zeid", then
  "Abou Zeid" becomes "Abu Zeid" and stays apart. Put each whole spelling in one group.

## Fine points of citations

### Names

Inside brackets or out, "ed." or "eds." may stand between a citation's names and its
year, and stays as written. Inside brackets, a sole author's family name, a comma, and a given name or
initials that fit the listed one, as in "(Said, E. 1978)", are that author's names, and all of that
gives way to the label's. The given name tells namesakes apart. If it could also be the family name of
another author in the chapter's list, the query is `ambiguous`. So is "Taha Husayn (1926)", if the list has
a work of that year under both "Husayn, Taha" and the whole name "Taha Husayn".

An initial with its full stop is no part of a family name, unless the name is listed so. "Ibn", "bin", "bint"
and "b." are read as part of a name, so "Ahmad ibn Muhammad al-Ghazali" isn't Muhammad's. If two listed authors
could be meant, the one who's named in full is cited, or else you're asked.

Where a namesake makes the label "T. Husayn", its initial isn't put after a capitalized word that begins
with that letter, as in "Taha Husayn (1926)". That's a `more_names` query, and if you choose the work, the
word gives way to the label. If the word is no name, as in "Tellingly Husayn (1926)", correct the chapter,
say with a comma after it. Words such as "Thus" are taken for prose, and stay with no query.

### A year by itself

A year by itself gets its names when it's rewritten, before any original date, as in "(Mahfouz [1950]
1957)". But if a candidate's first family name already stands earlier in the same brackets, since the
last semicolon or citation, as in "(Said, *Orientalism*, 1978)", that would name the author twice. It's
a `not_listed` query with no candidates, so correct the chapter. So is a year whose author is named right
before it or its bracket, in a form that isn't read, as in "Said, E. (1978)" or "Said (*Orientalism*, 1978)".

### Further letters

A letter by itself, as in "1956a, b", is a further year. If the list has it, but pages come before it or
words after it, as in "1956b, a novel", it's a `may_be_prose` query. Inside a citation's brackets, you're
asked about its listed letter after any comma or semicolon, whatever comes between, as in "(Mahfuz 1957a,
chapter 3; Said 1978; b, 14)". But a capital there that may be an initial, as in "; A. Husayn", is left alone.

### Unusual forms

Each of these is a `may_be_prose` query, if the chapter lists a work that it fits:
- a year closed up to its author's name, as in "Said1978";
- after the name, a year in Arabic or Persian digits, or "N.D." in capitals;
- a capital letter by itself, wherever a small one would be read or queried, as in "1956A, B" or "1956 B";
- a letter by itself after a further year, as in "1956a, 1957, b", that's listed for an earlier year of
  that citation.

Choose the work, and it's rewritten with the entry's own year, and a space after a closed-up name. Pages
keep their digits. Dismiss it, and it stays. That list is the limit: any other such form, or one that
fits no listed work, is left as it is, and a work that's cited only so is listed as `uncited`.

### Capitals

Names that were written with a capital begin with one at the start of a paragraph (after
a blank line), and after a full stop, question mark or exclamation mark. Closing quotation marks,
closing brackets and note marks, such as "[1]", "¹" or "†", may come between. The only exception is
the full stop of an initial, or of one of these, in capitals or not: cf., e.g., i.e., viz., vs., ed.,
eds., Dr., Mr., Mrs., Ms. and Prof. That list is the limit: any other abbreviation is taken to end a
sentence. Elsewhere, even after an opening bracket or quotation mark, the entry's spelling is used.

### Years in order

The style's `order_years` is true or false, and false if it's left out. With it on, each
run of years in a revised chapter goes in the order of their entries, so "(Mahfouz n.d.; 1959 and 1947)"
becomes "(Mahfouz 1947; 1959 and n.d.)". A run is two or more cited years that follow one printing of the
same names, with only a comma, a semicolon or "and" between them. Those separators stay where they are, and
a repeated year stays repeated. The chapter's list of `citations` keeps the order of the text as sent.

These runs can't be put in order, and come out as they do with it off:
- one whose first year comes right after square brackets, which may hold its original date, as in "(Mahfouz
  [1950] 1959; 1947)", and would have to move;
- one whose last year would have to move, if anything between it and the next citation may be about that
  work alone. That's any word in its own clause but such asides as "see also" and "among others", any
  number in the rest of its sentence, a "p. 12" or "(12)" in the rest of its paragraph, or an "ibid." or
  "op. cit." however far on;
- one that cites namesakes whose given names show that they're different people, as Taha and Ahmad
  Husayn's do. Names that differ only in their vowels, such as Samir and Samira, don't show that.

That rule errs toward leaving a run alone, so "Mahfouz (1959; 1947) sold 12 copies" stays too. Roman numerals,
"passim", "chapter" and "preface" count as numbers, but a date such as "in 1952" and a note mark such as "[12]"
don't. Its limit is that it reads no further: a run is put in order if its pages come before it, or in a later
paragraph with no "ibid.", or if a remark with no number follows a semicolon or the closing bracket, as in
"(Mahfouz 1959; 1947; my emphasis)". So check a sentence that depends on its order, as one with "respectively"
does. Years with anything else between them, such as "&", "or" or a page, aren't a run.

## The code

src/routes/ has the handlers, src/state.stet has the tables and their rules, and src/access.stet says who
may read them. The other modules are pure:

| Job | Modules |
|-|-|
| Names and dates | words, style (with its part style_prefixes), initials, lineage, persons, dates |
| What's stored | reference, volume, rulings, answers, roster |
| Duplicates | editions, duplicates, similar_names |
| The bibliography | work, stand_ins, prints, print_prefixes, labels, printing, bibliography |
| Finding citations | citations, reader (with its parts cited_names, further_years, further_letters and unusual_years), mentions, prose, gaps, original_dates, named_twice, label_doubts |
| Rewriting them | changes, given_names, citation_prefixes, sentences, locators, year_order, rewrite, splice |
| A whole volume | review, merge |

Each .tests file is named for its module or its subject. samples, drafts, scenes and writer hold the tests'
shared helpers. .ci/run has the commands that a change has to pass.
