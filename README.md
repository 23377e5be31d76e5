# Edited volume bibliography merge

An HTTP service that merges the reference lists of a book's chapters into one sorted bibliography.
It compares references by the press's own name equivalents, proposes duplicates for the copy editor
to rule on, and rewrites every author and year citation to match.

`stet build` writes the server to tmp/main. It listens on `HOST`:`PORT` (127.0.0.1:8080), and keeps
its data in the folder `DATA` (data). Anyone who can reach it can sign up, and one account is one press.

## A merge from start to finish

```sh
url=http://127.0.0.1:8080
token=$(curl -s $url/join --json '{"name": "press", "password": "a long password"}' | jq -r .token)
api() { curl -s -X "$1" "$url$2" -H "Authorization: Bearer $token" ${3:+--json "$3"}; }

api PUT /style '{"ignored_prefixes": ["al-", "el-"], "equivalents": [
  {"print": "Mahfouz", "spellings": ["Mahfuz"]}, {"print": "Jabarti", "spellings": ["Gabarti"]}]}'
volume=/volumes/$(api POST /volumes '{"title": "Writing Cairo"}' | jq -r .id)

api PUT $volume/chapters/1 '{"title": "Streets",
  "text": "The alley is a world (Maḥfūẓ 1957, 12–14; al-Gabarti 1880, 3).",
  "references": [
    {"authors": [{"family": "Maḥfūẓ", "given": "Naguib"}], "year": "1957", "title": "Qaṣr al-Shawq"},
    {"authors": [{"family": "al-Gabarti"}], "year": "1880", "title": "ʿAjaʾib al-Athar"}]}'
api PUT $volume/chapters/2 '{"title": "Houses",
  "text": "Mahfouz (1957a: 40; 1957b) wrote after Suez (1956).",
  "references": [
    {"authors": [{"family": "Mahfouz", "given": "Naguib"}], "year": "1957a", "title": "al-Sukkariyya"},
    {"authors": [{"family": "Mahfouz", "given": "Naguib"}], "year": "1957b", "title": "Kasr el-Shok"}]}'

api GET $volume/review | jq   # It proposes references 1 and 4, and asks about "(1956)".
api POST $volume/rulings '{"works": [[1, 4]]}'
api POST $volume/chapters/2/answers '{"version": 2, "not_citations": [45]}'

api POST $volume/merge "$(api GET $volume/review | jq '{revision}')"
api GET $volume/merge | jq -r '.bibliography[].text'
for n in 1 2; do api GET $volume/merge/chapters/$n | jq -r .text; done
```
```text
al-Jabarti. 1880. ʿAjaʾib al-Athar.
Mahfouz, Naguib. 1957a. Qaṣr al-Shawq.
Mahfouz, Naguib. 1957b. al-Sukkariyya.
The alley is a world (Mahfouz 1957a, 12–14; al-Jabarti 1880, 3).
Mahfouz (1957b: 40; 1957a) wrote after Suez (1956).
```

## Routes

| Route | What it does |
|-|-|
| `POST /join`, `/login`, `/logout`, `DELETE /me` | Accounts. The first two take `name` and `password`, and return a `token` |
| `GET`, `PUT /style` | The press's `equivalents`, `ignored_prefixes` and `order_years` |
| `GET`, `POST /volumes`; `GET`, `DELETE /volumes/:id` | Its volumes |
| `GET`, `PUT`, `DELETE /volumes/:id/chapters/:number` | A chapter's `title`, `author`, plain `text` and `references` |
| `GET`, `PUT /volumes/:id/people` | The volume's list of `people`, which says which names are one person |
| `GET /volumes/:id/review` | The `revision`, whether it `is_ready`, `name_clashes`, `proposals`, editions that are `kept_apart`, `similar_names`, `queries` about citations, `uncited` references, and the `bibliography` so far |
| `POST /volumes/:id/rulings` | Rules on duplicates |
| `GET /volumes/:id/chapters/:number/citations` | Every citation that was found, and what it's taken to cite |
| `POST /volumes/:id/chapters/:number/answers` | Answers queries |
| `POST /volumes/:id/merge` | Commits the reviewed `revision`, once nothing is open |
| `GET /volumes/:id/merge`, `/volumes/:id/merge/chapters/:number` | The bibliography, and a revised chapter with a list of its citations |
| `DELETE /volumes/:id/merge` | Discards those and reopens the volume, with its rulings and answers |

An error is `{"error": code, "message": …}`. A write can be retried safely with an `Idempotency-Key` header.

**The style.** Case, accents, hyphens, ayn and hamza never count when names are compared. A group of
equivalents with `print` is printed so wherever it's part of a name. Leave `print` out to only
compare them, as for Said and Saeed, where Edward Said has to keep his spelling. The prefix `al-`
needs its hyphen, and `El` also matches before a space. An ignored prefix that ends a given name,
with its hyphen, belongs to the family name: "Jabarti, Abd al-Rahman al-" is compared, sorted,
labelled and printed as "al-Jabarti, Abd al-Rahman". The stored chapter shows what was sent. A person is
printed with each prefix that any of his references has, so "Ibn Arabi" and "al-Arabi" become "Ibn al-Arabi"
if both are ignored. The article's forms stand for one another, as do equivalents, but no other prefix
replaces another: "Abu Dawud" and "Ibn Dawud" each keep their name.

**A reference** has `authors` (each with `family`, and perhaps `given`), `year` and `title`. The year
has the chapter's own letter, and is like `1956`, `1956a`, `1956-57`, `1377/1958`, `n.d.` or
`forthcoming`. It may also have `edition`, `translators`, `editors`, `language`, `volume`,
`container`, `pages`, `place`, `publisher` and `note`.

**The list of people** starts empty, and is returned as it was sent:

```json
{"people": [{"print": {"family": "Mahfouz", "given": "Naguib"}, "names": [
  {"family": "Mahfuz", "given": "N."}, {"family": "Mahfuz", "given": "Najib", "chapter": 3}]}]}
```

`given`, `chapter` and `names` are optional, and `print` is one of that person's names. A name covers each
author, editor and translator whose family and given names are both the same by the style, so "N." doesn't
cover "Naguib". Nor does "Abu Dawud" cover "Ibn Dawud". One with a `chapter` covers only that chapter's references, and outranks the same name
without one.

A covered name is printed, sorted, labelled, lettered and compared as its person's `print`. That gets the
house spelling, and any prefix that the person's references have on a spelling of it. So the list can raise
a proposal, but it merges nothing. Citations are still found by the names in their chapter's own list, and
stored chapters don't change.

A list that gives two people one name, for one chapter or both without, is refused with `name_clash`. If a
later style causes that, the name is nobody's, and a commit gets the same error until it's mended. Each of
the review's `name_clashes` has the name's `family`, `given` and any `chapter`, and the positions of its
`people` in the list, from 0.

**Similar names** are groups of listed names that may be one person. Each group has `names`, each with
`family`, `given` and the ids of its `references`. Two names are linked if either:
- their family names are the same by the style, or differ only as "Najib" and "Naguib" do, and their given
  names differ only so, or fit, as "N." fits "Naguib" and no given name fits any. Such spellings differ in
  vowels (with w and y), in doubled letters, or in q for k or j for g;
- one is listed whole, as "Taha Husayn", and ends in the other's family name, and the rest fits the other's
  given name.

Those links are the limit: any other spelling, such as "Mahfoudh" for "Mahfouz", or a pen name, isn't
suggested, though you can still list it. A group is all the names that links connect. It goes once every
use of its names is covered, by one person or several, and it never holds up a commit.

**A ruling** sorts reference ids into works. `{"works": [[1, 4], [7]]}` says that 1 and 4 are one
work, printed as 1, and that 7 is another. It settles each proposal whose references it all names,
and may name others too. Merging different editions or translations takes `"across_editions": true`.
If a work was merged without that, and its editions differ by the present style and list of people, it's an
open proposal with all of its references. It stays merged, but the volume isn't ready until you rule on it
again or they're one edition again.

**A query** is a possible citation with a `doubt`: `not_listed`, `ambiguous`, `more_names`,
`no_names`, `year_or_page` or `may_be_prose`. Answer it by its `version` and `at`, as in
`{"version": 2, "cites": [{"at": 9, "reference": 3}], "not_citations": [45]}`. The reference has to be
one of its `candidates`. If none is right, correct the chapter or the style.

**Citations.** Inside brackets or out, "ed." or "eds." may stand between a citation's names and its
year, and stays as written. Inside brackets, a sole author's family name, a comma, and a given name or
initials that fit the listed one, as in "(Said, E. 1978)", are that author's names, and all of that
gives way to the label's. The given name tells namesakes apart. If it could also be the family name of
another author in the chapter's list, the query is `ambiguous`. So is "Taha Husayn (1926)", if the list has
a work of that year under both "Husayn, Taha" and the whole name "Taha Husayn".

An initial with its full stop is no part of a family name, unless the name is listed so. "Ibn", "bin", "bint"
and "b." are read as part of a name, so "Ahmad ibn Muhammad al-Ghazali" isn't Muhammad's. If two listed authors
could be meant, the one who's named in full is cited, or else you're asked. You're also asked about a listed
letter after any comma or semicolon in its citation's brackets, as in "(Mahfuz 1957a, chapter 3; b, 14)".

A year by itself gets its names when it's rewritten, before any original date, as in "(Mahfouz [1950]
1957)". But if a candidate's first family name already stands earlier in the same brackets, since the
last semicolon or citation, as in "(Said, *Orientalism*, 1978)", that would name the author twice. It's
a `not_listed` query with no candidates, so correct the chapter. So is a year whose author is named right
before it or its bracket, in a form that isn't read, as in "Said, E. (1978)" or "Said (*Orientalism*, 1978)".

Where a namesake makes the label "T. Husayn", its initial isn't put after a capitalized word that begins
with that letter, as in "Taha Husayn (1926)". That's a `more_names` query, and if you choose the work, the
word gives way to the label. If the word is no name, as in "Tellingly Husayn (1926)", correct the chapter,
say with a comma after it. Words such as "Thus" are taken for prose, and stay with no query.

**Unusual forms.** Each of these is a `may_be_prose` query, if the chapter lists a work that it fits:
- a year closed up to its author's name, as in "Said1978";
- after the name, a year in Arabic or Persian digits, or "N.D." in capitals;
- a capital letter by itself, wherever a small one would be read or queried, as in "1956A, B" or "1956 B";
- a letter by itself after a further year, as in "1956a, 1957, b", that's listed for an earlier year of
  that citation.

Choose the work, and it's rewritten with the entry's own year, and a space after a closed-up name. Pages
keep their digits. Dismiss it, and it stays. That list is the limit: any other such form, or one that
fits no listed work, is left as it is, and a work that's cited only so is listed as `uncited`.

**Capitals.** Names that were written with a capital begin with one at the start of a paragraph (after
a blank line), and after a full stop, question mark or exclamation mark. Closing quotation marks,
closing brackets and note marks, such as "[1]", "¹" or "†", may come between. The only exception is
the full stop of an initial, or of one of these, in capitals or not: cf., e.g., i.e., viz., vs., ed.,
eds., Dr., Mr., Mrs., Ms. and Prof. That list is the limit: any other abbreviation is taken to end a
sentence. Elsewhere, even after an opening bracket or quotation mark, the entry's spelling is used.

**Years in order.** The style's `order_years` is true or false, and false if it's left out. With it on, each
run of years in a revised chapter goes in the order of their entries, so "(Mahfouz n.d.; 1959 and 1947)"
becomes "(Mahfouz 1947; 1959 and n.d.)". A run is two or more cited years that follow one printing of the
same names, with only a comma, a semicolon or "and" between them. Those separators stay where they are, and
a repeated year stays repeated. The chapter's list of `citations` keeps the order of the text as sent.

These runs can't be put in order, and come out as they do with it off:
- one whose first year comes right after square brackets, which may hold its original date, as in "(Mahfouz
  [1950] 1959; 1947)", and would have to move;
- one whose last year would have to move, if anything between it and the next citation may be about that
  work alone. That's any word in its own clause but such asides as "see also" and "among others", any
  number in the rest of its sentence, a "p. 12" or "(12)" in the rest of its paragraph, or an "ibid." or
  "op. cit." however far on;
- one that cites namesakes whose given names show that they're different people, as Taha and Ahmad
  Husayn's do.

That rule errs toward leaving a run alone, so "Mahfouz (1959; 1947) sold 12 copies" stays too. Roman numerals,
"passim", "chapter" and "preface" count as numbers, but a date such as "in 1952" and a note mark such as "[12]"
don't. Its limit is that it reads no further: a run is put in order if its pages come before it, or in a later
paragraph with no "ibid.", or if a remark with no number follows a semicolon or the closing bracket, as in
"(Mahfouz 1959; 1947; my emphasis)". So check a sentence that depends on its order, as one with "respectively"
does. Years with anything else between them, such as "&", "or" or a page, aren't a run.

**Quotas.** A chapter has up to 1 MB of text and 2,000 references. A volume has up to 200 chapters,
10,000 references and 12 MB, and one that large takes about two seconds to review or commit. Its list
has up to 2,000 people and 10,000 names. A press has up to 500 volumes and 250 MB of chapters.

## What's proved, and what's tested

A proof covers the requests that finish. One that panics or passes a limit fails, and saves nothing.

**That a citation leads to the work that its author meant is only tested.** So is finding the citations,
with their candidates and doubts, and telling their names and years from pages and prose. REVIEWS.md has
cases where these go wrong with no query.

Proved of the bibliography:
- Each reference is in exactly one entry. Two share an entry exactly if they've been merged, and only
  the route for rulings can merge them. That no two references get one id is only tested.
- A ruling changes only the references that it names, and merges different editions only with
  `across_editions`. Merges never chain.
- No book is committed with different editions or translations in one entry, by the style and the list of
  people at the commit, unless her ruling on them had `across_editions`. Telling editions apart, and
  giving that step the printed names, are only tested.
- An entry is printed from the reference that the editor kept, and its label is made from the same
  work's family names and year. Respelling, printing and sorting are only tested.
- A name is covered exactly if one person alone has it for that chapter, or else nobody does and one alone
  has it without a chapter. The exception is a name that he has only with a rival prefix, as "Abu" is of
  "Ibn". This trusts that no two references have one id. Which names are the same by the style, and that
  exception, are only tested.
- All the names that one person covers get one spelling in the entries, and every other name gets the
  one that it has with no list. That the spelling is the `print`, with the right prefixes, is only tested.
- No two entries have the same label. The step that adds letters gives them to just the labels that
  clash. Deciding which names clash or may be one person's, adding given names and the letters'
  order are only tested.

Proved of the citations that are found:
- A citation in doubt is taken to cite a reference only if the editor chose that one from its
  candidates. No answer outlasts a change to its chapter's text. Storing her answers is only tested. That
  she can dismiss a citation that had no doubt isn't proved.
- If a word before the names is found to need her consent, as "Taha" does before the label "T. Husayn", it's
  replaced only if she answered while that was so. Other words that are taken for a given name may be
  replaced without asking.
- With `order_years` off, each citation gets the year and letter of its own reference's entry, and that
  entry's names. A year goes without names only if it continues a citation that has the same ones. The
  names may be given a prefix or a capital, and those two steps are only tested, as is which given name
  stays before them.
- With it on, only years change places, and no citation is added or lost. Each year is still its own
  entry's, and stands under the same names. Finding the runs and their namesakes is only tested, and so is
  that a year stays in its own run, and that the run ends up in order.
- A year that's found to have an original date, pages or a remark keeps its place. Finding those is only
  tested.
- Only what was found as names, given names or a year is replaced, and all other text is copied exactly,
  except that a new "n.d." may share a full stop that follows it. Added names go before the year, or
  before the original date that was found.
- What's taken as dismissed isn't rewritten as a citation. It may still be replaced as part of the next
  one's names, as the "A." of "(Mahfouz 1956b; A. Husayn 1926)" is if that label is "Ahmad Husayn 1926".
- Each label in a revised chapter's list of citations is that of exactly one entry, which has the
  reference that was cited.

Proved of a commit:
- The book can be made exactly if the review says `is_ready`, and its bibliography is the review's. It's
  ready when no two people share a name, every proposal has a ruling, no merged work needs a new one, and
  no query is open. Finding the duplicates to propose is only tested.
- No route edits or reopens a volume, or changes its list of people or the style, without raising the
  revision, and none saves a merge at any revision but the current one. A commit saves the bibliography
  and chapters that were merged at the revision which the editor approved. This trusts that a volume's id
  is never used again. Reading the chapters, rulings, list and style (with `order_years`) from the store,
  and serving the saved book, are only tested.
- No route changes another press's rows, or a volume that stays committed, and a row's contents are
  opened only for the press that owns it. This trusts sign-in and the store.

Checked at run time: the quotas.

Only tested, besides those jobs:
- that no prefix is dropped or doubled, and no author is named twice in a citation (see REVIEWS.md);
- that authors who may be one person never share a year and letter;
- which references a merge's new proposal shows, the groups of similar names, and refusing a clashing list;
- that rulings, answers and the list outlast reopening, and that a commit survives crashes and races.

These tests check that a citation leads to the work that its author meant:
- src/books.tests draws books with coauthors, namesakes, further years, pages that look like years,
  queries and works that aren't listed, and lists of people that give any name to anyone.
- src/editing.tests follows such a book on the server, through resending, ruling, answering, changing
  the style or the list, committing and reopening, and reads what comes out.
- src/whose_work.tests and src/stale_letters.tests draw unusual ways to write names, years and letters.
  Each has to be read rightly or queried. src/unusual_forms.tests tries the forms that are always queried.
- src/initials.tests and src/lineage.tests put an author beside another whom his initials or his father's
  name could be taken for.
- With `order_years` on, src/books.tests and src/editing.tests compare the years with a plain model's order.
- src/merge.tests draws longer and plainer books, and test/largest_volume.py has the largest.

## The code

src/routes/ has the handlers, state.stet the tables and their rules, and access.stet who may read
them. The rest is pure:

| Job | Modules |
|-|-|
| Names and dates | words, style, prefix_kinds, initials, lineage, persons, dates |
| What's stored | reference, volume, rulings, answers, roster |
| Duplicates | editions, duplicates, similar_names |
| The bibliography | work, prints, lent_prefixes, labels, printing, bibliography |
| Citations | prose, mentions, citations, unusual, given_names, named_before, prefixes, sentences, changes, locators, year_order, rewrite, splice |
| A whole volume | review, merge |
