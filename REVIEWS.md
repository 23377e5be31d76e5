# Reviews

## 2027-01-08, at bb457dd

Tried on the built server:
- some 350 hand-written citations, names, editions and lists of people, with `order_years` on and off;
- about 5,800 random books, looking only for failed requests. None panicked. About 1,600 stopped before the
  commit, since the test's own ruling named only part of a merged work;
- a stranger, bad requests, a repeated commit, two commits racing a change of style, and a restart after a kill;
- 200 chapters with 10,000 references (2 s to review or commit), and 10,000 works by one author (4 s).

Nothing was wrong with access, storage or speed. The bugs are all in how citations are read and rewritten.

### Bugs, worst first

The style ignores "al-" and "el-", and prints "Mahfouz" for "Mahfuz". `order_years` is off unless it's mentioned.
Each result is the committed text. "Rule" means one in NOTES.md.

**1. A name with "ibn" or "b." is given to another author's work, with no query.**
- Input: the chapter lists "al-Ghazali, Muhammad" (1970, Ihya) and "al-Ghazali, Ahmad ibn Muhammad" (1970,
  Sawanih), and has `Ahmad ibn Muhammad al-Ghazali (1970, 12) says so.` Chapter 2 lists "al-Ghazali, Muhammad"
  (1970, Munqidh).
- Right: it cites Sawanih, whose author it names exactly as he's listed, or else she's asked (SPEC.md, rule 2).
- Seen: the review is ready at once. The text becomes `Ahmad ibn Muhammad al-Ghazali (1970a, 12)`, and its
  `citations` has the Ihya, "Muhammad al-Ghazali 1970a". Sawanih is `uncited`.
- Likewise with "Ahmad b. Muhammad". And `Muhammad b. Abd al-Wahhab (1967, 12)` goes to "Abd al-Wahhab,
  Muhammad", where "Ibn Abd al-Wahhab, Muhammad" has that year too.

**2. A further letter after some pages isn't seen, and then leads to the wrong work.**
- Input: the chapter lists "Mahfuz, Naguib" for 1957a (Sugar Street) and 1957b (Palace of Desire), so the letters
  swap. It has `(Mahfuz 1957a, chapter 3; b, chapter 4) and (Mahfuz 1957b)`.
- Right: a query about "b". NOTES.md says that she's asked if a listed letter has pages before it, and she is
  with "chap. 3".
- Seen: no query, nothing `uncited`, and `(Mahfouz 1957b, chapter 3; b, chapter 4) and (Mahfouz 1957a)`. Chapter 4
  of Palace of Desire now reads as Sugar Street's.
- Likewise `(Mahfuz 1957a, II, 3; b, 14)`, and after "§3", "vols. 1–2", "12 et seq." or "12—14".

**3. With `order_years`, pages or an original date go to another work.**
- Input: the chapter lists "Mahfouz, Naguib" for 1947 and 1959, and has
  `Mahfouz (1959; 1947), especially pp. 12–14, says so.`
- Right: it stays, as it does with "esp." (rule 10, and README.md's "a page just after the clause").
- Seen: `Mahfouz (1947; 1959), especially pp. 12–14, says so.`, with no query. The pages now follow 1959.
- Likewise after the bracket: ", sec. 3", ", chs. 2–3", ", vols. 2–3", ", at p. 12" and "—p. 12". And
  `(Mahfouz 1959; 1947; especially 12–14)`.
- With "Ibn Khaldun" listed for 1951 and 1967, `Ibn Khaldun ([c. 1377] 1967; 1951)` has two `no_names` queries.
  Answered rightly, it becomes `Ibn Khaldun ([c. 1377] Ibn Khaldun 1951; 1967)`, so the original date is the other
  work's. So with "[987]", "[1377?]" and "[779/1377]".

**4. Ordinary text is changed as if it were a citation, with no query.** Each should stay, or be queried (rule 3).
- The chapter lists "Husayn, Ibrahim" (1926), and chapter 2 "Husayn, Taha" (1926).
  `It began after World War I. Husayn (1926) says so.` becomes `It began after World War Ibrahim Husayn (1926) says
  so.` The numeral and the end of the sentence are lost.
- The chapter lists "March, Andrew" (2009), and chapter 2 another work of his from that year.
  `(interview, 3 March 2009)` becomes `(interview, 3 March 2009a)`. With "Winter, Michael",
  `(Middle East Report, Winter 1992)` gets a letter too. Outside brackets, "In March 2009 it" is queried.
- The chapter lists "Said, E." for 1978 and 2000, and chapter 2 another work of his from 2000.
  `(Said 1978; 2000 copies were printed)` becomes `(Said 1978; 2000b copies were printed)`.

**5. A name is printed twice.** Each should stay as written, since it already has the label's names (rule 3).
- The chapter lists "Ziadeh, May" (1922), and chapter 2 "Ziadeh, Nicola" (1922). `May Ziadeh (1922, 12)` becomes
  `May May Ziadeh (1922, 12)`, with no query.
- With "Grunebaum, Gustave von" and such a namesake: `Gustave von Gustave von Grunebaum (1953, 12)`, with no query.
- With "al-Tabari, Muhammad ibn Jarir" and such a namesake, `Muhammad ibn Jarir al-Tabari (1879, 12)` is a
  `more_names` query. Choosing the work gives `Muhammad ibn Jarir Muhammad ibn Jarir al-Tabari (1879, 12)`.
- With the author "United Nations Development Programme (UNDP)", `(United Nations Development Programme (UNDP) 2002,
  12)` is a `no_names` query. Choosing the work prints the whole name again before "2002". So with the author
  "Adonis [Ali Ahmad Said]".

**6. A sentence that ends in "n.d." loses its full stop when the year gets a letter.**
- Input: the chapter lists "Said, E." (n.d.), and chapter 2 another undated work of his, whose title comes first.
  The text is `It is so, says Said n.d.¹ Next is here.`
- Right: `Said n.d.-b.¹ Next`, since NOTES.md has "n.d." share its full stop with a sentence that it ends.
- Seen: `Said n.d.-b¹ Next`. Likewise before a quotation mark or an opening bracket, as in `See Said n.d. "Next" is`.

### For the owner to decide

These may be deliberate, but each could hurt. The first four need `order_years`, and raise no query.
- **Should a run stay if the prose depends on its order?** `(Mahfouz 1959; 1947). “A quotation” (ibid., 12).` is
  put in order, so "ibid., 12" then follows 1959. Years before "respectively" swap too, as README.md warns, and so
  do those of `(p. 12 of Mahfouz 1959; 1947)`.
- **Is a remark after a semicolon the last year's?** `(Mahfouz 1959; 1947; my emphasis)` is put in order, and so is
  `(Mahfouz 1959; 1947 trans. Le Gassick)`.
- **Are Hasan and Husayn Ali different authors in a run?** They're taken for one, as are Umar and Amr. With Samira
  Ali (1980) and Samir Ali (1990), `(Ali 1980; 1990)` becomes `(Ali 1990; 1980)`.
- **Should "1377/1958" sort as 1958?** It comes before 1947 in the bibliography, and so in a run.
- **Should more forms of a letter be queried?** README.md says that unlisted forms are left. So `(Mahfuz 1957a, *b*)`,
  `(Mahfuz 1957a, 57b)`, `(Mahfuz 1957أ)` and `(Mahfuz 1957ᵃ)` keep a letter that may now be another work's, with no
  query. `uncited` shows nothing if the work is also cited elsewhere.
- **Should choosing a work keep what's closed up to its year?** `(Mahfouz 1947ff.)` is `ambiguous`, and her choice
  makes it `(Mahfouz 1947.)`.
- **Should an author with a slash be citable?** `(UNDP/AFESD 2002, 12)` is `not_listed`, though it's listed just so.
  If she dismisses it, it misses its letter.
- **Should a subtitle count only after a colon?** "Palace Walk" is proposed with "Palace Walk: A Novel", but not with
  "Palace Walk. A Novel" or "Palace Walk (Bayn al-Qasrayn)". One book then gets several entries and letters.
- **Should a given name's prefix be ignored for sorting?** "Salih, al-Tayyib" comes before "Salih, Badr".
