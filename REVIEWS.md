# Reviews

Bugs 1, 2, 3, 7 and 8 below have since been fixed, and so has the "ibn Jarir" of bug 5. The others are still open.
A run now stays before an "ibid." or a remark with no comma, and the other questions for the owner are settled as
the program stands.

## 2027-01-08, at bb457dd

Tried on the built server:
- some 350 hand-written citations, names, editions and lists of people, with `order_years` on and off;
- about 5,800 random books, looking only for failed requests. None panicked. About 1,600 stopped before the
  commit, since the test's own ruling named only part of a merged work;
- a stranger, bad requests, a repeated commit, two commits racing a change of style, and a restart after a kill;
- 200 chapters with 10,000 references (2 s to review or commit), and 10,000 works by one author (4 s).

Nothing was wrong with access, storage or speed. The bugs are all in how citations are read and rewritten.

### Bugs, worst first

The style ignores "al-" and "el-", and prints "Mahfouz" for "Mahfuz". `order_years` is off unless it's mentioned.
Each result is the committed text. "Rule" means one in NOTES.md.

**1. A name with "ibn" or "b." is given to another author's work, with no query.**
- Input: the chapter lists "al-Ghazali, Muhammad" (1970, Ihya) and "al-Ghazali, Ahmad ibn Muhammad" (1970,
  Sawanih), and has `Ahmad ibn Muhammad al-Ghazali (1970, 12) says so.` Chapter 2 lists "al-Ghazali, Muhammad"
  (1970, Munqidh).
- Right: it cites Sawanih, whose author it names exactly as he's listed, or else she's asked (SPEC.md, rule 2).
- Seen: the review is ready at once. The text becomes `Ahmad ibn Muhammad al-Ghazali (1970a, 12)`, and its
  `citations` has the Ihya, "Muhammad al-Ghazali 1970a". Sawanih is `uncited`.
- Likewise with "Ahmad b. Muhammad". And `Muhammad b. Abd al-Wahhab (1967, 12)` goes to "Abd al-Wahhab,
  Muhammad", where "Ibn Abd al-Wahhab, Muhammad" has that year too.

**2. A further letter after some pages isn't seen, and then leads to the wrong work.**
- Input: the chapter lists "Mahfuz, Naguib" for 1957a (Sugar Street) and 1957b (Palace of Desire), so the letters
  swap. It has `(Mahfuz 1957a, chapter 3; b, chapter 4) and (Mahfuz 1957b)`.
- Right: a query about "b". NOTES.md says that she's asked if a listed letter has pages before it, and she is
  with "chap. 3".
- Seen: no query, nothing `uncited`, and `(Mahfouz 1957b, chapter 3; b, chapter 4) and (Mahfouz 1957a)`. Chapter 4
  of Palace of Desire now reads as Sugar Street's.
- Likewise `(Mahfuz 1957a, II, 3; b, 14)`, and after "§3", "vols. 1–2", "12 et seq." or "12—14".

**3. With `order_years`, pages or an original date go to another work.**
- Input: the chapter lists "Mahfouz, Naguib" for 1947 and 1959, and has
  `Mahfouz (1959; 1947), especially pp. 12–14, says so.`
- Right: it stays, as it does with "esp." (rule 10, and README.md's "a page just after the clause").
- Seen: `Mahfouz (1947; 1959), especially pp. 12–14, says so.`, with no query. The pages now follow 1959.
- Likewise after the bracket: ", sec. 3", ", chs. 2–3", ", vols. 2–3", ", at p. 12" and "—p. 12". And
  `(Mahfouz 1959; 1947; especially 12–14)`.
- With "Ibn Khaldun" listed for 1951 and 1967, `Ibn Khaldun ([c. 1377] 1967; 1951)` has two `no_names` queries.
  Answered rightly, it becomes `Ibn Khaldun ([c. 1377] Ibn Khaldun 1951; 1967)`, so the original date is the other
  work's. So with "[987]", "[1377?]" and "[779/1377]".

**4. Ordinary text is changed as if it were a citation, with no query.** Each should stay, or be queried (rule 3).
- The chapter lists "Husayn, Ibrahim" (1926), and chapter 2 "Husayn, Taha" (1926).
  `It began after World War I. Husayn (1926) says so.` becomes `It began after World War Ibrahim Husayn (1926) says
  so.` The numeral and the end of the sentence are lost.
- The chapter lists "March, Andrew" (2009), and chapter 2 another work of his from that year.
  `(interview, 3 March 2009)` becomes `(interview, 3 March 2009a)`. With "Winter, Michael",
  `(Middle East Report, Winter 1992)` gets a letter too. Outside brackets, "In March 2009 it" is queried.
- The chapter lists "Said, E." for 1978 and 2000, and chapter 2 another work of his from 2000.
  `(Said 1978; 2000 copies were printed)` becomes `(Said 1978; 2000b copies were printed)`.

**5. A name is printed twice.** Each should stay as written, since it already has the label's names (rule 3).
- The chapter lists "Ziadeh, May" (1922), and chapter 2 "Ziadeh, Nicola" (1922). `May Ziadeh (1922, 12)` becomes
  `May May Ziadeh (1922, 12)`, with no query.
- With "Grunebaum, Gustave von" and such a namesake: `Gustave von Gustave von Grunebaum (1953, 12)`, with no query.
- With "al-Tabari, Muhammad ibn Jarir" and such a namesake, `Muhammad ibn Jarir al-Tabari (1879, 12)` is a
  `more_names` query. Choosing the work gives `Muhammad ibn Jarir Muhammad ibn Jarir al-Tabari (1879, 12)`.
- With the author "United Nations Development Programme (UNDP)", `(United Nations Development Programme (UNDP) 2002,
  12)` is a `no_names` query. Choosing the work prints the whole name again before "2002". So with the author
  "Adonis [Ali Ahmad Said]".

**6. A sentence that ends in "n.d." loses its full stop when the year gets a letter.**
- Input: the chapter lists "Said, E." (n.d.), and chapter 2 another undated work of his, whose title comes first.
  The text is `It is so, says Said n.d.¹ Next is here.`
- Right: `Said n.d.-b.¹ Next`, since NOTES.md has "n.d." share its full stop with a sentence that it ends.
- Seen: `Said n.d.-b¹ Next`. Likewise before a quotation mark or an opening bracket, as in `See Said n.d. "Next" is`.

### For the owner to decide

These may be deliberate, but each could hurt. The first four need `order_years`, and raise no query.
- **Should a run stay if the prose depends on its order?** `(Mahfouz 1959; 1947). “A quotation” (ibid., 12).` is
  put in order, so "ibid., 12" then follows 1959. Years before "respectively" swap too, as README.md warns, and so
  do those of `(p. 12 of Mahfouz 1959; 1947)`.
- **Is a remark after a semicolon the last year's?** `(Mahfouz 1959; 1947; my emphasis)` is put in order, and so is
  `(Mahfouz 1959; 1947 trans. Le Gassick)`.
- **Are Hasan and Husayn Ali different authors in a run?** They're taken for one, as are Umar and Amr. With Samira
  Ali (1980) and Samir Ali (1990), `(Ali 1980; 1990)` becomes `(Ali 1990; 1980)`.
- **Should "1377/1958" sort as 1958?** It comes before 1947 in the bibliography, and so in a run.
- **Should more forms of a letter be queried?** README.md says that unlisted forms are left. So `(Mahfuz 1957a, *b*)`,
  `(Mahfuz 1957a, 57b)`, `(Mahfuz 1957أ)` and `(Mahfuz 1957ᵃ)` keep a letter that may now be another work's, with no
  query. `uncited` shows nothing if the work is also cited elsewhere.
- **Should choosing a work keep what's closed up to its year?** `(Mahfouz 1947ff.)` is `ambiguous`, and her choice
  makes it `(Mahfouz 1947.)`.
- **Should an author with a slash be citable?** `(UNDP/AFESD 2002, 12)` is `not_listed`, though it's listed just so.
  If she dismisses it, it misses its letter.
- **Should a subtitle count only after a colon?** "Palace Walk" is proposed with "Palace Walk: A Novel", but not with
  "Palace Walk. A Novel" or "Palace Walk (Bayn al-Qasrayn)". One book then gets several entries and letters.
- **Should a given name's prefix be ignored for sorting?** "Salih, al-Tayyib" comes before "Salih, Badr".

## 2027-01-08, at f02032e

The code is as it was for the review above, whose bugs are still open. This one looked mostly at the style and the
bibliography. Tried on the built server:
- about 90 hand-written books, with unusual equivalents and prefixes, several transliterations and Arabic script,
  headings and line ends, a reference list inside a chapter, and chapters resent after rulings and answers;
- resending a chapter of 1 MB with 2,000 references, and a press with 22 volumes of 10,000 references each: a
  commit, a restart, reopening, deleting, leaving and joining again. All were right, and each took under a second.

### Bugs, worst first

The numbers go on from those above. Unless another style is given, it ignores "al-" and "el-" and has no
equivalents. Each result is the committed book, and the review was ready at once, with no query or proposal, unless
one is mentioned. "Rule" means one in NOTES.md.

**7. An initial and a family name are read as another author's name.**
- Input: the chapter lists "Saʿd, Ahmad", "Saʿd, Mona" and "Asad, Talal", each for 1993, and has
  `It is so (A. Saʿd 1993, 12; M. Saʿd 1993, 4; Asad 1993, 7).`
- Right: the first is `Ahmad Saʿd 1993, 12`, the work that was cited (SPEC.md, rule 2).
- Seen: `(Asad 1993, 12; Mona Saʿd 1993, 4; Asad 1993, 7)`. Page 12 is now Talal Asad's, and Ahmad's work is `uncited`.
- Likewise "S. Alam" becomes "Salam", and "M. Akram" "Makram". If Salam is listed only for another year,
  `(S. Alam 1993, 12)` is `not_listed` with no candidates, though it's listed.

**8. An ignored prefix is dropped, or replaced by another, if an earlier entry's name has one too.**
- Input: the style ignores "al-", "el-", "Ibn" and "Abu". Chapter 1 lists "Ibn Arabi" (1946). Chapter 2 lists
  "Ibn al-Arabi" (1911), and has `(Ibn al-Arabi 1911, 12)`.
- Right: "al-" is still printed, in the entry and the citation (SPEC.md, rule 5).
- Seen: `Ibn Arabi. 1911.` and `(Ibn Arabi 1911, 12)`.
- Likewise "Ibn al-Jawzi" becomes "al-Jawzi" after a chapter that has that form. With "de" and "la" ignored, "de La
  Roque, Jean" becomes "La Roque, Jean".
- With "Abu Dawud" (1950) in chapter 1 and "Ibn Dawud" (1932) in chapter 2, the second man's book is given to the
  first: `Abu Dawud. 1932. Zahra.` and `(Abu Dawud 1932, 12)`.

**9. A heading on the line before a citation is deleted.**
- Input: the chapter lists "Husayn, Taha" (1926), and chapter 2 "Husayn, Ahmad" (1926). The text is
  `Taha Husayn Reconsidered\nHusayn (1926, 12) says so.`, where `\n` is one line break.
- Right: the heading and the break stay, or she's asked (rule 3).
- Seen: the whole text is `Taha Husayn (1926, 12) says so.`
- Likewise with `\r\n`, `\r\r` or U+2029 between them. The table row `Taha Husayn\tCairo\tHusayn 1926, 12` becomes
  `Taha Husayn 1926, 12`. It needs no namesake if the list of people prints him as the whole name "Taha Husayn".

**10. An equivalent for part of a name garbles the names that have it.** Each style is accepted. Each name should
come out in a spelling that an author or the press gave, with no prefix doubled (rule 5), or else the style be refused.
- `{"spellings": ["Abd", "Abdel", "Abdul"]}`, with "Abdel-Malek, Anouar" in chapter 1 and "Abd al-Malek, Anouar" in
  chapter 2. Both entries and both citations have `Abdel-al-Malek`, even if the list of people prints "Abdel-Malek".
- `{"print": "Abd al-", "spellings": ["Abdel"]}` prints "Abdel Nasser" as `Abd al- Nasser`, and "Abd al-Raziq" as
  `Abd al--Raziq`. `{"print": "al-", "spellings": ["el-"]}` gives `al--Hakim` and `al--Jabarti`.
- `{"print": "ibn", "spellings": ["bin", "b."]}` prints "al-Tabari, Muhammad b. Jarir" as `Muhammad ibn. Jarir`, and
  "Lewis, B." as `Lewis, ibn.`

**11. Plain duplicates aren't proposed, so one work gets two entries.** Each pair is in two chapters, with all else
the same, and should be proposed.
- The titles "al-Muqaddima" and "al-Muqaddimah", "al-Sukkariyya" and "al-Sukkarīyah", "Rihla" and "Riḥlah", or
  "al-Liss wa-l-kilab" and "al-Liṣṣ wa-al-kilāb". These are the two usual transliterations, and NOTES.md says that
  articles, vowels and a slip or two don't count. The last pair came out as Mahfouz 1961a and 1961b.
- "ᶜAbduh" (U+1D9C) and "ʿAbduh", though README.md says that ayn never counts. The first is sorted under C, and they
  aren't in `similar_names`. "ˤAbduh" (U+02E4) and "ʕAbduh" (U+0295) don't match "Abduh" either, and came last.
- "Abdel Nasser" and "Abd al-Nasser", though the style has `{"spellings": ["Abd al-", "Abdel"]}`.
- "Abou Zeid" and "Abu Zeid" are proposed if the style prints "Abu" for "Abou". Once it also prints "Abu Zayd" for "Abu
  Zeid", they aren't, and come out as `Abu Zeid 1990b` and `Abu Zayd 1990a`. The first is a spelling that it replaces.

**12. More given names are printed twice** (rule 3, and compare bug 5).
- The chapter lists "حسين, طه" (1926), and chapter 2 a namesake of that year. In `قال طه حسين (1926، 12) ذلك` the
  given name is doubled: `طه طه حسين`. It should stay as written.
- The chapter lists "Salih, al-Tayyib" and "Salih, Ahmad" for 1966. `T. Salih 1966` is `ambiguous`, and choosing the
  first gives `T. al-Tayyib Salih 1966`. The initial should give way.

### For the owner to decide

- **Should an initial be enough to make two names one person?** With "El-Said, E." in chapter 1 and "Said, E." in
  chapter 2, `Edward Said (1978)` becomes `Edward El-Said (1978)`. Nothing is in `similar_names`.
- **Should spellings that are only compared be respelled?** README.md offers those so that Edward Said keeps his. But
  if an earlier chapter has "Saeed, E." and his has "Said, E.", he's `Edward Saeed (1978)`.
- **Should she be asked again when a decision of hers lapses?** If she dismisses a citation that had no doubt, as
  "3 March 2009" in bug 4, and then adds a sentence or mends that reference's title, it's rewritten with no query. If
  she merges a pair that wasn't proposed, and then adds a place to the kept one, it's two entries with no proposal.
- **Should a family name of two words be `ambiguous`, as a whole name is?** With "Husayn, Taha" and "Taha Husayn,
  Suzanne" listed for 1979, `Taha Husayn (1979, 12)` is Suzanne's, with no query.
- **Should a word that only sounds like the given name give way?** With "Rihani, Amin" and a namesake,
  `In Yemen Rihani (1924, 12)` is `more_names`, and her choice gives `In Amin Rihani`. "In Cairo" has the same query,
  and stays.
- **Should a citation inside a quotation be rewritten?** `Allen writes, “as Mahfuz (1957a) shows”` becomes
  `“as Mahfouz (1957b) shows”`, with no query.
- **Should a book's volumes be sorted by number?** Volumes 2, 10 and 1 of one title and year stay in the order that
  they were sent, as 1953a, 1953b and 1953c.
- **Should "Al-e Ahmad" be sorted under E?** It is, when "al-" is ignored.
