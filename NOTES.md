# Notes

## Open questions
- **May the editor merge different editions by hand?** SPEC.md only says "never automatically". For
  now she may, but her ruling has to say so outright.
- **Is another publisher in the same year another edition?** "AUC Press" and "American University in
  Cairo Press" can't be told from two publishers. For now the pair is proposed, with the difference
  named, and the editor decides.
- **Do several people at the press need their own logins?** For now one account is one press, with
  one house style.

## Rules that must always hold
1. Every rewritten citation identifies exactly one entry in the bibliography.
2. That entry is the work that the chapter's author cited. Where that's in doubt, the editor is
   asked, and the merge waits for her answer.
3. Page numbers, and all else in a chapter but a citation's names and year, stay as they were.
4. No references are merged unless the editor says so, and different editions or translations only
   if she says so knowing that they differ.
5. A name prefix that's ignored for sorting is still printed in full.
6. What's committed is what the editor reviewed, and it stays so until she reopens the volume.
7. Nobody sees or changes another press's work.
