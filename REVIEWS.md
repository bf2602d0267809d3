# Reviews

## 2027-01-08, of 02ef0d2
I read the server, the shared checks, and the screens for tables, stories and readers. Then I tried:
- **In scenes:** pastes with blank cells, too many rows and odd spaces; retyped and respelled names; revisions, a reload and a colleague's save under an open editor; an editor acting on an admin's account; and the button and the revise screen in Spanish.
- **On the built server:** strangers, a repeated approval, a kill and a restart, 1,000 stories on 32 rows, and 300 on 200 rows. No list or approval took over a second, and the corrections were still there after the restart.

Unless it says otherwise, each case below starts from a table with one column, "Viviendas": Jalisco 100, Coahuila 120 and Sonora 30.

### Bugs, worst first

**1. A claim that still names the old leader can be approved, if its column's capitals or accents have changed.**
- **Input.** Publish "Coahuila encabeza, con 120.", with "Coahuila encabeza" tied as highest and 120 tied to its value. Revise the table so that Jalisco is 130 and the column is "VIVIENDAS". In the story's editor, press "Change" on the claim, choose Jalisco, and save without touching the words. An editor then opens the story.
- **Right answer.** The approval is refused, with "A claim's tie has moved to another row, but its text still names the old leader". NOTES.md says that such a correction can't be approved, and that capitals and accents change nothing. It is refused if the column stays "Viviendas".
- **What it did.** It only warned that the tie would change, and the approval went through. Readers still get "Coahuila encabeza, con 120.", with no correction. The flag is gone, and the desk calls the story published and unchanged. Mending "Poblacion" to "Población" does the same.

**2. A summary that was marked by its name loses the mark when that name is retyped before saving, and the total doubles.**
- **Input.** Publish "Suman 250.", tied to the total. On the revise screen, paste the same table with one more row, "Nacional" 250, which starts out marked. Retype just that name as "República Mexicana", and save.
- **Right answer.** The row is still a summary, and nothing is flagged. NOTES.md says that "a summary stays one when just its name is retyped". It does stay one if the table was saved before the retyping.
- **What it did.** The badge went, with no message, and the row was saved as ordinary. "Approve the changed figures (1)" then published "Suman 500.", with the note "la cifra es 500, no 250". The mark is lost in the same way on a new table ("Nacional" to "Nacional 2026"), and on a row that's added by hand ("Total" to "Total 2026").

### For the owner to decide
These fall in gaps that README.md or NOTES.md names, or could be what you want. I saw each happen.

1. **Should the button take a total that has gained a row?** A release with a row "Nacional 1/" or "Total general" isn't marked as a summary, so "Suman 500." is a routine correction. The confirmation doesn't say that a row was added.
2. **Should a claim be refused whenever its words name another row and not its own?** Today that's refused only for the leader that was published, and only while that row is in the table. In both of these, the editor was only warned that the tie would change:
   - A reporter is adding a sentence to the drafted "Jalisco encabeza" when another revision puts Sonora first. They press "Keep mine" on the text, but the tie has moved to Sonora by itself. Readers get "Jalisco encabeza", with a note that says "el primer lugar es de Sonora".
   - Coahuila leaves the table, and "Coahuila encabeza." is tied again to Jalisco. Approving it clears the flag, and readers get no correction.
3. **Should a story wait for its own look if it compares figures in untied words?** With Jalisco at 130, the button published "Jalisco tiene 130, menos que Coahuila, con 120". It also turned "Subió 0.4%" into "Subió 0.0%" when the row had fallen by 0.04%.
4. **Should a reporter be able to undo a sending-back?** They discard the draft, and the button then publishes the very correction that the editor had refused. This is the second open question in NOTES.md.
5. **Does pressing "Save the draft" count as saving, if nothing was edited?** Today it doesn't. The drafted "Suman 260." went on following the table, and the button published it as "Suman 265.".
6. **Should a new leader be drafted into a sentence that already names it?** The app drafted "Jalisco encabeza, seguido de Jalisco, con 130.", ready to approve from the story's own screen.
7. **Should two people be able to tie words in one story at once?** One ties the headline "Coahuila encabeza" and saves, while the other ties a figure in the text. Both ties get the number 1. After "Keep mine", the headline is tied to that figure, and "Update from the table" turns it into "100".
8. **Should a digit behind a comma be refused?** `[[1|100]],500` is published as "100,500", and the button corrects it to "130,500", though the table says 130.
