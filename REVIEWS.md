# Reviews
The six bugs below have been fixed. The owner has since changed what's asked about in the first review's questions 1, 2 and 6, the second's question 1, and the part of its question 4 about "México". NOTES.md has those rules. For the other questions, the owner has chosen to leave things as they are.

## 2027-01-08, of 02ef0d2
I read the server, the shared checks, and the screens for tables, stories and readers. Then I tried:
- **In scenes:** pastes with blank cells, too many rows and odd spaces; retyped and respelled names; revisions, a reload and a colleague's save under an open editor; an editor acting on an admin's account; and the button and the revise screen in Spanish.
- **On the built server:** strangers, a repeated approval, a kill and a restart, 1,000 stories on 32 rows, and 300 on 200 rows. No list or approval took over a second, and the corrections were still there after the restart.

Unless it says otherwise, each case below starts from a table with one column, "Viviendas": Jalisco 100, Coahuila 120 and Sonora 30.

### Bugs, worst first

**1. A claim that still names the old leader can be approved, if its column's capitals or accents have changed.**
- **Input.** Publish "Coahuila encabeza, con 120.", with "Coahuila encabeza" tied as highest and 120 tied to its value. Revise the table so that Jalisco is 130 and the column is "VIVIENDAS". In the story's editor, press "Change" on the claim, choose Jalisco, and save without touching the words. An editor then opens the story.
- **Right answer.** The approval is refused, with "A claim's tie has moved to another row, but its text still names the old leader". NOTES.md says that such a correction can't be approved, and that capitals and accents change nothing. It is refused if the column stays "Viviendas".
- **What it did.** It only warned that the tie would change, and the approval went through. Readers still get "Coahuila encabeza, con 120.", with no correction. The flag is gone, and the desk calls the story published and unchanged. Mending "Poblacion" to "Población" does the same.

**2. A summary that was marked by its name loses the mark when that name is retyped before saving, and the total doubles.**
- **Input.** Publish "Suman 250.", tied to the total. On the revise screen, paste the same table with one more row, "Nacional" 250, which starts out marked. Retype just that name as "República Mexicana", and save.
- **Right answer.** The row is still a summary, and nothing is flagged. NOTES.md says that "a summary stays one when just its name is retyped". It does stay one if the table was saved before the retyping.
- **What it did.** The badge went, with no message, and the row was saved as ordinary. "Approve the changed figures (1)" then published "Suman 500.", with the note "la cifra es 500, no 250". The mark is lost in the same way on a new table ("Nacional" to "Nacional 2026"), and on a row that's added by hand ("Total" to "Total 2026").

### For the owner to decide
These fall in gaps that README.md or NOTES.md names, or could be what you want. I saw each happen.

1. **Should the button take a total that has gained a row?** A release with a row "Nacional 1/" or "Total general" isn't marked as a summary, so "Suman 500." is a routine correction. The confirmation doesn't say that a row was added.
2. **Should a claim be refused whenever its words name another row and not its own?** Today that's refused only for the leader that was published, and only while that row is in the table. In both of these, the editor was only warned that the tie would change:
   - A reporter is adding a sentence to the drafted "Jalisco encabeza" when another revision puts Sonora first. They press "Keep mine" on the text, but the tie has moved to Sonora by itself. Readers get "Jalisco encabeza", with a note that says "el primer lugar es de Sonora".
   - Coahuila leaves the table, and "Coahuila encabeza." is tied again to Jalisco. Approving it clears the flag, and readers get no correction.
3. **Should a story wait for its own look if it compares figures in untied words?** With Jalisco at 130, the button published "Jalisco tiene 130, menos que Coahuila, con 120". It also turned "Subió 0.4%" into "Subió 0.0%" when the row had fallen by 0.04%.
4. **Should a reporter be able to undo a sending-back?** They discard the draft, and the button then publishes the very correction that the editor had refused. This is the second open question in NOTES.md.
5. **Does pressing "Save the draft" count as saving, if nothing was edited?** Today it doesn't. The drafted "Suman 260." went on following the table, and the button published it as "Suman 265.".
6. **Should a new leader be drafted into a sentence that already names it?** The app drafted "Jalisco encabeza, seguido de Jalisco, con 130.", ready to approve from the story's own screen.
7. **Should two people be able to tie words in one story at once?** One ties the headline "Coahuila encabeza" and saves, while the other ties a figure in the text. Both ties get the number 1. After "Keep mine", the headline is tied to that figure, and "Update from the table" turns it into "100".
8. **Should a digit behind a comma be refused?** `[[1|100]],500` is published as "100,500", and the button corrects it to "130,500", though the table says 130.

## 2027-01-08, a second review, of e9c6d57
The code hasn't changed since the review above, so its two bugs are still open. I drove the built program in Chromium, and tried what that review didn't:
- **Words and cells:** names inside other words, a tie moved to another column, marks copied from elsewhere, 31 odd cells, names with line breaks, and clearing, pasting and removing around an open cell.
- **Work that's interrupted:** a revision, an approval or a deletion under unsaved typing; an editor demoted in mid-approval; and a session that ends on the revise screen.
- **The rest:** repeated and withdrawn invitations, paging through 45 stories and corrections, a phone's width, data from before ties had directions, and a data file cut short, which stops the server with a clear message. With 60 stories on 200 rows and 12 columns, the slowest step was pasting 200 new names, at about 5 seconds.

As above, a case starts from "Viviendas", with Jalisco 100, Coahuila 120 and Sonora 30, unless it says otherwise.

### Bugs, worst first

**1. A row counts as named when its letters are only part of another word or name, so a false claim is approved and a true one is refused.**
- **Input.** The rows are Morena 120, PRI 100 and PAN 30. Publish "Morena ocupa el primer lugar", all of it tied as highest. Revise PRI to 130. In the story's editor, press "Change", choose PRI, and save without touching the words. An editor then approves it.
- **Right answer.** It's refused, since the words name the old leader and not the new one, as NOTES.md says. It is refused if PAN takes the lead instead.
- **What it did.** It took "primer" for PRI, and only warned that the tie would change. Readers keep "Morena ocupa el primer lugar", with no correction, and the desk calls it published and unchanged. "Sonora encabeza, seguido de Baja California Sur" gets through in the same way when Baja California takes the lead.
- **The other way round.** Publish "El PRI ocupa el primer lugar", with just "ocupa el primer lugar" tied, and let Morena overtake it. The right correction, "Morena ocupa el primer lugar" tied to Morena, can't be approved, because it "still names the old leader".
- **Also.** The card for Morena's claim says "These words name PRI". When PAN takes the lead, the app drafts no correction, though it does if the PRI row is called PT.

**2. A claim that still names the old leader can be approved, if its tie moves to another column as well as another row.**
- **Input.** Publish "Coahuila encabeza, con 120.", tied as in the first review's bug 1. Revise Jalisco to 130, and add a column, "Viviendas 2027", with Jalisco 135, Coahuila 125 and Sonora 30. The claim is overturned. Press "Change", choose Jalisco and the new column, and save without touching the words. An editor then approves it.
- **Right answer.** It's refused. NOTES.md says so of any correction that moves an overturned claim's tie while its words name only the old leader.
- **What it did.** It only warned that the tie would change. Readers keep "Coahuila encabeza", which is false of both columns, with no correction, and the flag is gone. The same happens when "2026 p/" is replaced, unpaired, by "2026 r/". Unlike the first review's bug, this needs no change of spelling.

**3. A saved summary loses its mark if its name is cleared before it's retyped, and the total doubles.**
- **Input.** Save the table with a summary, "Nacional" 250, and publish "Suman 250.", tied to the total. On the revise screen, click that name, press Backspace or Delete, type "Todo el pais" and press Enter. Save, with nothing paired.
- **Right answer.** It's still a summary, and nothing is flagged. NOTES.md says that "a summary stays one when just its name is retyped", and it does if the same keys are pressed without the Backspace.
- **What it did.** The badge went, and the row was saved as ordinary. "Approve the changed figures (1)" then published "Suman 500.". Unlike the first review's bug 2, this happens to a mark that has been saved.

**4. A short column that's pasted into an open cell is read as one number.**
- **Input.** Sonora is 300, and "Suman 520." is published. On the revise screen, double-click Jalisco's cell and select its text. Paste three cells copied from a spreadsheet's column, 110, 120 and 300, and press "Save the table".
- **Right answer.** The numbers go in three rows, as they do if the cell isn't open, or else they're refused. NOTES.md lets spaces separate thousands, but not line breaks.
- **What it did.** Jalisco was saved as 110,120,300, with no message, and the button published "Suman 110,120,720.". It takes a few numbers, of which all but the first have three digits.

### For the owner to decide
I saw each of these happen, and none is in the list above.

1. **Should "Keep my numbers" keep my summaries' marks too?** "Norte" 150 is a saved summary. I make Jalisco 110, while a colleague saves a revision that removes Norte. After "Keep my numbers", my Norte is ordinary, and the button publishes "Suman 410." for 260.
2. **Should a figure that's marked with a claim's number get a warning?** A reporter copies `Jalisco tiene [[1|100]].` from another story into one whose tie 1 is "Coahuila encabeza". It shows as "Matches", and is published. When Jalisco becomes 110, the desk calls that harmless.
3. **Should a drafted note give a figure that the story doesn't?** "Subió 10%" is revised to 12%, and the reporter moves its tie to a newer column. Readers get "Subió 40%.", with the note "la cifra es 12%, no 10%".
4. **Should the app draft a new leader into these?** Each was ready to approve from its own screen:
   - "Jalisco encabeza, con 2000 viviendas" and "Jalisco encabeza, con 3% del total" keep Coahuila's figures, which pass for a year and for the count of rows.
   - With a row called "México", "El Estado de México encabeza" became "El Estado de Ciudad de México encabeza", and "tiene la renta más alta de México" became "tiene la renta más alta de Jalisco".
5. **Should an editor be warned of a lost row even if the draft's words differ?** A reporter saves "Coahuila lidera" for "Coahuila encabeza", and then Jalisco leaves the table. The card says so, but "Approve only if the words are still right" doesn't appear, and approving clears the flag.
6. **Should a note that was typed before a revision, and saved after it, get the warning about old notes?** The reporter is told that the text changed, but the editor gets no warning. Readers got "Suman 265.", with the note "La cifra correcta es 260.".
7. **Should tying replace all of "12 400" or "–3.0", with a dash for its minus?** With "400" selected, the first was published as "Tiene 12 12,400 viviendas". The second became "–-3.0".
8. **Should a note's quotation go on past an abbreviation?** The drafted note for "Guanajuato encabeza en EE. UU. y Canadá" quotes “Guanajuato encabeza en EE”.
9. **Should signing out erase a story's unsaved typing?** It stays in that browser's storage, which matters on a shared computer.
