# Notes

## Open questions
None.

## Rules that must always hold
Who may do what:
- Anyone, signed in or not, may read the published stories and their corrections. Drafts, tables, flags and editors' comments are only for the newsroom.
- Someone who joins is a reader until they're given another role.
- A reporter may see everything in the newsroom, add and revise any table, and write stories in their own name.
- Only its author or an editor may change a story's draft.
- Only an editor may publish a story, approve a correction or send a draft back. An admin is an editor who also gives out roles.

What readers can rely on:
- Published wording never changes without an editor's approval, and an editor approves only the wording, the note, the byline, the source line and the numbers that they were shown.
- "Approve the changed figures" never publishes a correction that isn't routine, or the same one twice. Readers get the same words and note as if the story had been approved from its own screen.
- That button never publishes a new figure for a total that has gained a row.
- Nothing is published while one of its tied statements is false of the latest table, or can't be calculated from it.
- Moving a tie never clears the flag on a claim whose tied words name only rivals.
- A claim that was tied to a rise is never published unless its row rises in the latest table.
- A claim about a percent change that has no direction, and was never approved, can't be submitted or approved until it's tied again.
- Nothing is submitted or approved while readers would see a digit directly before or after a tied figure, in the headline or the text.
- Every change to published wording comes with a note to readers.
- Nothing in a story's history is ever rewritten or removed, and nor are the numbers that it was checked against, or a revision's marks and pairings.

What is flagged:
- A figure is flagged only when its rounded value changes or can't be calculated. Any other movement is harmless.
- A claim of being highest fails on a tie.
- A claim about a percent change remembers whether its row rose, fell or stayed level when it was tied. It's overturned while the latest table says otherwise, whether or not its story is published.
- Missing data never counts as zero. One missing number in an ordinary row means that its column has no total and no highest row.
- A summary row's numbers never affect a total or a claim of being highest.
- Retyping a name, or keeping my own numbers, never turns my summary into an ordinary row.
- A revision that only renames, with every name paired, raises no flag and clears none.
- Marking or pairing never makes a row that a story counted count as zero, or twice.
- A row that has gone never counts as zero, whatever comes in its place. If any row that was ordinary when a story was last approved has gone unpaired, or is now a summary, the story's totals and its claims of being highest can't be calculated. They're flagged with the first such row's name, and left for a person.

In the grid, whatever the window's size and however much of the grid is in view:
- What I type or delete after a click goes to the cell that I clicked, and to no other.
- A cell that I reach with the keys comes into view.

## Other rules that a user would notice
- Headlines can have ties too. A figure is always written as the table gives it, so "12,400" can't be typed as "12400" or "12.4k". It replaces the whole of the number that's selected or at the caret.
- A draft with a digit against a figure can be saved, and the edit and review screens name the first such figure. A digit in another mark counts, and so does one behind a character that takes no room. A story that was published with one stays as it is for readers, and the desk says that it needs rewording.
- A claim whose words name another ordinary row gets a warning. In a first edition, or while its tie stays, the editor judges it. Words name a row by any name that it has had, even one from a pairing that's been undone.
- For refusals, warnings and drafts alike, a name counts only as whole words, and not inside another row's longer name, even a summary's.
- An ordinary row's earlier name is still that row's in a claim's words, even once a summary has it. If another ordinary row has it now, it names the claim's own row if it can, and otherwise that other one.
- A tie that's used in several places has one card, with the worst of their outcomes, and one of each warning. These quote every place. The counts on the desk and in the preview are of places.
- A story is tied to one table, which is chosen when the story is started.
- Rows and columns are found by name, so their order, capitals and accents change nothing. The app never takes a renamed one for the same one, unless a person pairs the names.
- A revision may pair a name that it loses with one that it gains: row with row, column with column, one to one. Every tie then follows, even one that's still unsaved in an open editor. Cards and drafted notes use the latest names, and no story's words change.
- If a paired name comes back, it's another row or column. An unpaired name that comes back unpaired is the same one again, and if several have gone by that name, it's the last. A pairing that gives its name to another doesn't bring it back.
- The review screen lists each pairing since the story was last approved, and each row whose mark differs from then, including a new summary. A revision's page lists the same, since the revision before.
- A new row is just added in. A story that isn't published yet goes by the rows that are there.
- Numbers are written as in Mexico: 12,400.5. "12,4" and "1.2E+11" are refused, and not guessed at. A blank, a dash, "ND", "NA", "NS", "n.s.", "N/E", "C", "*", "..." or "…" is missing.
- In a cell, an ordinary, no-break or thin space can separate thousands, and so can one that's both thin and no-break, but not along with commas. A number can start with "+" or "(-)". One footnote such as "p/" is dropped from after a number or its "%", but "ND p/" is refused.
- A click chooses just the cell or tick box that was pressed, a double click opens that cell, and a drag selects from the press to the release. None of them scrolls the grid, so use the wheel or Shift to select past what's in view. Scrolling with a finger chooses nothing.
- The grid stays where it is from a press until half a second after the release. If the pairings come or go meanwhile, the page scrolls round it, or leaves a gap until the next key. A column takes its new width afterward.
- Several cells that are pasted into an open cell replace what was typed there, and go in the grid as if it weren't open.
- A table has up to 200 rows and 12 columns of numbers. A number has up to 14 digits and 4 decimals.
- Totals and rankings are of the ordinary rows, and a table needs at least one. A value or a percent change can be tied to a summary, but a claim that it's highest can't be calculated. A summary that becomes ordinary is just added in.
- A new row named "Nacional", "Total", "Total nacional" or "Estados Unidos Mexicanos" starts out marked. A row is new if the revision before lacks its name and it isn't paired. Any other keeps its mark, wherever a paste puts it.
- A summary keeps its mark while its name is blank or another row's. Clearing or pasting over its numbers along with its name makes it another row, which goes by its name.
- Halves round away from zero, and only the final figure is rounded. "Highest" compares unrounded numbers.
- A percent change can't be calculated from a start of zero or less. If every row has fallen, the one that fell least is highest, but the app only drafts a new leader from one rise to another.
- A drafted correction follows the table, and goes away if the numbers go back. Once a person has saved it or sent it back, it changes only when someone edits it.
- The app leaves a statement for a person to reword if it's tied for highest, can't be calculated or has changed sign. It puts a new leader's name in a claim only if the old name is plainly in its words, and nothing else in that paragraph may be about the old leader: its figure, a claim that doesn't name it, or a number that isn't tied. Years, the count of ordinary rows and the numbers in any name that the tie's own row and columns have had don't stop it. It also leaves a name whose brackets or line break would damage the tie's mark.
- A claim is also left for a person if the old name directly follows "el", "la", "los", "las", "al", "del" or "the", in any capitals and even outside the tied words. So it is if that name is just "México", or if the claim's paragraph already names the new leader. The headline is a paragraph of its own.
- Once a row has been renamed, a new leader's name can replace any one of its names in a claim, whatever its capitals and accents. Words that use two of them are left for a person, and so are words whose name is now the new leader's.
- A correction can't be submitted or approved if it ties a claim to a row that it wasn't published with, and the tied words name a rival and not that row, whatever the column. That includes a claim that the correction adds, and a flagged one that keeps its row while its column moves.
- A rival is any other ordinary row. For that refusal, one that has left or become a summary still counts, if both rows were in the table when the story was last approved.
- The note to readers is drafted in the story's language. A note that a person writes takes its place, and stays as written.
- A drafted note writes "%" after both figures of a percent change, including a fall that has become a rise. Words that it quotes stay as the story had them.
- If a correction does more to the headline or the text than remove the sentences that its drafted note quotes, or replace each with one sentence, that note ends with "También se hicieron otros cambios al texto." or "Other changes were also made to the text." The line is never a note by itself, and the app's own draft never gets it.
- For that line, moving a sentence is a change, and marks, extra spaces and paragraph breaks between sentences aren't. An abbreviation such as "Sr." ends a sentence, so a person's replacement that brings one in counts as two.
- Changing only what the words are tied to needs an editor's approval too, but readers see no correction.
- A claim's card says its direction. Tying its words again takes the table's new one, and the editor is told, as of any changed tie. If its row can't be measured then, and the tie is otherwise the same, it keeps the old one.
- A claim has no direction if it was tied before ties had directions, or first tied while its row couldn't be measured. If that same tie was approved, it goes by the numbers that it was approved against. Otherwise its card says to tie it again, even if its story is published, or the numbers came before it was saved.
- When a row is gone, a statement can be flagged and still pass against the latest table alone. An editor is then warned, and may approve it as it stands, which clears the flag.
- Harmless movement is measured from the numbers that the story was last approved against.
- A story has up to 200 ties and 30,000 characters.
- A published story keeps its byline and its source line until its next correction, which takes the author's name and the table's title and source as they are then. The review screen shows them, and if they change meanwhile, the editor has to approve again.
- Where a correction changes the byline, the table's title or the source, its entry in the history shows the old and the new, however long ago it was published. The review screen marks the same differences. The old ones are those that readers last saw.
- A correction is routine if the app drafted it, it changes only figures, it's ready to approve, and nobody has saved it or sent it back. Its story has no other kind of flag, and it keeps the byline, the table's title and the source that readers have.
- Nor is a correction routine if a changed total counts a row that it didn't count when the story was last approved, such as a former summary. The story's own screen names those rows. A total that gains a row but keeps its figure doesn't stop the button, and that row is then one that the story counted.
- A correction that was sent back may be routine again once its draft is discarded.
- On a table's latest revision, an editor gets "Approve the changed figures", with a count, while any of its stories has a routine correction. The one confirmation shows each story's changed words, note, byline and source line, and the same pairings and changed marks as its own screen. A pairing doesn't stop a correction being routine. Each story then gets its own entry in its history.
- If the table is revised before the editor confirms, or a story joins or leaves that list, nothing is published. They're shown the new list, and confirm again.
- Readers aren't warned while a correction waits, so a false statement stays up until an editor acts.
- An editor may invite and disable readers and reporters. Mail about accounts is in English.
- An editor may approve a draft that hasn't been sent to them, and their own story. Each approval records who gave it.
- A story can be deleted until it's published. A table can be deleted by whoever added it or by an editor, while no story uses it.
