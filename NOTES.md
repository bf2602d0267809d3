# Notes

## Open questions
None.

## Rules that must always hold

### Who may do what
- Anyone, signed in or not, may read the published stories and their corrections. Drafts, tables, flags and editors' comments are only for the newsroom.
- Someone who joins is a reader until they're given another role.
- A reporter may see everything in the newsroom, add and revise any table, and write stories in their own name. Only its author or an editor may change a story's draft.
- Only an editor may publish a story, approve a correction or send a draft back. An admin is an editor who also gives out roles.

### What readers can rely on
- Published wording never changes without an editor's approval and a note to readers. An editor approves only the wording, the note, the byline, the source line and the numbers that they were shown.
- Nothing is published while one of its tied statements is false of the latest table, or can't be calculated from it.
- Nothing is submitted or approved while readers would see a digit directly before or after a tied figure, in the headline or the text.
- Moving a tie never clears the flag on a claim whose tied words name only rivals.
- "Approve the changed figures" never publishes a correction that isn't routine, the same one twice, or a new figure for a total that has gained a row. Readers get the same words and note as if the story had been approved from its own screen.
- Nothing in a story's history is ever rewritten or removed, and nor are the numbers that it was checked against, or a revision's summaries and pairings.

### What is flagged
- A figure is flagged only when its rounded value changes or can't be calculated. Any other movement is harmless.
- A claim of being highest fails on a tie.
- A claim about a percent change has a *direction*, which is whether its row rose, fell or stayed level when it was tied. While the latest table says otherwise, it's overturned and can't be published, whether or not its story already is. One that has no direction, and was never approved, can't be submitted or approved until it's tied again.
- Missing data never counts as zero. One missing number in an ordinary row means that its column has no total and no highest row.
- A summary row's numbers never affect a total or a claim of being highest.
- A row that a story counted never counts as zero, or twice, whatever is marked, paired or put in its place. If any row that was ordinary when the story was last approved has gone unpaired, or is now a summary, its totals and its claims of being highest can't be calculated. They're flagged with the first such row's name, and left for a person.
- A revision that only renames, with every name paired, raises no flag and clears none.

### Typing a table
- Retyping a name, or keeping my own numbers, never turns my summary into an ordinary row.
- Whatever the window's size and however much of the grid is in view, what I type or delete after a click goes to the cell that I clicked and to no other, and a cell that I reach with the keys comes into view.

## Other rules that a user would notice

### Numbers in a table
- A table has up to 200 rows and 12 columns of numbers, and at least one ordinary row. A number has up to 14 digits and 4 decimals.
- Numbers are written as in Mexico: 12,400.5. "12,4" and "1.2E+11" are refused, and not guessed at. An ordinary, no-break or thin space can separate thousands, and so can one that's both thin and no-break, but not along with commas. A number can start with "+" or "(-)". One footnote such as "p/" is dropped from after a number or its "%", but "ND p/" is refused.
- A blank, a dash, "ND", "NA", "NS", "n.s.", "N/E", "C", "*", "..." or "…" is missing.

### The grid
- A click chooses just the cell or tick box that was pressed, a double click opens that cell, and a drag selects from the press to the release. None of them scrolls the grid, so use the wheel or Shift to select past what's in view. Scrolling with a finger chooses nothing.
- The grid stays where it is from a press until half a second after the release. If the pairings come or go meanwhile, the page scrolls round it, or leaves a gap until the next key. A column takes its new width afterward.
- Several cells that are pasted into an open cell replace what was typed there, and go in the grid as if it weren't open.

### Summaries and new rows
- Being a summary goes with a row's name, wherever a paste puts it, and through a pairing. A row that the revision before lacks, and that isn't paired, starts out as one just if it's named "Nacional", "Total", "Total nacional" or "Estados Unidos Mexicanos". A summary that's being retyped stays one even while its name is blank or another row's. But clearing or pasting over its numbers along with its name makes it another row, which goes by its name.
- A value or a percent change can be tied to a summary, but a claim that it's highest can't be calculated.
- A new row, or a summary that becomes ordinary, is just added in. A story that isn't published yet goes by the rows that are there.

### Names and pairings
- Rows and columns are found by name, so their order, capitals and accents change nothing. The app never takes a renamed one for the same one, unless a person pairs the names.
- A revision may pair a name that it loses with one that it gains: row with row, column with column, one to one. Every tie then follows, even one that's still unsaved in an open editor. Cards and drafted notes use the latest names, and no story's words change.
- If a paired name comes back, it's another row or column. An unpaired name that comes back unpaired is the same one again, and if several have gone by that name, it's the last. A pairing that gives its name to another doesn't bring it back.
- The review screen lists each pairing since the story was last approved, and each row that has since become a summary, come as one or stopped being one. A revision's page lists the same, since the revision before.

### Stories and their ties
- A story is tied to one table, which is chosen when the story is started. It has up to 200 ties and 30,000 characters, and its headline can have ties too.
- A figure is always written as the table gives it, so "12,400" can't be typed as "12400" or "12.4k". It replaces the whole of the number that's selected or at the caret.
- Halves round away from zero, and only the final figure is rounded. "Highest" compares unrounded numbers.
- A percent change can't be calculated from a start of zero or less. If every row has fallen, the one that fell least is highest.
- A draft with a digit against a figure can be saved, and the edit and review screens name the first such figure. A digit in other tied words counts, and so does one behind a character that takes no room. If a story was published with one, the desk says that it needs rewording.
- A tie that's used in several places has one card, with the worst of their outcomes, and one of each warning. These quote every place. The counts on the desk and in the preview are of places.
- Harmless movement is measured from the numbers that the story was last approved against.

### Directions
- A claim's card says its direction. Tying its words again takes the table's new one, and the editor is told, as of any changed tie. If its row can't be measured then, and the tie is otherwise the same, it keeps the old one.
- A claim has no direction if it was tied before ties had directions, or first tied while its row couldn't be measured. If that same tie was approved, it goes by the numbers that it was approved against. Otherwise its card says to tie it again, even if its story is published, or the numbers came before it was saved.

### Rivals
- For refusals, warnings and drafts alike, words name a row by any name that it has had, even one from a pairing that's been undone. A name counts only as whole words, and not inside another row's longer name, even a summary's. An ordinary row's earlier name is still that row's once a summary has it. If another ordinary row has it now, it names the claim's own row if it can, and otherwise that other one.
- A *rival* is any ordinary row but the claim's own. A claim whose words name one gets a warning, which the editor judges in a first edition, or while its tie stays. But a correction can't be submitted or approved if the tied words name a rival and not their own row, and it adds that claim, moves it to another row, or moves it to another column while it's flagged. For that refusal, a rival that has left or become a summary still counts, if both rows were in the table when the story was last approved.

### Drafted corrections
- A drafted correction follows the table, and goes away if the numbers go back. Once a person has saved it or sent it back, it changes only when someone edits it.
- The app leaves a statement for a person to reword if it's tied for highest, can't be calculated or has changed sign.
- It writes a new leader's name into a claim only if all of these hold. The headline counts as a paragraph of its own.
  - There's one new leader, and a claim about a percent change goes from one rise to another.
  - The claim's paragraph doesn't already name the new leader.
  - Nothing else in that paragraph may be about the old leader: its figure, a claim that doesn't have one of its names in the same capitals and accents, or a number that isn't tied. Years, the count of ordinary rows and the numbers in any name that the tie's own row and columns have had don't stop it.
  - Each use of the tie names the old leader just once, and names no rival. The name has to be spelled as it was tied, unless the row has been renamed. Then any one of its names will do, whatever its capitals and accents.
  - That name isn't just "México", and doesn't directly follow "el", "la", "los", "las", "al", "del" or "the", in any capitals and even outside the tied words.
  - The new leader hasn't taken the name that's in the words. Its own name fits in the story, and has no brackets or line break that would damage the tie's mark.
- When a row is gone, a statement can be flagged and still pass against the latest table alone. An editor is then warned, and may approve it as it stands, which clears the flag.

### Notes to readers
- The note is drafted in the story's language. It writes "%" after both figures of a percent change, including a fall that has become a rise. A note that a person writes takes its place, and stays as written.
- If a correction does more to the headline or the text than remove the sentences that its drafted note quotes, or replace each with one sentence, that note ends with "También se hicieron otros cambios al texto." or "Other changes were also made to the text." Moving a sentence is a change, and ties' marks, extra spaces and paragraph breaks between sentences aren't. An abbreviation such as "Sr." ends a sentence, so a person's replacement that brings one in counts as two. The line is never a note by itself, and the app's own draft never gets it.
- Changing only what the words are tied to needs an editor's approval too, but readers see no correction.

### Bylines and source lines
- A published story keeps its byline and its source line until its next correction, which takes the author's name and the table's title and source as they are then. The review screen shows them, and if they change meanwhile, the editor has to approve again.
- Where one differs from what readers last saw, the review screen and the correction's entry in the history show the old and the new, however long ago it was published.

### Routine corrections
- A correction is *routine* if all of these hold, whatever has been paired:
  - The app drafted it, and nobody has saved it or sent it back, or else that draft has been discarded.
  - It changes only figures, it's ready to approve, and its story has no other kind of flag.
  - It keeps the byline, the table's title and the source that readers have.
  - No changed total counts a row that it didn't when the story was last approved, such as a former summary. The story's own screen names those rows. A total that gains a row but keeps its figure doesn't stop it, and that row is then one that the story counted.
- On a table's latest revision, an editor gets "Approve the changed figures", with a count, while any of its stories has one. The one confirmation shows each story's changed words, note, byline and source line, and the same pairings and summaries as its own screen. Each story then gets its own entry in its history. If the table is revised before the editor confirms, or a story joins or leaves that list, nothing is published. They're shown the new list, and confirm again.

### People, approving and deleting
- An editor may invite and disable readers and reporters. Mail about accounts is in English.
- An editor may approve a draft that hasn't been sent to them, and their own story. Each approval records who gave it.
- A story can be deleted until it's published. A table can be deleted by whoever added it or by an editor, while no story uses it.
