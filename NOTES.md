# Notes

There are no open questions about the spec. In these rules, "I" is the clerk.

## Rules that must always hold

### Trays, postage and labels
1. Every piece lands in exactly one tray.
2. No tray is filled past its depth.
3. A piece gets a discount only if its group meets my minimum, and then it always gets it. Each row and each label shows the group and the rate that its pieces have earned.
4. The labels are numbered from 1 with no gaps, one for each tray.
5. With no warning showing, a labels file that can be read holds just the labels for the sheet on the screen.

### Near misses
6. What I'm told of a top-up is what happens. The pieces that I'm told to add are the ones that were priced, and the ones that `+` or `*` adds. The wider group fares as I'm told it would. The saving is exactly what the whole mailing's postage drops by, after paying for the extra pieces and for what the wider group loses.
7. A region where some additions to its listed codes would pay has a near miss listed.
8. In every region, `*` saves at least as much as its first near miss alone, and as all of them together.
9. `*` only adds pieces, and only to codes that a listed near miss names. It changes no rate, minimum or size, and one `u` gives back just the sheet that I had before it.

### Importing
10. Every row of a list that has anything in it is either counted once, under its own code, or shown to me as left out. Every line that has anything in it is the first line, is counted as a row of its own, or is named in the preview, alone or within a range.
11. An import gives just the pieces, trays and postage that its preview showed. Until I choose, nothing changes.

### Files
12. My work isn't lost without my being told. After each key, the sheet's file holds the sheet on the screen, or the screen says NOT SAVED. However the program ends, my edits are in that file or in the spare that the screen named, unless the screen said that neither could be written. Another run can't freeze mine, or keep my edits out of a spare.
13. Keeping my work never destroys anyone else's.
14. No file is written but the sheet, its spares and the labels, and the temporary names that saving them uses. A list is only read.

## Other rules

### Codes and numbers
- A postal code is any five digits. It isn't checked against the codes that exist. Nor do regions follow the Postal Service's labeling lists, which join several prefixes.
- A count is 0 to 9,999,999, and a minimum 1 to 9,999,999. A rate is under $100, to a tenth of a cent. A depth or a thickness is in inches, above 0 and under 1,000, to four places. Anything else is refused. Nothing is rounded, and that includes the postage.
- A narrower group's rate may equal a wider one's, but can't be above it. A piece can't be thicker than the tray is deep.

### Groups and trays
- The mixed group has no minimum.
- A code that has its minimum always leaves its region, even where staying would cost less.
- The 5-digit trays come first, then the 3-digit ones, then the mixed. Within each, pieces go in order of code, and a code may run over into the next tray. A group's last, part-filled tray keeps its discount.
- A code with no pieces stays listed, and is in no tray.

### Near misses
- A near miss is any top-up that the search finds to lower the total, however many pieces it takes. Breaking even doesn't count.
- A top-up adds only to codes that are on the sheet. To fill a region it starts with the smallest, and keeps each below the 5-digit minimum.
- If a code's leaving would break its region, the best of three is offered: losing the region's discount, filling the region again, or topping up its other codes as well.
- If a top-up would form more than five groups, they're counted and not named.
- If several of the near misses that `*` takes name one code, it brings it to the highest count that any of them asks for, so a piece that they share is added and counted once.
- `*` takes the list as it stood. A near miss that appears only afterward is listed, and not taken.

### Editing
- Adding a code that's already listed is refused.
- In the rates dialog, any move of the cursor to another field is an arrival: by a key, by a click, or by Enter going to a mistake. A mistake in the field that the cursor is already in isn't one, so typing goes on from what's there. A blank paste replaces nothing.
- Undo reaches back to the start of the run. An edit that changes nothing isn't a step to undo, unless it's an import.

### Small windows
- In 80 columns by 18 rows, all the warnings, the selected row, its saving and the line for `*` are in sight together. The separating lines go if that takes their room, and then a long list of additions under the near misses.
- In a smaller window, what doesn't fit ends in an ellipsis. NOT SAVED comes first, then the spare, then OLD LABELS.
- A path that's too long for its warning loses its start. The messages at the end give all of it.

### Saving the sheet
- A sheet file that can't be read is left alone, and the program exits with 1.
- The sheet's file is checked at each key, every 2 s and at the end. If it has gone missing, the sheet is saved again. If another program has changed it, it's never saved over, and isn't loaded again.
- Such a change can't be acted on until the next check. So a kill within 2 s of one, with no key between, can still lose the edits that it overwrote.
- After such a change, even with no edits here, or after any failed save, the screen says NOT SAVED and the save is tried at each edit and every 2 s. If it's still unsaved at the end, the sheet is printed, the message names any spare, and the program exits with 1.
- Keys wait while a save is held up, for 2 s at most. After that, saves don't wait for their turn until one has had it.
- The sheet, a spare and the labels are each written under a temporary name beside their file, and then renamed to it. Stopping the program during a long write can leave that temporary file.

### Spares
- A run that has made an edit keeps a spare while NOT SAVED shows, even if the edit was undone, or was saved before the file changed. The spare's size and time are checked at each key, and its contents at each edit, every 2 s and at the end. It's written again if it has gone. One that can't be written is tried at each edit and every 2 s, and isn't named meanwhile.
- A run never replaces or removes a spare that it didn't write, that has been changed since, even to the same bytes, or that another run is writing to. In place of replacing it, it takes the first free name at once. To remove it, it waits up to 2 s for the other run, and then leaves it.

### The labels file
- It's written only when the clerk confirms, and doesn't follow later edits. It can't be the sheet's own file, this run's spare, or a list that this run has previewed and that hasn't changed since. Any other file that the clerk names and confirms is replaced.
- It's compared with the sheet at the start, at each edit and undo, after it's written, every 2 s and at the end, however the run ends. One that can't be read, or isn't an ordinary file, gives no warning.
- A sheet with no trays, or a new one that has no rates yet, has no labels. Any labels file but an empty one is then old.

### Reading a list
- A list's name is taken from the working folder, without any spaces around it. `~` isn't expanded.
- A list is read once, for its preview. What happens to its file after that doesn't change the import.
- Spaces before a field's opening quote don't matter. A quote later in a field is ordinary text, and so is a lone CR after the first line. A field that has text after its closing quote is taken as it's written, so it's no code or count.
- A row that takes several lines is never ignored. If its fields are all empty, as with two ditto marks that have nothing beside them, it's left out.
- A row whose count is blank, or is above 9,999,999 by itself, is left out. A left-out row's code isn't listed.
- If several codes would have more than 9,999,999 pieces, the lowest is named.

### A list's preview
- The left-out rows are listed first, each with its first line and its last. Then come the headings if they take several lines, and then the counted rows that do. The headings aren't in the number of such rows, which is shown only if there are any.
- A bad code or count is cut short at 40 characters, and a refusal's list of headings at 10,000.
