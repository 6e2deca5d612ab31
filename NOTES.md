# Notes

## Open questions about the spec
- Should a list be read if its only lone CR is inside a heading, as in `ZIP,"Full<CR>name"` with Unix line ends? Today it's refused for its line ends, like any list whose first line has a CR with text after it. Otherwise a list that mixes the two kinds could hide addresses in its headings.

## Rules that must always hold
1. Every piece lands in exactly one tray.
2. No tray is filled past its depth.
3. A piece gets a discount only if its group meets my minimum, and then it always gets it.
4. A saving that I'm shown is exactly what the whole mailing's postage drops by, after paying for the extra pieces and for what the wider group loses.
5. The labels are numbered from 1 with no gaps, one for each tray.
6. What I've typed isn't lost or overwritten without my being told. After each key, the saved file holds the sheet on the screen, or the screen says NOT SAVED.
7. The pieces that I'm told to add are the ones that were priced, and the ones that + or * adds.
8. A region where some additions to its listed codes would pay has a near miss listed.
9. Each row and each label shows the group and the rate that its pieces have earned, and what I'm told would happen to the wider group is what does.
10. However the program ends, my edits are in the sheet's file or in the spare that the screen named, unless the screen said that neither could be written.
11. Keeping my work never destroys anyone else's.
12. With no warning showing, a labels file that can be read holds just the labels for the sheet on the screen.
13. Every row of a list that has anything in it is either counted once, under its own code, or shown to me as left out. Every line that has anything in it is the first line, is counted as a row of its own, or is named in the preview, alone or within a range.
14. An import gives just the pieces, trays and postage that its preview showed. Until I choose, nothing changes.
15. No file is written but the sheet, its spares and the labels, and the temporary names that saving them uses. A list is only read.
16. `*` only adds pieces, and only to codes that a listed near miss names. Rates, minimums and sizes stay as they are.
17. One `u` after `*` gives back just the sheet that I had before it.
18. In every region, `*` saves at least as much as its first near miss alone, and as all of them together.
19. Another run can't freeze mine, or keep my edits out of a spare.

## Other rules
- A postal code is any five digits. It isn't checked against the codes that exist.
- A region is the codes that share their first three digits. The Postal Service's labeling lists, which join several prefixes, aren't used.
- A count is 0 to 9,999,999, and a minimum 1 to 9,999,999. A rate is under $100, to a tenth of a cent. A depth or a thickness is in inches, above 0 and under 1,000, to four places. Anything else is refused, and never rounded.
- Postage is shown to a tenth of a cent, and isn't rounded either.
- The mixed group has no minimum.
- A group's last, part-filled tray keeps its discount.
- A code that has its minimum always leaves its region, even where staying would cost less.
- A narrower group's rate may equal a wider one's, but can't be above it. A piece can't be thicker than the tray is deep.
- In the rates dialog, any move of the cursor to another field is an arrival: by a key, by a click, or by Enter going to a mistake. A mistake in the field that the cursor is already in isn't one, so typing goes on from what's there. A blank paste replaces nothing.
- Adding a code that's already listed is refused. A code with no pieces stays listed, and is in no tray.
- A near miss is any top-up that the search finds to lower the total, however many pieces it takes. Breaking even doesn't count.
- A top-up adds only to codes that are on the sheet. To fill a region it starts with the smallest, and keeps each below the 5-digit minimum.
- If a code's leaving would break its region, the best of three is offered: losing the region's discount, filling the region again, or topping up its other codes as well.
- If a top-up would form more than five groups, they're counted and not named. A long list of additions may be cut short, as README.md says.
- In 80 columns by 18 rows, both warnings, the selected row, its saving and the line for all the near misses are in sight together. The separating lines go if that takes their room, and then a long list of additions under the near misses. In a smaller window, what doesn't fit ends in an ellipsis, and NOT SAVED comes first, then the spare, then OLD LABELS.
- Each near miss is priced by itself, so two in one region may not add up.
- If several of the near misses that `*` takes name one code, it brings it to the highest count that any of them asks for, so a piece that they share is added and counted once.
- `*` takes the list as it stood. A near miss that appears only afterward is listed, and not taken.
- Each near miss is a true saving, but they needn't lead to a region's lowest postage.
- The 5-digit trays come first, then the 3-digit ones, then the mixed. Within each, pieces go in order of code, and a code may run over into the next tray.
- The labels file is written only when the clerk confirms, and doesn't follow later edits. It can't be the sheet's own file, this run's spare, or a list that this run has previewed and that hasn't changed since. Any other file that the clerk names and confirms is replaced.
- The labels file is compared with the sheet at the start, at each edit and undo, after it's written, every 2 s and at the end, however the run ends. One that can't be read, or isn't an ordinary file, gives no warning.
- A sheet with no trays, or a new one that has no rates yet, has no labels. Any labels file but an empty one is then old.
- Undo reaches back to the start of the run.
- A sheet file that can't be read is left alone, and the program exits with 1.
- The sheet's file is checked at each key, every 2 s and at the end. If it has gone missing, the sheet is saved again.
- A sheet file that another program has changed is never saved over, and isn't loaded again. After such a change, even with no edits here, or after any failed save, the screen says NOT SAVED and the save is tried every 2 s. If it's still unsaved at the end, the sheet is printed, the message names any spare, and the program exits with 1.
- A run that has made an edit keeps a spare while NOT SAVED shows, even if the edit was undone, or was saved before the file changed.
- A run never replaces or removes a spare that it didn't write, or that has been changed since, even to the same bytes. It takes the first name that's free then.
- Keys wait while a save is held up, for 2 s at most. After that, saves don't wait for their turn until one has had it.
- A spare's name isn't free while another run is writing to it, even if it's this run's spare, so the next free one is taken at once. A spare that another run has been saving over for 2 s isn't removed.
- The spare's size and time are checked at each key, and its contents at each edit, every 2 s and at the end. It's written again if it has gone. One that can't be written is tried at each edit and every 2 s, and isn't named meanwhile.
- A change by another program can't be acted on until the next check. So a kill within 2 s of one, with no key between, can still lose the edits that it overwrote.
- A path that's too long for its warning loses its start. The messages at the end give all of it.
- The sheet, a spare and the labels are each written under a temporary name beside their file, and then renamed to it. Stopping the program during a long write can leave that temporary file.
- A list's name is taken from the working folder, without any spaces around it. `~` isn't expanded.
- A list is read once, for its preview. What happens to its file after that doesn't change the import.
- Spaces before a field's opening quote don't matter. A quote later in a field is ordinary text, and so is a lone CR after the first line.
- A field that has text after its closing quote is taken as it's written, so it's no code or count.
- A row that takes several lines is never ignored. If its fields are all empty, as with two ditto marks that have nothing beside them, it's left out.
- Headings that take several lines are listed after the left-out rows, and before the counted rows that do. They aren't in the number of such rows, which is shown only if there are any.
- A left-out row that takes several lines is shown with its first and its last. A bad code or count is cut short at 40 characters, and a refusal's list of headings at 10,000.
- A row whose count is blank, or is above 9,999,999 by itself, is left out. A left-out row's code isn't listed.
- If several codes would have more than 9,999,999 pieces, the lowest is named.
- An import is one step to undo even if it changed no count.
