# Reviews

## 2027-01-07, at e9cea4f

### Bug: a stray quote in a list's headings loses rows without a word

On a copy of the Ohio example, press `i` and import this list, with both headings blank:

    ZIP,"Name
    44101,Al
    44102,Bo
    44103,Robert "Bob" Lee
    44104,Di

**The right answer** is to refuse the list, or to count lines 2 to 4 or show them as left out. README.md says that the first line holds the headings, and by rule 13 of NOTES.md every row is counted or shown as left out. With the same quote before `Al` instead, the preview does say `Lines 2 to 4: a stray quote may have run several rows together`.

**The program** says `1 row counted, with 1 piece and 1 code` and `0 rows left out`. `r` saves a sheet that has only 44104, and says `Imported 1 piece, and left out 0 rows.` Three addresses get no tray and no postage. It's the same with tabs, and a list of 1,000 rows lost 901 in this way.

### For the owner to decide

Each of these follows the written rules, but could hurt a clerk.

1. **Should the preview say when a counted row took several lines?** Two ditto marks in a column read as one quoted field. The lines `City,ZIP`, `Cleveland,44101`, `",44102` and `",44103` give 2 rows counted and `0 rows left out`, and 44102 is gone.
2. **Should `*` leave out a near miss that spoils another?** This is the first question in NOTES.md. With 43201 at 140 and 43202 at 5, `*` adds 15 pieces and saves $2.655. `+` on the first row adds 10 and saves $4.820. The other five pieces form no group, and the screen doesn't say so.
3. **Should the labels be able to replace an earlier run's spare, or a list that was refused?** If `--labels` names either, `l` and `y` write over it, after only the usual question. That spare may be the only copy of someone's work.
4. **Is it acceptable that a kill just after another program's change loses saved edits?** I set 43004 to 70, replaced the sheet's file, and killed the program at once. The 70 was in no file, as NOTES.md warns.

### What else was tried

All of it was typed into the built program in a terminal, and showed no other bug.

- **Figures.** 291 random sheets, with equal and zero rates, minimums of 1, and counts at and near the minimums. The totals and every label's pieces, group and rate agreed with a separate calculation. So did `+`, `*` and `u`, on the 127 that had near misses.
- **Lists.** One imported twice and undone twice, two joined end to end, byte order marks, UTF-16, lone CRs, control characters, a blank first line, and values that are nearly codes.
- **Files.** Sheets that were cut short, doubled, out of range or replaced while open, and one in a missing folder. Links, a pipe for the labels, and labels changed with their size and time kept. Three clerks on one sheet, and a spare edited by a second run. Ending an unsaved run by `q`, Ctrl-C, SIGTERM, a hangup and a kill.
- **The screen.** Pastes, keys typed ahead or behind a dialog, windows down to one cell, and long explanations in 80 columns by 18 rows with three warnings.
- **Size.** All 100,000 codes, a million addresses, a million bad rows and a million labels each took under 2 s. With every code at 9,999,999, the totals end in ellipses in 80 columns.

Not tried: a full disk, or one that keeps coarse times, as FAT does.

## 2027-01-08, at 5f311bf

The stray quote above still loses rows. This review looked elsewhere, and found one more bug, which should be rare.

### Bug: a run that stalls while saving freezes another, which can then lose an edit

1. Open one copy of the Ohio example in two terminals, A and B.
2. In B, set the thickness to 0.05, and stall its save. I sent it SIGSTOP as soon as its hidden `.saving~` file beside the sheet had something in it. Ctrl-Z doesn't do it, since the save finishes first.
3. In A, type `70` for 43004, and press Enter.
4. Close A's terminal, or send A SIGTERM. Wait 7 s, and then send B SIGCONT.

**The right answer** is for A to say NOT SAVED and keep the 70 in a spare, as it does when its save fails in any other way. By rules 6 and 10 of NOTES.md, an edit is in the sheet or a spare however the program ends, unless the screen said that neither could be written.

**The program** freezes at step 3, with the dialog still open and no warning. It was still frozen after a minute, and Esc, `q` and Ctrl-C did nothing. At step 4 it ends after 5 s, with no spare and without printing the sheet. The 70 is in no file. If B goes on before A is ended, A recovers and writes its spare.

### For the owner to decide

1. **Should typing in the rates dialog replace a field's old value?** It's added to the end, though typing a count in the table replaces it. On the example, `r`, Tab, `200` and Enter make the 5-digit minimum 150,200, and the postage goes from $1,460.802 to $1,545.712. The screen does show the new minimum.
2. **Should a long write of the labels stop when the program is told to?** With one code at 9,999,999 and one piece to a tray, I sent SIGTERM just after `l` and `y`. It wrote for 5 s more, and left a hidden temporary file of 1.9 GB. The old labels were unharmed.

### What else was tried

All of it was typed into the released program in a terminal, and showed no other bug.

- **Keys.** 30 runs of 300 random keys, clicks and resizes never panicked, and undoing everything gave back the example each time. Function keys and keys with Ctrl, Alt or Shift weren't taken for edits.
- **Numbers.** Decimal commas, signs, exponents, fractions and no-break spaces, in dialogs or lists. Sheets with repeated, unknown or missing names, or too many places, were refused, and nothing was rounded.
- **Names.** Sheets whose names have 250 bytes, a line break, quotes or bytes that aren't UTF-8. A sheet, its spare, the labels and a list in a linked folder. Labels sent to a folder or a device, and standard input or output redirected.
- **Failed writes.** A limit on file size stood in for a full disk. The old sheet and labels were kept, and the warnings showed. A sheet was also replaced by a folder and a pipe, and created by another program during a new sheet's first dialog.
- **Timing.** Files changed behind a dialog, behind a preview and during steady typing. SIGTERM, SIGHUP and SIGQUIT during a slow edit kept that edit. A run that was suspended by Ctrl-Z while its sheet was replaced wrote its spare, whether it was resumed, hung up on or sent SIGTERM.
- **A long session.** On 41,000 codes, 300 presses of `+` took 7 s in all, and undoing them gave back the counts. Memory rose from 12 MB to 255 MB over those edits.

Not tried: a really full disk, a network disk, one with coarse times, or files that the clerk isn't allowed to write.
