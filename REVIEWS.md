# Reviews

## 2027-01-07, at e9cea4f

### Bug: a stray quote in a list's headings loses rows without a word

On a copy of the Ohio example, press `i` and import this list, with both headings blank:

    ZIP,"Name
    44101,Al
    44102,Bo
    44103,Robert "Bob" Lee
    44104,Di

**The right answer** is to refuse the list, or to count lines 2 to 4 or show them as left out. README.md says that the first line holds the headings, and by rule 13 of NOTES.md every row is counted or shown as left out. With the same quote before `Al` instead, the preview does say `Lines 2 to 4: a stray quote may have run several rows together`.

**The program** says `1 row counted, with 1 piece and 1 code` and `0 rows left out`. `r` saves a sheet that has only 44104, and says `Imported 1 piece, and left out 0 rows.` Three addresses get no tray and no postage. It's the same with tabs, and a list of 1,000 rows lost 901 in this way.

### For the owner to decide

Each of these follows the written rules, but could hurt a clerk.

1. **Should the preview say when a counted row took several lines?** Two ditto marks in a column read as one quoted field. The lines `City,ZIP`, `Cleveland,44101`, `",44102` and `",44103` give 2 rows counted and `0 rows left out`, and 44102 is gone.
2. **Should `*` leave out a near miss that spoils another?** This is the first question in NOTES.md. With 43201 at 140 and 43202 at 5, `*` adds 15 pieces and saves $2.655. `+` on the first row adds 10 and saves $4.820. The other five pieces form no group, and the screen doesn't say so.
3. **Should the labels be able to replace an earlier run's spare, or a list that was refused?** If `--labels` names either, `l` and `y` write over it, after only the usual question. That spare may be the only copy of someone's work.
4. **Is it acceptable that a kill just after another program's change loses saved edits?** I set 43004 to 70, replaced the sheet's file, and killed the program at once. The 70 was in no file, as NOTES.md warns.

### What else was tried

All of it was typed into the built program in a terminal, and showed no other bug.

- **Figures.** 291 random sheets, with equal and zero rates, minimums of 1, and counts at and near the minimums. The totals and every label's pieces, group and rate agreed with a separate calculation. So did `+`, `*` and `u`, on the 127 that had near misses.
- **Lists.** One imported twice and undone twice, two joined end to end, byte order marks, UTF-16, lone CRs, control characters, a blank first line, and values that are nearly codes.
- **Files.** Sheets that were cut short, doubled, out of range or replaced while open, and one in a missing folder. Links, a pipe for the labels, and labels changed with their size and time kept. Three clerks on one sheet, and a spare edited by a second run. Ending an unsaved run by `q`, Ctrl-C, SIGTERM, a hangup and a kill.
- **The screen.** Pastes, keys typed ahead or behind a dialog, windows down to one cell, and long explanations in 80 columns by 18 rows with three warnings.
- **Size.** All 100,000 codes, a million addresses, a million bad rows and a million labels each took under 2 s. With every code at 9,999,999, the totals end in ellipses in 80 columns.

Not tried: a full disk, or one that keeps coarse times, as FAT does.
