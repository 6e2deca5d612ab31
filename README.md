# Bulk Mail Tray Sheet

A full-screen terminal table of piece counts by postal code. It groups a mailing into trays, shows the postage and where a few more pieces would lower it, and writes numbered tray labels.

A code that has the 5-digit minimum gets trays of its own. The smaller codes that share their first three digits get 3-digit trays, if together they have that minimum. The rest is mixed.

## Running it

    stet release                          # builds out/main
    cp examples/ohio.json mailing.json    # its rates are only an example
    out/main mailing.json

Name a file that doesn't exist to start a new sheet. It asks for the rates, minimums, tray depth and thickness first. Each change is saved in the file as you make it, and the screen says NOT SAVED if that fails or another program changes the file. A save that another run holds up for about 2 s has failed too, and you can go on working while that run stays stalled.

While it says so, your edits are kept in a spare beside the sheet, which the warning names: mailing.json.unsaved, or the first of .unsaved-2, .unsaved-3 and so on that's free. Open it as you would any sheet. It's removed if the sheet's own file is saved later in the run. If it can't be written either, the warning says so.

Labels go to labels.txt, or to the file that you name with `--labels FILE`. Whenever that file isn't exactly what `l` would write now, the screen says `OLD LABELS: labels.txt doesn't match this sheet`. If it still applies when you quit, that line goes to standard error, and the exit code is as usual.

    Code     Pieces Group           Rate  Postage Near miss
    43016        38 Mixed         $0.433  $16.454 +5 saves $1.735
    43201       140 3-digit 432xx $0.407  $56.980 +10 breaks 432xx
    43215     1,284 5-digit 43215 $0.372 $477.648
    44101       148 3-digit 441xx $0.407  $60.236 +2 of 3 saves $4.029

"Breaks" marks what only looks like a saving, since the pieces left in that region would lose more than the code gains. "+2 of 3" needs another code to get a piece too. The lines under the table explain the selected row.

A list of additions gets six lines at most, which is about 34 codes in 80 columns, and fewer in a short window. A longer one ends in an ellipsis, but its saving is still shown, and `+` adds it all. Read the rest in the table of codes: press `+`, and each code's count is what it needs. `u` puts the counts back, to compare.

The table of near misses has a line for its whole list:

    All 4: +26 saves $13.616. Press * to add them.

That's what they save together, which may differ from the sum of the rows. Two in one region can share pieces, or leave it short of its minimum where neither would alone. So in each region `*` takes the first near miss as listed, or the first two, or the first three and so on, whichever saves most together. On a tie, it takes the fewest. If it leaves any out, the line prices just those that it takes:

    1 of 2: +10 saves $4.820. Press * to add them.

| Key | What it does |
|-|-|
| Up, Down, Page Up, Page Down, Home, End | Select a row |
| Left, Right | Switch between codes, near misses and trays |
| `a` | Add codes, one after another, until Esc |
| Enter, or a digit | Change the selected code's count |
| `d` | Delete the selected code |
| `+` | Add the selected near miss's pieces to the counts |
| `*` | On the table of near misses, add the pieces that the line for them all has priced, as one edit |
| `t` | Change the piece's thickness |
| `r` | Change the rates, minimums and tray depth |
| `i` | Import the counts from a customer's list |
| `l` | Write the labels |
| `u` | Undo |
| `q` | Quit |

In the rates dialog, the first thing that you type or paste on arriving at a field replaces its value. To change just part of the old value, first press an editing key, such as Backspace or Left.

## Importing a list

Press `i`, and give the file's name, the heading of its postal code column, and the heading of its count column. Enter moves past a blank field. A blank code heading means ZIP, ZIP Code or Postal Code, and a blank count heading means one piece for each row. Headings match whatever their case and spaces. If the list is refused, the dialog says why, and Page Up and Page Down scroll a long reason.

This is examples/list.csv:

    Address,City,ZIP
    "12 Elm St, Rear",Cleveland,44101
    "40 Oak Ave
    Apt 2",Cleveland,44101-2210
    7 Main St,Cleveland,441021234

    9 High St,Boston,2134
    Route 4,Box,10250,Dayton,45402
    3 Mill Rd,Marietta,45750

- The first line holds the headings. Fields are separated by tabs if that line has one, and otherwise by commas.
- A field that starts with a double quote may hold separators, line breaks and doubled quotes.
- A ditto mark can look like such a quote, and the program doesn't guess. Two in one column join their lines, and any between, into one row, which is counted once at most. So the preview lists every row that takes several lines, and the headings if they do. Check those in the list.
- A quote that's closed on a later line, with more text after it in its field, is taken for a stray one. Its row is left out, and if it's in the headings, the list is refused.
- Windows line ends and a UTF-8 byte order mark are accepted. Other columns may hold any bytes. Spaces around a value don't matter.
- Lines that end in CR alone, as on old Macs, aren't read. If the first line has a CR with more text after it, even inside a heading, the list is refused, and has to be saved with Windows or Unix line ends.
- A code is five digits, or a ZIP+4 with or without its hyphen. A count is written as you'd type one, such as 1051 or 1,051. The second needs quotes where commas separate the fields.
- Rows with the same code add up, and a row with nothing in it is ignored. A row is left out if its code or count is bad, or if it has more or fewer fields than the headings.

To try it, start on a fresh copy of the example, as above. Press `i`, type `examples/list.csv`, and press Enter three times:

    4 rows counted, with 4 pieces and 3 codes

    The sheet                Pieces            Trays                  Postage
    As it is                  3,786               13               $1,460.802
    After adding              3,790               14               $1,457.206
    After replacing               4                1                   $1.732

    2 rows left out   1 row takes several lines
    Line 7: the code isn't five digits or a ZIP+4: "2134"
    Line 8: it has 5 fields, for 3 headings
    Lines 3 to 4 were counted as one row

`a` adds the list's pieces to the sheet's counts, `r` replaces all of the sheet's codes and counts, and Esc cancels. Up, Down, Page Up, Page Down, Home and End scroll the lines that are listed. One `u` undoes an import.

## What's proved

These hold for every sheet. Most are about the figures that the screen and the labels are drawn from.

**Trays and labels** (src/plan.stet)
- Each code has exactly as many pieces in the trays as on the sheet.
- No tray is empty or filled past its depth, and a tray holds only codes of its own group.
- The trays are numbered from 1, with one number for each.
- A label's group and rate are those that every code in its tray has earned. Its piece total is what the tray holds, and its depth is that many pieces thick.
- The OLD LABELS check finds the first label whose group, contents, rate or depth an edit has changed. Comparing the labels with their file, and so the warning itself, is only tested.

**Postage** (src/grouping.stet, src/plan.stet)
- A group gets a discount only if it has the clerk's minimum. Each piece is in the narrowest group that does, and the total postage is each piece at its group's rate. That's never more than sending it all mixed.
- A code's row has the group and the rate that it has earned, and its postage is its count at that rate. The rows add up to the total.

**Near misses** (src/top_up.stet, src/near_misses.stet, src/advice.stet, src/app.stet)
- Each near miss saves something. Adding just the pieces that it lists, and regrouping the whole mailing, lowers the total by exactly that much. That counts their own postage, and any discount that the wider group loses.
- Taking a near miss adds those pieces, and changes nothing else on the sheet.
- If adding pieces to one or more of a region's codes on the sheet would lower the total, then that region has a near miss. It isn't always the largest saving there is. Another may appear once it's taken, and taking it may rule out a better one.
- The near misses are ranked by saving. A code's row gets the best of those that add to it, and has one whenever bringing just that code up to the 5-digit minimum would pay.
- A row says "breaks" only if bringing its code up to the 5-digit minimum would cost the rest of its region their discount, and the total wouldn't fall.
- The groups that "would form" are just those that are short now and wouldn't be. The pieces that "drop" are just those that would go from a discount to mixed. A region is "kept" just when it has its minimum before and after, and wouldn't without the pieces that are added to it.

**Taking them together** (src/chosen_misses.stet, src/plan.stet, src/app.stet)
- In each region, those that are chosen are the first few as listed. No other number of them, from the first on, would save more, and no smaller number as much. Other choices, such as the first and the third, aren't tried.
- So each region saves at least as much as by any one of its near misses alone, and as by all of them together. The whole mailing saves at least as much as any one row says.
- The pieces and the saving on the line are exactly what comes of bringing each code to the highest count that a chosen near miss asks of it, and regrouping the whole mailing.
- If any near miss is listed, taking them gives just those counts, and lowers the total by that much. Otherwise it changes nothing.
- It only adds pieces, and only to codes that a listed near miss names. The rates, minimums and sizes stay as they are.
- It's one step to undo, and undoing that step gives back just the sheet from before it.

**Counts** (src/mailing.stet)
- No code is listed twice, and setting or removing one leaves the others alone.

**Importing** (src/tally.stet, src/preview.stet, src/app.stet)
- Each row that's found, and has anything in it, is counted once or is left out with its lines. One that takes several lines is never ignored, and its lines are kept for the preview even if it's counted. That the rows and the headings cover every line of the file, and that the preview lists them, is only tested.
- A row is counted only if it has as many fields as the headings, and then under the code that's read from its code column. Finding the columns, reading a code or a count, and that no good row is left out are only tested.
- The list has just the codes of the rows that were counted, each with the sum of their pieces.
- Adding a list to a sheet gives just the codes of the two, each with the pieces of both. It's refused only for a code that would have more than 9,999,999. Replacing gives just the list's codes and counts. Both keep the rates, minimums and sizes. That the preview works these out from your sheet and your list, and offers each under the right choice, is only tested.
- Opening the preview leaves the sheet alone. A choice gives the very sheet, trays and postage that were previewed for it, and is one step to undo. If adding would give a code too many, it changes nothing.
- The code that opens a list can only read files.

**Saving** (src/main.stet)
- The two calls that save the sheet and its spares, `io.update` and `io.save_new`, are never asked to wait more than 2 s for another run. That nothing else waits for long, such as removing a spare, and that the screen keeps up, are only tested.

The proofs stop there. They don't cover turning the figures into text, which key calls what, or what's in the files. Nor do they rule out a panic.

## What's only tested

- The total number of pieces, and the pieces, trays and postage at each level, at the top of the screen.
- The text of the three tables, the explanations and the labels. On generated sheets with small counts, it's compared with a model that sorts and packs the pieces one at a time (src/model.tests). Large figures and long explanations have only fixed examples.
- That `+` takes the near miss which the selected row shows, on the same sheets.
- The wording of the line for all the near misses, and that `*` takes those that it prices, on the same sheets. That `*` does nothing elsewhere has fixed examples, and it's among the generated keys below.
- That no addition to one code beats the best near miss in its region, and that "breaks" is shown whenever it applies.
- That a group's trays are all full but the last, and the order of the trays.
- Reading what's typed, editing and undoing. Generated keys are typed into the whole program. After each, the saved file has to hold what a model of the keys says (src/keys_model.tests), and the screen's totals and table of codes have to match that file. In the rates dialog, each field is compared with that model after each generated key or paste. A new sheet's first dialog has only fixed examples.
- Saving and loading, including disk faults, a kill, two clerks with one file, and a file that's removed, cut short or replaced while it's open.
- That another run can't freeze this one, or keep its edits out of a spare. A second run is stalled at each file operation of saving the sheet, of writing, replacing and removing a spare, and of writing the labels.
- That no file is written but the sheet, its spares and the labels. The limits in package.stet can't name the files beside a sheet, so the whole simulated disk is checked after each generated key, lists included.
- Reading a list. Lists are generated from what each row means, and have to give those counts and those left-out lines. In lists with stray quotes anywhere, each line that has anything in it has to be the first, be counted by itself, or be named on the screen. Generated imports are among the keys above, and have to give the figures that their previews showed. A good list has to be counted, or refused for just its line ends, whichever kind it has. The other refusals, and the preview in 80 columns by 18 rows, have only fixed examples.
- Lists of a million addresses. A preview took under a second. A list is read whole, and one of 100 MB took 150 MB of memory.
- The spare. After each generated key it has to hold what was typed, and other programs' files have to be untouched, while they take, free, change and remove spares, and whether the run ends by `q`, Ctrl-C, a hangup or a kill.
- That OLD LABELS shows just when the labels file differs, after each generated key and after other programs' changes to it. The file is read again only if its size or times have changed, so a disk that keeps coarse times, as FAT does, can hide a change of the same size that's within 2 s of the one before.
- That NOT SAVED can be seen in a small window, and both warnings with the selected row, its saving and the line for all the near misses in 80 columns by 18 rows.
- Sheets with all 100,000 codes. An edit took about 0.3 s when every code was a near miss, and 1.2 s on the slowest sheet that we could devise. Taking 100,000 near misses with `*` took about 0.1 s. Having 300,000 labels written adds a few milliseconds to an edit, and nothing to moving about. Reading them takes 0.2 s, once for each change to their file.

## What's checked at run time

The ranges of numbers, the order of the rates, and that a piece fits in a tray are checked as they're typed or loaded.
