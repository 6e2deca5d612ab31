# Bulk Mail Tray Sheet

Bulk mail costs less when enough pieces go to the same area. This terminal program is for the clerk who prepares such a mailing. You give it your rates and how many pieces go to each postal code. It groups the pieces into trays, works out the postage, shows where a few more pieces would lower it, and writes a numbered label for each tray.

A **region** is all the codes that share their first three digits, so 43201 and 43215 are both in region 432xx. Each piece goes in the first of these groups that it can:

1. A code that has your 5-digit minimum gets trays of its own, at the lowest rate.
2. A region's other codes share trays at the 3-digit rate, if together they have your 3-digit minimum.
3. All the rest go in mixed trays, at the highest rate.

A **near miss** is a code or a region that's so close to its minimum that adding pieces would make the whole mailing cheaper. For instance, 148 pieces at $0.407 cost $60.236, but 150 at $0.372 cost only $55.800.

## A first mailing

**1. Open the example.** Run these commands in this folder. The first builds the program.

    stet release
    cp examples/ohio.json mailing.json
    out/main mailing.json

The file mailing.json is your **sheet**. It holds the rates and the counts, and each change is saved in it as you make it. These rates are only an example. The top of the screen shows the totals:

    Tray Sheet  Depth 21 in, thickness 0.04 in, 525 to a tray
    Group     Minimum     Rate   Pieces   Trays      Postage
    5-digit       150   $0.372    2,426       7     $902.472
    3-digit       150   $0.407    1,175       5     $478.225
    Mixed           -   $0.433      185       1      $80.105
    Total                         3,786      13   $1,460.802

**2. Get the counts in.** You can type counts by hand, but here a customer has sent a list of a few more addresses. Press `i`, type `examples/list.csv`, and press Enter three times. A preview shows what the list would do:

    4 rows counted, with 4 pieces and 3 codes

    The sheet                Pieces            Trays                  Postage
    As it is                  3,786               13               $1,460.802
    After adding              3,790               14               $1,457.206
    After replacing               4                1                   $1.732

    2 rows left out   1 row takes several lines
    Line 7: the code isn't five digits or a ZIP+4: "2134"
    Line 8: it has 5 fields, for 3 headings
    Lines 3 to 4 were counted as one row

Press `a` to add its pieces to the sheet.

**3. Take the near misses.** Press Right to see them:

    Saving Add                                 To form
    $3.988 +8 to 45202, +8 to 45219            5-digit 45202, 5-digit 45219
    $3.864 +2 to 43604                         5-digit 43604
    $1.735 +5 to 43016                         3-digit 430xx

    All 3: +23 saves $9.587. Press * to add them.

Press `*`. The mailing now has 23 more pieces, and costs less:

    Total                         3,813      16   $1,447.619

**4. Write the labels.** Press `l` and then `y`, and quit with `q`. The file labels.txt now has 16 labels, and this is the last:

    +----------------------------------------------+
    | TRAY 16 OF 16                                |
    | MIXED                                        |
    | 63 pieces at $0.433, 2.52 in                 |
    +----------------------------------------------+
    | 43606: 22  45402: 31  45701: 9   45750: 1    |
    +----------------------------------------------+

To start a sheet of your own, name a file that doesn't exist. The program first asks for your rates, your minimums, the tray's depth and the piece's thickness. To send the labels to another file, add `--labels FILE`.

## Keys

| Key | What it does |
|-|-|
| Up, Down, Page Up, Page Down, Home, End | Select a row |
| Left, Right | Switch between codes, near misses and trays |
| `a` | Add codes, one after another, until Esc |
| Enter, or a digit | Change the selected code's count |
| `d` | Delete the selected code |
| `+` | Add the selected near miss's pieces to the counts |
| `*` | On the table of near misses, add all the pieces that the line under it has priced, as one edit |
| `t` | Change the piece's thickness |
| `r` | Change the rates, minimums and tray depth |
| `i` | Import the counts from a customer's list |
| `l` | Write the labels |
| `u` | Undo |
| `q` | Quit |

In the rates dialog, the first thing that you type or paste on arriving at a field replaces its value. To change just part of the old value, first press an editing key, such as Backspace or Left.

## More about near misses

The table of codes marks them too, and the lines under it explain the selected row. These rows are from a fresh copy of the example:

    Code     Pieces Group           Rate  Postage Near miss
    43016        38 Mixed         $0.433  $16.454 +5 saves $1.735
    43201       140 3-digit 432xx $0.407  $56.980 +10 breaks 432xx
    43215     1,284 5-digit 43215 $0.372 $477.648
    44101       148 3-digit 441xx $0.407  $60.236 +2 of 3 saves $4.029

"Breaks" marks what only looks like a saving, since the pieces left in that region would lose more than the code gains. "+2 of 3" means that another code needs a piece too.

Each near miss is a true saving, but it isn't always the largest there is. Another may appear once you take it, and taking it may rule out a better one.

Each is priced by itself, so two in one region may not add up. They can share pieces, or leave the region short of its minimum where neither would alone. So in each region `*` takes the first near miss as listed, or the first two, or the first three and so on, whichever saves most together. On a tie, it takes the fewest. It doesn't try other choices, such as the first and the third. If it leaves any out, its line prices just those that it takes:

    1 of 2: +10 saves $4.820. Press * to add them.

A list of additions gets six lines at most, which is about 34 codes in 80 columns, and fewer in a short window. A longer one ends in an ellipsis, but its saving is still shown, and `+` adds it all. To read the rest, press `+` and look at the table of codes. `u` puts the counts back, to compare.

## More about lists

After `i`, give the file's name, the heading of its postal code column, and the heading of its count column. Enter moves past a blank field. A blank code heading means ZIP, ZIP Code or Postal Code, and a blank count heading means one piece for each row. Headings match whatever their case and spaces. If the list is refused, the dialog says why, and Page Up and Page Down scroll a long reason.

In the preview, `a` adds the list's pieces to the sheet's counts, `r` replaces all of the sheet's codes and counts, and Esc cancels. Up, Down, Page Up, Page Down, Home and End scroll the lines that are listed. One `u` undoes an import.

This is examples/list.csv, which gave the preview above:

    Address,City,ZIP
    "12 Elm St, Rear",Cleveland,44101
    "40 Oak Ave
    Apt 2",Cleveland,44101-2210
    7 Main St,Cleveland,441021234

    9 High St,Boston,2134
    Route 4,Box,10250,Dayton,45402
    3 Mill Rd,Marietta,45750

- The first line holds the headings. Fields are separated by tabs if that line has one, and otherwise by commas.
- A field that starts with a double quote may hold separators, line breaks and doubled quotes.
- A ditto mark can look like such a quote, and the program doesn't guess. Two in one column join their lines, and any between, into one row, which is counted once at most. So the preview lists every row that takes several lines, and the headings if they do. Check those in the list.
- A quote that's closed on a later line, with more text after it in its field, is taken for a stray one. Its row is left out, and if it's in the headings, the list is refused.
- Windows line ends and a UTF-8 byte order mark are accepted. Other columns may hold any bytes. Spaces around a value don't matter.
- Lines that end in CR alone, as on old Macs, aren't read. If the first line has a CR with more text after it, even inside a heading, the list is refused, and has to be saved with Windows or Unix line ends.
- A code is five digits, or a ZIP+4 with or without its hyphen. A count is written as you'd type one, such as 1051 or 1,051. The second needs quotes where commas separate the fields.
- Rows with the same code add up, and a row with nothing in it is ignored. A row is left out if its code or count is bad, or if it has more or fewer fields than the headings.

## Warnings

**NOT SAVED** means that a save has failed, or that another program has changed the sheet's file. A save that another run holds up for about 2 s has failed too. You can go on working, since your edits are kept in a **spare** file beside the sheet, which the warning names. That's mailing.json.unsaved, or the first of .unsaved-2, .unsaved-3 and so on that's free. Open it as you would any sheet. It's removed if the sheet's own file is saved later in the run. If the spare can't be written either, the warning says so.

**OLD LABELS** means that the labels file isn't exactly what `l` would write now. If that's still so when you quit, the warning goes to standard error, and the exit code is as usual. The file is read again only if its size or times have changed. So a disk that keeps coarse times, as FAT does, can hide a change of the same size that's within 2 s of the one before.

## Large mailings

- A code can have up to 9,999,999 pieces.
- On a sheet with all 100,000 codes, an edit took about 0.3 s when every code was a near miss, and 1.2 s on the slowest sheet that we could devise. Taking 100,000 near misses with `*` took about 0.1 s.
- A list of a million addresses took under a second to preview. A list is read whole, and one of 100 MB took 150 MB of memory.
- Having 300,000 labels written adds a few milliseconds to an edit, and nothing to moving about. Reading them takes 0.2 s, once for each change to their file.

## What's proved

These hold for every sheet. Most are about the figures behind the screen and the labels.

- **Trays.** Every piece is in exactly one tray, with others of its own group. No tray is empty or filled past its depth. The trays are numbered from 1, and each label's group, rate, pieces and depth are right for its tray.
- **Postage.** Each piece is in the narrowest group that has your minimum, and pays that group's rate. The codes' rows add up to the total, which is never more than sending it all mixed.
- **Savings.** Taking a near miss adds just the pieces that it lists, and lowers the whole mailing's postage by exactly its saving. The groups that would form, drop to mixed or be kept are just those that do. A row is marked "breaks" only if its region would lose its discount and the total wouldn't fall.
- **Finding near misses.** If any additions to a region's listed codes would lower the total, that region has a near miss. They're ranked by saving, and a code's row gets the best one that adds to it.
- **Taking several.** `*` chooses as described above, so each region saves at least as much as by any one of its near misses, or by all of them. It only adds pieces, to codes that they name, for exactly the pieces and saving that it priced. One undo gives the sheet back.
- **Counts.** No code is listed twice, and setting or removing one leaves the others alone.
- **Importing.** Once a list is split into rows, each row with anything in it is counted once or recorded as left out. Adding gives each code the pieces of both the sheet and the list, and is refused only if a code would have too many. Replacing gives just the list's. The sheet is unchanged until you choose, and then it's the one that was previewed, as one step to undo.
- **Files.** The code that opens a list can only read. The calls that save a sheet or a spare are never asked to wait more than 2 s for another run.

## What's only tested

The proofs cover nothing below, and they don't rule out a panic.

- **The screen and the labels.** Their text, the totals of pieces and of each kind of group, and the order and fullness of the trays are compared with a slow model that sorts pieces one at a time. So is where "breaks" appears. That's on small generated sheets, and large figures, long explanations and most small windows have only fixed examples.
- **The keys.** Generated keys are typed into the whole program, and after each the screen and the saved file have to match a model of what they mean. A new sheet's first dialog has only fixed examples.
- **Keeping your work.** Saving, loading and spares are tried with disk faults, kills, stalled runs, two clerks, and other programs that change the files. The tests also check that OLD LABELS shows just when it should, and that no other file is written.
- **Reading a list.** Splitting it into rows, reading its codes and counts, and showing the right lines and figures in the preview are tried on generated lists, including those with stray quotes. Finding the columns, and most refusals, have only fixed examples.

The ranges of numbers, the order of the rates, and that a piece fits in a tray are checked whenever they're typed or loaded.
