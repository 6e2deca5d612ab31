# Bulk Mail Tray Sheet

A full-screen terminal table of piece counts by postal code. It groups a mailing into trays, shows the postage and where a few more pieces would lower it, and writes numbered tray labels.

A code that has the 5-digit minimum gets trays of its own. The smaller codes that share their first three digits get 3-digit trays, if together they have that minimum. The rest is mixed.

## Running it

    stet release                          # builds out/main
    cp examples/ohio.json mailing.json    # its rates are only an example
    out/main mailing.json

Name a file that doesn't exist to start a new sheet. It asks for the rates, minimums, tray depth and thickness first. Each change is saved in the file as you make it. Labels go to labels.txt, or to the file that you name with `--labels FILE`.

    Code     Pieces Group           Rate  Postage Near miss
    43016        38 Mixed         $0.433  $16.454 +5 saves $1.735
    43201       140 3-digit 432xx $0.407  $56.980 +10 breaks 432xx
    43215     1,284 5-digit 43215 $0.372 $477.648
    44101       148 3-digit 441xx $0.407  $60.236 +2 of 3 saves $4.029

"Breaks" marks what only looks like a saving, since the pieces left in that region would lose more than the code gains. "+2 of 3" needs another code to get a piece too. The lines under the table explain the selected row.

| Key | What it does |
|-|-|
| Up, Down, Page Up, Page Down, Home, End | Select a row |
| Left, Right | Switch between codes, near misses and trays |
| `a` | Add codes, one after another, until Esc |
| Enter, or a digit | Change the selected code's count |
| `d` | Delete the selected code |
| `+` | Add the selected near miss's pieces to the counts |
| `t` | Change the piece's thickness |
| `r` | Change the rates, minimums and tray depth |
| `l` | Write the labels |
| `u` | Undo |
| `q` | Quit |

## What's proved

For every sheet, of the figures that the screen and the labels are drawn from (src/plan.stet):

- Each code has exactly as many pieces in the trays as on the sheet.
- No tray is empty or filled past its depth, and a tray holds only codes of its own group.
- A group gets a discount only if it has the clerk's minimum. Each piece is in the narrowest group that does, and the total postage is each piece at its group's rate. That's never more than sending it all mixed.
- Each near miss saves something, and exactly what regrouping the whole mailing with its extra pieces would. That counts their own postage, and any discount that the wider group loses. The program regroups just the region, and the proof shows that the rest of the mailing can't change the answer.
- The trays are numbered from 1, with one number for each.

## What's only tested

- Finding the near misses. On generated sheets, no addition to one code beats the best near miss in its region. Not every combination of codes is searched.
- That a group's trays are all full but the last, and the order of the trays.
- Reading what's typed, editing and undoing, the subtotals, and all the text on the screen and on the labels.
- Saving and loading, including disk faults, a kill, and two clerks with one file.
- Sheets with all 100,000 codes. An edit took about 0.3 s when every code was a near miss, and 1.2 s on the slowest sheet that we could devise.

The ranges of numbers are checked as they're typed or loaded.
