# Notes

## Open questions about the spec
- **What is a region?** The spec names "wider regional groups" and gives no table of them. Here a region is the codes that share their first three digits, so there are three levels: 5-digit, 3-digit and mixed. The Postal Service's labeling lists, which join several prefixes, aren't used.
- **Does a group's last, part-filled tray keep the discount?** Here it does, since the spec puts the minimum on the group and not on the tray.
- **May a code that has its minimum stay in its region,** where that would keep the region's discount and cost less? Here it may not. Only groups that are too small fall into wider ones.

## Rules that must always hold
1. Every piece lands in exactly one tray.
2. No tray is filled past its depth.
3. A piece gets a discount only if its group meets my minimum, and then it always gets it.
4. A saving that I'm shown is exactly what the whole mailing's postage drops by, after paying for the extra pieces and for what the wider group loses.
5. The labels are numbered from 1 with no gaps, one for each tray.
6. What I've typed isn't lost or overwritten without my being told.
