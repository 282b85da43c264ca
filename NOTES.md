# Notes

## Open questions
SPEC.md is a short brief, so these were decided without the owner.
- **What is a narrow heading, and what saves room?** A column heading is narrow if its label is over twice as wide as its body cells together. A row heading is narrow if its body cells are together as tall as its label is wide. Room is the area of the whole table, so collapsing rows can set the column headings upright again.
- **Should a level's labels turn one by one?** They turn together, which keeps a level even but can miss a smaller table. Over 10 rows, twenty labels of width 5 and one of width 100 stay upright at 201 by 11, where turning just the short ones would give 121 by 15. A label also stays sideways with its level if setting it upright would leave the table the same size.
- **Does a collapsed group show its subtotal?** Not as a second slot. The group takes one slot, whose path says that it's collapsed, and the caller puts the group's total there.
- **Do the headers scroll away?** No. They stay at the top and the left of the window, and take their room from it.

## Rules that must always hold
1. Heading cells tile the header exactly, in any window: no gap, no overlap, and nothing outside it.
2. A parent spans exactly its visible children and its subtotal.
3. Every body cell has one row path and one column path, and they're those of the headings beside it and above it.
4. A partly scrolled heading keeps its label in the visible part whenever it fits there.
5. No label is too big for its cell, and no body cell is smaller than I asked for.
6. Headings are turned sideways only if that makes the table smaller, and never one that fits its cell upright.
7. No heading is sideways if, by being upright, it alone would make the table shorter and no wider.

## Other rules
- A heading without children ignores `subtotal` and `is_collapsed`. An open group ignores its `cell_size`.
- A tree without headings has no slots, apart from its total. For a table with one plain column, pass just a total.
- A header has only the levels that are visible, so it gets thinner as groups collapse.
- A stretched heading that needs more room than its levels have thickens the last level.
- A long parent's spare room is shared equally among the slots beneath it. The last slots get the odd units, however they're grouped.
- A label that's too large for the visible part of its cell fills that part, and slides out with the cell.
- Turning is chosen a level at a time, for the rows and then for the columns. It tries all levels together and then each one the other way, starting beside the body, so it may miss a better mix. Upright wins a tie.
- After that, the longest sideways column labels take the width that they need to be upright from a long parent's spare room, but only if that lowers the header.
- A label is turned only if it's wider than it's high, and has some height. Turning never changes a row's height.
- A cell that has no area, as in a level whose labels all measure 0, is left out of a view.
- A window may be scrolled past either end, which leaves that part blank. If it's smaller than a header, it clips the header and shows no body.
- A label's width and height, and a cell size, are at most 2^32 - 1. A cell size is at least 1.
- A centered label with an odd unit of room to spare has that unit after it.
