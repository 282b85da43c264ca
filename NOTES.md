# Notes

## Open questions
This was decided without the owner.
- **Should every mix of row levels be tried, to meet the header limit?** It isn't. The limit only breaks ties between the choices that the search compares, a level at a time. Take a group 100 wide over children 150 wide, of cell size 150, with a total 200 wide and a limit of 120. The group turns, the children stay upright in the total's room, and they're cut to 104. Turning just the children would have fitted.

## Rules that must always hold
These hold with any limits, and with or without pinning.
1. Heading cells tile the header exactly, in any window: no gap, no overlap, and nothing outside it.
2. A parent spans exactly its visible children and its subtotal.
3. Every body cell has one row path and one column path, and they're those of the headings beside it and above it.
4. A partly scrolled heading keeps its label in the visible part whenever it fits there.
5. No label, as chosen and cut, is too big for its cell, and no body cell is smaller than I asked for.
6. Headings are turned sideways only if that makes the table smaller before either header is squeezed, or leaves it the same size with row levels that pass their header limit by less. One that fits its cell upright never is.
7. No heading is sideways if, by being upright, it alone would make the table shorter and no wider before either header is squeezed.
8. No header is thicker than its limit, and no label is wider than the label limit, whatever is collapsed or turned.
9. A label is marked as cut exactly if it lost some size, and an upright label is never cut while one of its forms would fit.
10. Scrolling changes neither a label's form nor whether it's cut, and paths always carry form 0's texts.
11. Without limits, other forms change no answer.
12. A total that's pinned in a window is wholly in sight at every scroll position from the table's start to its end.
13. Pinning moves no cell but the total's, and changes no size, form, cutting or turning.
14. In any window that reaches past both headers, every row and column can be scrolled into sight.
15. If the levels' needs together are within the header limit, that limit cuts no label but a stretched heading's, or one that the label limit already cuts.

## Limits, in order
1. Each label takes its first form that's within the label limit. If none is, it takes the one that loses the least area by being cut to that width, the last on a tie. The next steps use that size, and so does `turn_up_to`.
2. Turning is chosen. A column label may turn only if its width, plus the upright heights of the levels that its cell doesn't cover, is within the columns' header limit. The search skips each choice of levels that would pass that limit, even one that would be within it once its longest labels were set upright again. The rows' header limit only breaks ties: of two choices of row levels that give the same area, the one whose levels pass it by less wins. The levels are measured by their labels as they'd then stand, without stretched headings.
3. A header that's still over its limit is squeezed to exactly the limit. First the last level gives up what stretched headings added to it, as far as needed. That's just what's beyond its own labels as they stand, even if they stayed upright only because of that room. Then each further unit comes from the thickest level that's above its need or, if there's none, from the thickest of all. On a tie it's the one furthest from the body. A level may reach 0.
   - A label's *need* is the least thickness among its forms that are within the label limit. If it has none, or is sideways, it's the thickness that it has.
   - A level's need is the greatest among its labels, leaving out stretched headings.
4. In a squeezed header, each upright label takes its first form that fits both the label limit and its cell's thickness, which for a stretched heading is that of all its levels. If none does, it takes the one that loses the least area by being cut to fit both, the last on a tie. A sideways label keeps its form, and is cut if it must be. Nothing more turns.
5. Rows and columns are then sized for those labels, so a wrapped label can make its rows taller.

## A pinned total
This is for rows. Columns are alike, from left to right.
- Pinning is off by default. A tree without a total ignores it, and a group's subtotal is never pinned.
- A total is pinned only in a window where it takes at most half of the room beyond the header. In any other, its axis is shown as without pinning.
- A total that comes after the headings is shown against the window's bottom edge, whenever its own place would reach below that edge.
- A total that comes before them is shown just beneath the column header, whenever its own place would start above there.
- At any other time it's in its own place. So it follows the last row of a short table with no gap, and can leave the window if that's scrolled past the total's own end of the table.
- The other rows and their headings keep their whole areas. Their visible areas stop at the total, and one that it hides altogether is left out of the view. A label slides within its cell to stay clear of it.
- The total's heading, row and body cells move together, in both their visible and their whole areas. Each is in the view once, in the usual order, with its usual index, path and size.

## Other rules
- The headers don't scroll away. They stay at the top and the left of the window, and take their room from it.
- A collapsed group takes one slot, whose path says that it's collapsed. Its subtotal has none.
- A heading without children ignores `subtotal` and `is_collapsed`. An open group ignores its `cell_size`.
- A tree without headings has no slots, apart from its total. For a table with one plain column, pass just a total.
- A header has only the levels that are visible, so it gets thinner as groups collapse.
- A stretched heading that needs more room than its levels have thickens the last level.
- A long parent's spare room is shared equally among the slots beneath it. The last slots get the odd units, however they're grouped.
- A label that's too large for the visible part of its cell fills that part, and slides out with the cell.
- Only narrow headings turn. A column heading is narrow if its label is over twice as wide as its body cells together. A row heading is narrow if its body cells are together as tall as its label is wide.
- The room that turning saves is the area of the whole table, so collapsing rows can set the column headings upright again.
- A level's labels turn together, even where turning just some would give a smaller table. A label stays sideways with its level if setting it upright would leave the table the same size.
- Turning is chosen a level at a time, for the rows and then for the columns. It tries all levels together and then each one the other way, starting beside the body, so it may miss a better mix. Upright wins any tie that the rows' header limit leaves.
- After that, the longest sideways column labels take the width that they need to be upright from a long parent's spare room, but only if that lowers the header.
- A label is turned only if it's wider than it's high, and has some height. A sideways label never makes its rows taller.
- A cell that has no area, as in a level whose labels all measure 0, is left out of a view.
- A window may be scrolled past either end, which leaves that part blank, apart from a pinned total. If it's smaller than a header, it clips the header and shows no body.
- A label's width and height, and a cell size, are at most 2^32 - 1. A cell size is at least 1. Both limits run from 1 to 2^32 - 1.
- A centered label with an odd unit of room to spare has that unit after it.
