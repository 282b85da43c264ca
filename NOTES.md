# Notes

## Rules that must always hold
1. Heading cells tile the header exactly, in any window: no gap, no overlap, and nothing outside it.
2. A parent spans exactly its visible children and its subtotal.
3. Every body cell has one row path and one column path. They're those of the headings beside it and above it, with form 0's texts.
4. A partly scrolled heading keeps its label in the visible part whenever it fits there. Scrolling changes neither the label's form nor whether it's cut.
5. Everything fits. No header is thicker than its limit, no label is wider than the label limit or too big for its cell, and no body cell is smaller than the caller asked for.
6. A label is cut only where it has to be, and is marked as cut exactly if it lost some size. An upright label is never cut while one of its forms would fit. If the levels' needs together are within the header limit, that limit cuts no label but a stretched heading's, or one that the label limit already cuts.
7. Turning has to pay, as judged before either header is squeezed. It makes the table smaller, or leaves it the same size with row levels that pass their header limit by less. No heading is sideways if it fits its cell upright, or if setting it alone upright would make the table shorter and no wider.
8. A total that's pinned in a window is wholly in sight at every scroll position from the table's start to its end. Pinning moves no other cell, and changes no size, form, cutting or turning.
9. In any window that reaches past both headers, every row and column can be scrolled into sight.

## Other rules
These are the ones that neither SPEC.md nor README.md gives.

### Headings and sizes
- A collapsed group's subtotal isn't shown.
- A heading without children ignores `subtotal` and `is_collapsed`. An open group ignores its `cell_size`.
- A tree without headings has no slots, apart from its total. For a table with one plain column, pass just a total.
- A header has only the levels that are visible. Collapsing a group can still make it thicker, as when the group's label no longer turns.
- A stretched heading that takes more room than its levels have thickens the last level.
- A long parent's spare room is shared equally among the slots beneath it. The last slots get the odd units, however they're grouped.
- A label's width and height, and a cell size, are at most 2^32 - 1. A cell size is at least 1.

### Turning
- Only narrow headings turn. That goes by the sum of the cell sizes that were asked for beneath a heading, even if its body cells come out larger. A column heading is narrow if its label is over twice as wide as that sum, and a row heading if its label is no wider than it.
- A label is turned only if it's wider than it's high, and has some height. Turning goes by its form and size within the label limit.
- Without a header limit, a sideways label never makes its rows taller. With one, the room that it frees can let another label take a taller form.
- The room that turning saves is the area of the whole table, so collapsing rows can set the column headings upright again.
- A level's labels turn together, even where turning just some would give a smaller table. A label stays sideways with its level if setting it upright would leave the table the same size.
- Turning is chosen a level at a time, for the rows and then for the columns. The search tries all levels together and then each one the other way, starting beside the body. It needn't try every mix, so it may miss one that's smaller, or one that would have met the rows' header limit.
- A column label may turn only if its width, plus the upright heights of the levels that its cell doesn't cover, is within the header limit. The search skips each choice of levels that would pass that limit, even one that would be within it once its longest labels were set upright again.
- Where the rows' header limit breaks a tie in area, the levels are measured by their labels as they'd then stand, without stretched headings. Upright wins any tie that's left.
- After the search, the longest sideways column labels take the width to be upright from a long parent's spare room, but only if that lowers the header.

### Squeezing
- First the last level gives up what stretched headings added to it, as far as the limit calls for. That's just what's beyond its own labels as they stand, even if they stayed upright only because of that room.
- Each further unit comes from the thickest level that's above its need or, if there's none, from the thickest of all. On a tie it's the one furthest from the body.
- Only the forms that are within the label limit count toward a need. A label that has none, or is sideways, needs the thickness that it has.
- A sideways label keeps its form, and is cut if it must be. A stretched heading's label has the thickness of all its levels to fit in.
- Rows and columns are sized last, for the labels as chosen, so a wrapped label can make its rows taller.

### Windows
- A window that's smaller than a header clips the header, and shows no body.
- A label that's too large for the visible part of its cell fills that part, and slides out with the cell.
- A centered label with an odd unit of room to spare has that unit after it.
- A pinned total is in the view once, in the usual order, with its usual index and path. A row or a heading that it hides altogether is left out.
- A pinned total stays in a window that's scrolled past the table's other end, but can leave one that's scrolled past its own.
