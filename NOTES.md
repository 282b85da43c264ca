# Notes

## Open questions
SPEC.md is a short brief, so these were decided without the owner.
- **What is a narrow heading, and what saves room?** A column heading is narrow if its label is over twice as wide as its body cells together. A row heading is narrow if its body cells are together as tall as its label is wide. Room is the area of the whole table, so collapsing rows can set the column headings upright again.
- **Does a collapsed group show its subtotal?** Not as a second slot. The group takes one slot, whose path says that it's collapsed, and the caller puts the group's total there.
- **Do the headers scroll away?** No. They stay at the top and the left of the window, and take their room from it.

## Rules that must always hold
1. Heading cells tile the header exactly, in any window: no gap, no overlap, and nothing outside it.
2. A parent spans exactly its visible children and its subtotal.
3. Every body cell has one row path and one column path, and they're those of the headings beside it and above it.
4. A partly scrolled heading keeps its label in the visible part whenever it fits there.
5. No label is too big for its cell, and no body cell is smaller than I asked for.
6. Headings are turned sideways only if that makes the table smaller, and never one that fits upright.
