# Reviews

## 2027-01-07, at 574d34b
**No bug found.** I read the code, and tried it from a separate project that added it with `stet add`:
- The README's three examples, the demo and the large script.
- 200,000 random pairs of trees, up to five levels deep, in pixel sizes, in tiny sizes, with many equal labels, and with sizes from 0 to 2^32 - 1. They mixed limits, forms and pinning. I checked what isn't proved: rule 7, that each axis's turning pays, that it makes no row taller, that pinning leaves the layout alone, and the order of a view's lists. Toggling a column group twice gave the tree back.
- Windows from 0 to 2^56, scrolled as far as the least and the greatest Int, and empty trees. A level squeezed to nothing, and a very long label that keeps its level upright, did as the README says.
- A million rows or columns, in 1, 2, 6 and 20 levels. Laying out took 0.2 to 0.5 s, or about 2 s for 20 levels, and a view under 0.1 ms. A chain of 10,000 levels took 3 to 5 s, and a view of every level took 3 GB, as the README warns.

### For the owner to decide
Each follows the written rules, but could hurt a user. The worst is first. Unless it says otherwise, labels are 16 high, the window is 360×400, and there are 1,600 rows of cell size 20, whose labels are 120 wide.
1. **By default, one long column label can hide every row.** Take four columns of cell size 60, with labels 24, 24, 24 and 400 wide. The last turns, which makes the header 400 high, so the window has no room for a row. With `turn_up_to: 0` the header is 16 high. The README warns of this. Should turning have a limit by default?
2. **A pinned total can hide every other column, at every scroll position.** Take twelve columns of cell size 60, `turn_up_to: 0`, and a pinned total whose label is 240 wide. It fills all 240 units beside the row header, so no other column can be reached. This is the first open question in NOTES.md. Should a total that leaves no room scroll with the rest?
3. **Collapsing a group can make its header much thicker,** though NOTES.md says that a header "gets thinner as groups collapse". Take just one row group, 200 wide, over twelve children 40 wide. Open, it's sideways and the header is 56 wide. Collapsed, it's upright and the header is 200 wide. Likewise, collapsing a column group 200 wide, over four columns of cell size 60, turns it, and takes the header from 32 high to 200. The rules on turning call for both, so I take that sentence to be what's wrong.
4. **A column header that's just over its limit can lose whole words.** Take a group over one column of cell size 120, whose label is 120×16 and has a wrapped form of 64×32. With `header_limit: 30` each level gets 15. Neither form fits, so the wrapped one is cut to 64×15, which loses its second line, where form 0 would have lost one unit. Should a label that has to be cut take the form that loses least?

## 2027-01-08, at 38e7647
**No bug found.** I read the code, and tried what the last review didn't, from separate projects:
- 50,000 random pairs of trees, changing one thing and comparing the answers. Nothing moved with blank, equal or non-ASCII texts, other children inside a collapsed group, limits far out of reach, or a row limit of just the header's width. With turning off, columns are exactly the rows transposed. A column limit of just the header's height changed 6% of the tables, which the settled rule on skipping levels allows.
- 2,000 of those tables scrolled a unit at a time, past both ends, pinned or not. No heading or label jumped or moved backward.
- A caller built as JavaScript and as Wasm. Both gave the native build's answers on 3,000 tables, with sizes of 2^32 - 1, windows of 2^56 and extreme scroll positions among them. Building and laying out a million rows took 2.6 s and 0.7 s.
- `stet prove deps` and `stet release` in a caller that has `must only panic explicitly`. Both pass.
- A million columns of random widths under a very long parent, to load the step that sets labels upright again. That took 1 to 3 s with up to 7 levels, and 6 to 16 s with 21. A million rows beside one chain of 100 narrow headings took 9 s. The README warns of a pass for each level. Views stayed under 0.2 ms.

### For the owner to decide
These are in addition to the four above, and the worst is first. Labels are 16 high, and rows have cell size 20, unless it says otherwise.
1. **A squeeze can cut labels while most of another level stands empty.** Take a row group 192 wide, with a short form of 16, over a child 144 wide, and `header_limit: 180`. Each level gets 90. The group takes its short form and leaves 74 unused, and the child is cut to 90, though the two would fit whole in 160. Adding `label_limit: 150`, which sounds stricter, gives that layout with nothing cut. Should a level give back what its chosen forms don't use?
2. **A long total can get every other row label cut.** Take a group 100 wide over twelve children 100 wide, with `header_limit: 120`. The group turns, the header is 116 wide, and nothing is cut. Add a total 200 wide, with a short form of 40. Now the group stays upright, and it and its children are cut to 60. Turning is judged before the squeeze, where the total leaves it nothing to save. Should row headings turn to meet the limit?
3. **Collapsing a group as the README shows can leave the body blank.** Take two row groups of 100 children each, in a window 400 high at `scroll_y: 3000`. The second group's label is in sight. Toggle it and lay out again, and the same window shows no row, nor a heading to open again. The caller has to bring the scroll position back, which the README doesn't say. Its formula for the end of scrolling also goes negative for a short table. Three rows give -324, and scrolling there puts them at the window's bottom. Should the README say to clamp to `max(layout.height() - window.height, 0)`?
4. **"Narrow" goes by the cell size that was asked for, not by the body cells that come out,** which NOTES.md doesn't say. That matters to a caller who passes `cell_size: 1` to have the labels set the sizes. Over 1,600 rows, a column group 80 wide, above four labels 16 wide, then turns and takes the header from 32 high to 96, though its body cells are 64 wide together. With `cell_size: 16` it stays upright. Likewise, a row group 120 wide doesn't turn beside twelve rows that come out 192 high together. You settled what's narrow as it works today, so I take the wording to be what's wrong.
5. **Within a header limit, turning can make the table larger.** Take a row group 40 wide over twelve children of 144×16, with forms of 72×32 and 32×16, and `header_limit: 100`, against one column of 60. The table is 160×400, and with `turn_up_to: 0` it's 160×256. Turning leaves room for the wrapped form, so the rows grow from 20 to 32. The rules on limits call for this, though NOTES.md also says that "a sideways label never makes its rows taller".
6. **A column's short form isn't used when the header limit stops it from turning.** A label 400 wide, with a form of 56, over cell size 60 and with `header_limit: 100`, makes its column 400 wide. A `label_limit` is needed too, but the README's advice on tall headers names only the header limit.
7. **`toggle` can run out of stack outside a native build,** which is a gap that the README names. It panics at 10,000 levels in JavaScript and at 100,000 in Wasm, and works at a tenth of those. `lay_out` and `view` work at 100,000 in both. A real table is unlikely to get there.
