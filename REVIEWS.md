# Reviews

## 2027-01-07, at 574d34b
**No bug found.** I read the code, and tried it from a separate project that added it with `stet add`:
- The README's three examples, the demo and the large script.
- 200,000 random pairs of trees, up to five levels deep, in pixel sizes, in tiny sizes, with many equal labels, and with sizes from 0 to 2^32 - 1. They mixed limits, forms and pinning. I checked what isn't proved: rule 7, that each axis's turning pays, that it makes no row taller, that pinning leaves the layout alone, and the order of a view's lists. Toggling a column group twice gave the tree back.
- Windows from 0 to 2^56, scrolled as far as the least and the greatest Int, and empty trees. A level squeezed to nothing, and a very long label that keeps its level upright, did as the README says.
- A million rows or columns, in 1, 2, 6 and 20 levels. Laying out took 0.2 to 0.5 s, or about 2 s for 20 levels, and a view under 0.1 ms. A chain of 10,000 levels took 3 to 5 s, and a view of every level took 3 GB, as the README warns.

### For the owner to decide
Each follows the written rules, but could hurt a user. The worst is first. Unless it says otherwise, labels are 16 high, the window is 360×400, and there are 1,600 rows of cell size 20, whose labels are 120 wide.
1. **By default, one long column label can hide every row.** Take four columns of cell size 60, with labels 24, 24, 24 and 400 wide. The last turns, which makes the header 400 high, so the window has no room for a row. With `turn_up_to: 0` the header is 16 high. The README warns of this. Should turning have a limit by default?
2. **A pinned total can hide every other column, at every scroll position.** Take twelve columns of cell size 60, `turn_up_to: 0`, and a pinned total whose label is 240 wide. It fills all 240 units beside the row header, so no other column can be reached. This is the first open question in NOTES.md. Should a total that leaves no room scroll with the rest?
3. **Collapsing a group can make its header much thicker,** though NOTES.md says that a header "gets thinner as groups collapse". Take just one row group, 200 wide, over twelve children 40 wide. Open, it's sideways and the header is 56 wide. Collapsed, it's upright and the header is 200 wide. Likewise, collapsing a column group 200 wide, over four columns of cell size 60, turns it, and takes the header from 32 high to 200. The rules on turning call for both, so I take that sentence to be what's wrong.
4. **A column header that's just over its limit can lose whole words.** Take a group over one column of cell size 120, whose label is 120×16 and has a wrapped form of 64×32. With `header_limit: 30` each level gets 15. Neither form fits, so the wrapped one is cut to 64×15, which loses its second line, where form 0 would have lost one unit. Should a label that has to be cut take the form that loses least?
