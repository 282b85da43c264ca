// Lays out the nested row and column headings of a cross-table.

pub module
