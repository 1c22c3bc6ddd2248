// How the benchmarks sum up their answers and show their figures.

// Adds an answer to a checksum, so that two runs' answers can be compared.
pub fn fold(checksum: u64, answer: u64) -> u64 { checksum.rotate_left(1) +% answer }

// The widths of a table's first column, and of each of its others.
pub data Columns { title: Size, cell: Size }

pub fn Columns.row(self, title: Str, cells: [Text]) -> Text {
  title.pad_end(@title) + cells.map(cell => cell.pad_start(@cell)).join("")
}
