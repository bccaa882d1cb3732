// Reads back the tables that the command prints.

pub type Row = List<Text>

// For each activity's name, the names that it waits for.
pub type NamedWaits = Map<Text, Set<Text>>

pub fn split_list(cell: Str, separator: Str) -> List<Text> {
  cell.split_text(separator).map(item => "{item.trim()}").filter(item => not item.is_empty())
}

// The tables, without their headings.
pub fn read_tables(report: Str) -> List<List<Row>> {
  split_list(report, "\n\n").map(table => table.lines()[1..].map(line => split_list(line, "  ")))
}

pub fn read_waits(windows: [Row]) -> NamedWaits {
  Map.of(windows, row => (row[0], Set.of(split_list(row.get(5) else "", ","))))
}

pub fn number(cell: Str) -> Int { cell.to_int() else panic("not a number") }
