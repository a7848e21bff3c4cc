// Reads the tables in a report.

// Returns the cells of the table under a title, or no rows if the report has no such section.
pub fn table_under(report: Str, title: Str) -> List<List<Text>> {
  section =
    report.split_text("\n\n").first_where(section => section.starts_with(title)) else return []
  section.lines()[2..].map(line => line.words().map(word => word.replace(",", "")))
}

pub fn number(cell: Str) -> Int { cell.to_int() else panic("the cell isn't a number") }

fn address(cell: Str) -> Int {
  Int(cell.trim_prefix("0x").parse_digits(16) else panic("the cell isn't an address"))
}

pub fn addresses(row: [Text]) -> List<Int> {
  row.filter(cell => cell.starts_with("0x")).map(address)
}

// Returns the two ends of each recommended link.
pub fn links_in(report: Str) -> List<(Int, Int)> {
  table_under(report, "Recommended").map(row => {
    if addresses(row) is [from, to] { (from, to) } else { (number(row[1]), number(row[3])) }
  })
}

// Returns how long the mark is for someone who takes the advice of a report. The report has to be
// for one number of workers.
pub fn advised_ticks(report: Str) -> Int {
  if table_under(report, "Predicted").first() is some(row) { return number(row[2]) }
  number(table_under(report, "Marking")[0][1])
}
