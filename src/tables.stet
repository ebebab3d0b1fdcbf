// The tables that are printed below the summary.
import unicode { Align }

pub data Row { words: List<Text> }

pub data Table { heading: List<Text>, alignments: List<Align>, rows: List<Row> }

// A table with no rows is left out, along with its blank line.
fn Table.text(self) -> Text {
  if @rows.is_empty() { return "" }
  "\n" + unicode.format_table([@heading] + @rows.map(row => row.words), @alignments)
}

pub fn below(summary: Str, tables: [Table]) -> Text {
  summary + tables.map(table => table.text()).join("")
}
