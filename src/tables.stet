// Lays out what a run prints, and decides which rows of its tables are left out.
import unicode { Align }

// In mm/h or in mm, whichever the table has.
pub type Rain = Decimal(2)
pub type Amount = Rain where 0.01 <= it <= 10_000

// `rain` is none unless all of it was seen.
pub data Row { words: List<Text>, rain: Rain? }

pub data Table {
  title: Text,
  unit: Text,
  heading: List<Text>,
  alignments: List<Align>,
  rows: List<Row>,
}

// `read` alone would also take 1e2, and 5.000, which some people write for five thousand.
pub fn parse_amount(word: Str) -> Amount? {
  (_, decimals) = word.cut('.')
  if decimals is some(digits) and digits.size > 2 { return none }
  if not word.bytes.all(byte => byte is '0'..='9' | '.') { return none }
  Amount.of(try Rain.read(word))
}

// Rain that isn't known may have been heavy, so it's under no amount.
fn Row.is_under(self, amount: Amount) -> Bool { @rain is some(rain) and rain < amount }

fn Table.shown_rows(self, hide_under: Amount?) -> List<Row> {
  claim if hide_under is none { result == @rows }

  // Just those with less rain go, and the rest are unchanged and in their order.
  claim if hide_under is some(amount) {
    result == @rows.filter(row => not (row.rain is some(rain) and rain < amount))
  }

  // Nobody is led to think that it's quiet where the rain isn't known.
  claim every row in @rows {
    if row.rain is none { result.has(row) }
  }

  amount = hide_under else return @rows
  @rows.filter(row => not row.is_under(amount))
}

fn Table.count_under(self, amount: Amount) -> Int {
  // Each row is either shown or counted.
  claim result + @shown_rows(amount).size == @rows.size

  @rows.count(row => row.is_under(amount))
}

pub proof fn higher_amount_brings_no_row_back(table: Table, lower: Amount, higher: Amount) {
  require lower <= higher

  claim every row in table.shown_rows(higher) { table.shown_rows(lower).has(row) }
}

// A line of the summary, as in "Cells with no data: 6,248 of 43,200".
pub fn count_line(label: Str, count: Int, all: Int) -> Text {
  "{label}: {count.with_commas()} of {all.with_commas()}\n"
}

fn Table.line_for_hidden_rows(self, amount: Amount) -> Text {
  if @rows.is_empty() { return "" }
  count_line("{@title} under {amount} {@unit}", @count_under(amount), @rows.size)
}

// A table with no rows is left out, along with its blank line.
fn Table.text(self, hide_under: Amount?) -> Text {
  shown = @shown_rows(hide_under)
  if shown.is_empty() { return "" }
  "\n" + unicode.format_table([@heading] + shown.map(row => row.words), @alignments)
}

// All that a run prints: the summary, the counts of the rows that are left out, and the tables.
pub fn printout(summary: Str, tables: [Table], hide_under: Amount?) -> Text {
  var text = Text(summary)
  if hide_under is some(amount) {
    for table in tables { text += table.line_for_hidden_rows(amount) }
  }

  for table in tables { text += table.text(hide_under) }
  text
}
