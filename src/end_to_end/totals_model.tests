// Holds the totals of made-up storms to a slow model, which adds up what the command prints for
// each slot alone. It must call none of the program's own sums, or it would share their slips.
import random
import mosaic/outlines { held_cells }
import server/scenarios { read_file_bytes }
import ../main { run_with, with_tool }
import ./helpers/ppm { read_picture, reading_for }
import ./helpers/printouts { paragraphs, table_lines }
import ./helpers/storms { Storm, cell_numbered, slot_time, write_storm }

fn Storm.run(self, options: Str, files: [Text]) -> List<List<Text>> {
  paragraphs(run_with(@arguments(options, files)))
}

// Each cell's rates in the slots that saw it, in hundredths, as runs without a period print them.
fn Storm.rates(self) -> List<List<Int>> {
  var rates = List.filled(@grid.columns * @grid.rows, List<Int>())
  for names in @scans {
    if names.is_empty() { continue }
    table = run_with("--gauges gauges --bare --zoom 1 {names.join(" ")}").stdout
    for index, line in table.lines()[4..] {
      if line.words().last()?.replace(".", "").to_int() is some(rate) { rates[index].push(rate) }
    }
  }

  rates
}

// The model: the mean over some cells, which have these rates between them.
fn Storm.depth(self, rates: [Int], cells: Int) -> Text {
  hundredths = (2 * rates.sum() * @step + 60 * cells) / (120 * cells)
  "{hundredths / 100}.{(hundredths % 100).zero_pad(2)}"
}

fn Storm.row_end(self, rates: [Int], cells: Int) -> Text {
  if rates.is_empty() { return "no data 0%" }
  mark = if rates.size < cells * @scans.size { "at least " } else { "" }
  "{mark}{@depth(rates, cells)} {100 * rates.size / (cells * @scans.size)}%"
}

fn Storm.expected_paragraphs(self, rates: [List<Int>]) -> List<List<Text>> {
  end = slot_time(@scans.size, @step).replace("T", " ").replace("Z", " UTC")
  summary: List<Text> = [
    "2027-01-07 06:00:00 UTC to {end}",
    "Slots with no scan: {@scans.count(names => names.is_empty())} of {@scans.size}",
    "Scans outside the period: 2 of {@files().size + 2}",
    "Cells with no data: {rates.count(seen => seen.is_empty())} of {rates.size}",
    "Cells with a gap: {rates.count(seen => 0 < seen.size < @scans.size)} of {rates.size}",
  ]

  var gauges: List<Text> = ["# gauge mm seen"]
  for index, seen in rates { gauges.push("{index + 1} Weir {@row_end(seen, 1)}") }
  if @outlines.is_empty() { return [summary, gauges] }

  var catchments: List<Text> = ["catchment mm seen"]
  for corners in @outlines {
    cells = held_cells(corners, @grid)
    seen = cells.flat_map(cell => copy rates[cell.row * @grid.columns + cell.column])
    catchments.push("Otter {@row_end(seen, cells.size)}")
  }

  [summary, gauges, catchments]
}

fn Storm.check_picture(self, rates: [List<Int>], zoom: Int, reach: Int) {
  picture = read_picture(@grid.rows, zoom)
  for index, seen in rates {
    cell = cell_numbered(@grid, index)
    colors = picture.colors_in(cell, reach)
    if seen.is_empty() {
      expect Set<Text>.of(["303030", "4f4f4f"]).has_all(colors)
    } else {
      has_gap = seen.size < @scans.size
      expect picture.reading(cell) == reading_for(@depth(seen, 1))
      expect (colors.size, colors.has("303030")) == if has_gap { (2, true) } else { (1, false) }
    }
  }
}

type TotalsZoom = Int where 2 <= it <= 20

test "the totals are the model's, in the tables and both pictures" (seed: u64, zoom: TotalsZoom)
    with scenarios {
  with_tool(() => {
    storm = write_storm(seed)
    rates = storm.rates()
    expect storm.run("--zoom {zoom} --bare", storm.files()) == storm.expected_paragraphs(rates)
    storm.check_picture(rates, zoom, reach: zoom)

    // Every cell has a marker here, so this looks inside the rings.
    expect storm.run("--zoom {zoom}", storm.files()) == storm.expected_paragraphs(rates)
    storm.check_picture(rates, zoom, reach: 2)
  })
}

test "order and repeats change no total, and another scan lowers none" (seed: u64) with scenarios {
  with_tool(() => {
    storm = write_storm(seed)
    all = storm.run("--zoom 2 --bare", storm.files())
    picture = read_file_bytes("map")

    var rng = random.new(seed), mixed = storm.files() + storm.files().first_items(2)
    rng.shuffle(edit mixed)
    var recounted = copy all
    recounted[0][2] = "Scans outside the period: 2 of {mixed.size + 2}"
    expect storm.run("--zoom 2 --bare", mixed) == recounted
    expect read_file_bytes("map") == picture

    fewer = storm.run("--zoom 2 --bare", storm.files().filter(name => name != mixed[0]))
    rows = table_lines(all)
    for at, row in table_lines(fewer) {
      if depth_in(row) is some(less) { expect depth_in(rows[at]) is some(more) and more >= less }
    }
  })
}

fn depth_in(line: Str) -> F64? { line.words().first_where(word => word.has('.'))?.to_float() }

// Without this, the storms could all come to be no data, and the model would still agree.
test "the storms have complete totals and gaps, at gauges and over catchments" with scenarios {
  with_tool(() => {
    var lines = List<Text>()
    for seed in 0..20 {
      storm = write_storm(u64(seed))
      lines.append(table_lines(storm.run("--zoom 2 --bare", storm.files())))
    }

    for name in ["Weir", "Otter"] {
      for words in ["100%", "at least", "no data"] {
        expect lines.count(line => line.contains(name) and line.contains(words)) >= 3
      }
    }
  })
}
