# Reviews

## 2027-01-07, at a28adc3
**No bug found.**

### What was tried
- 3,000 made-up runs against a separate model, for one slot and for periods, with catchments and with
  `--hide-under` at and beside a row's own rain. Every table and count matched exactly, as did each
  cell's colors in the bare map. They had beams of 0.001° to 179.999°, cells of 2 m to 100 km, sites
  and gauges on cell edges, self-crossing outlines, time zones, and shuffled and repeated scans.
- Odd amounts, times, power laws, scales and gauges' names, and the usual picture by eye.
- A scan cut at every byte, piped, linked, joined to another, and replaced during a run. `--out` as a
  link, a dangling link, a device, an input, and a file that appears during the run.
- The largest grid (6 s), the largest for totals with 300 catchments of 2,000 corners (8 s), 20,000
  gauges with markers (4 s), and 5,000 bands.

### For the owner to decide
None of these breaks a written rule. The first two were settled before `--hide-under` came, and now
they can take a row out of the table.

1. **A gauge under a blocked gate can be left out as dry.** Take a grid with `southwest 0 0`, `cell 1`,
   2 columns and 1 row, the gauge `0.5 0.5 Weir`, and a scan with `site 0 0.5`,
   `sweep elevation 0 beam 1 start 0 length 1 gates 2` and `ray 90 B -30`. The dry gate reaches just
   4 cm into the gauge's cell. Weir reads 0.00, is `100%` seen over that slot, and `--hide-under 0.01`
   leaves it out. Should so small an overlap count as seeing a cell?
2. **A file that's cut short can give a wrong figure with no warning.** Cut sample/river.catchments to
   150 bytes, and run README.md's totals. Upper Otter reads `2.56  100%` and not 0.42, and Tanners Brook
   is gone. Cut it to 5 lines and add `--hide-under 1`, and the only trace is
   `Catchments under 1.00 mm: 1 of 1`. A scale that's cut after `from 5` is accepted too, so 115 mm/h
   gets the color of 5.
3. **One slot with no scan stops `--hide-under` from leaving out anything.** Run README.md's totals
   with `--to 2027-01-07T06:45:00Z --hide-under 5`, and it says `Gauges under 5.00 mm: 0 of 6`. That's
   the safe answer to the open question in NOTES.md, but one lost slot in a day has the same effect.
4. **An option that's given twice keeps its last value, with no warning.** `--gauges a --gauges b` prints
   only b's gauges, and `--catchments` does the same. With `--hide-under`, a row from the first list
   could be taken for a quiet one. Should a repeat be refused?

## 2027-01-07, a second review, at 6ec0c71
**No bug found.** This one looked where the review above didn't.

### What was tried
- 20,000 runs with extreme numbers and times, and with lines dropped or doubled, in all five kinds of
  file. None panicked or hung, and no refused run saved or printed anything.
- All 15,001 dBZ values under 12 power laws, against 60-digit arithmetic. They matched, except that
  three exact halves went down, as 0.025 does to 0.02 for 10 dBZ with `-a 400 -b 1`. No rule covers that.
- 2,000 scenes, each moved, mirrored both across and diagonally, and with its gates, beams or cells
  halved. Each gave the same mosaic, in cells down to 1 m.
- The legend's swatches, read back for 300 scales, and crowded, thin and narrow maps by eye.
- Slow and named pipes, standard input, UTF-16 and Latin-1 text, odd file names, mistyped options, a
  full or closed output, a save that's killed or hits a size limit, and eight runs with one `--out`.
- Three scans with 55 million gates in all (3 s, or 13 s on a grid of 10,000 rows), 20,000 catchments
  (2 s), an outline of 500,000 corners (8 s), and a month of 8,928 scans with 43,200 gates each, on a grid
  of the sample's size (115 s and 16 MB).

### For the owner to decide
None of these breaks a rule that you gave. The first two use a grid with `southwest 200 0`, `cell 1`,
1 column and 1 row, the gauge `200.5 0.5 Weir`, scans with `site 0 0.5`, and
`--from 2027-01-07T06:00:00Z --to 2027-01-07T07:00:00Z --every 60`. Each sweep has
`beam 1 start 0 length 250 gates 1`.

1. **A scan with the wrong time is skipped without a word, and the total still reads as complete.** One
   radar has `ray 90 10` and another has `ray 90 50`, both at elevation 0, and Weir reads `48.62  100%`.
   Write the second one's slot as `06:00:00+01:00`, and Weir reads `0.15  100%`, under the same summary.
   `--hide-under 5` then leaves it out. Without a period, those two scans are refused. Should the summary
   count the skipped scans, or the slots that have fewer scans than the rest?
2. **A sweep that passes far above the rain makes a blocked cell read as dry.** One scan has `ray 90 B` at
   elevation 0.5, and `ray 90 -30` at elevation 10, which is 35 km up by then. Weir reads `0.00  100%`,
   and `--hide-under 0.01` leaves it out. NOTES.md says that all elevations count alike, but README.md's
   limits don't. With full volume scans, any blocked sector could look like this. Should a gate above
   some height count as seeing a cell?
3. **A gauge can vanish into the name of the one before it.** Put U+2028 or a vertical tab, which some
   word processors use for a line break, between `30.0 38.5 High Reservoir` and `57.2 40.6 Mill Weir`.
   On the sample, they make one row of 0.24 mm/h with an odd name. With `--hide-under 5`, the only trace
   of Mill Weir's 115.31 is `Gauges under 5.00 mm/h: 1 of 1`. Should such a name be refused?
4. **A lost `catchment` line joins two outlines.** Take `catchment Tanners Brook` out of
   sample/river.catchments, and run README.md's totals. Upper Otter reads `at least 1.95  76%` and not
   `0.42  100%`, with no warning. Should an outline that crosses itself still be accepted?
5. **README.md says of a total that "only the finished figure is rounded",** but each slot's rate is
   rounded first, as the ticket asked. A day at -14 dBZ gives 0.00 mm and not 0.12, and one at -13.5
   gives 0.24 and not 0.13. The sentence could say so.
6. **`-o FILE > FILE` loses the table,** and exits with 0. The file holds just the picture.
