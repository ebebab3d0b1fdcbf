# Reviews

## 2027-01-07, at a28adc3
**No bug found.**

### What was tried
- 3,000 made-up runs against a separate model, for one slot and for periods, with catchments and with
  `--hide-under` at and beside a row's own rain. Every table and count matched exactly, as did each
  cell's colors in the bare map. They had beams of 0.001° to 179.999°, cells of 2 m to 100 km, sites
  and gauges on cell edges, self-crossing outlines, time zones, and shuffled and repeated scans.
- Odd amounts, times, power laws, scales and gauges' names, and the usual picture by eye.
- A scan cut at every byte, piped, linked, joined to another, and replaced during a run. `--out` as a
  link, a dangling link, a device, an input, and a file that appears during the run.
- The largest grid (6 s), the largest for totals with 300 catchments of 2,000 corners (8 s), 20,000
  gauges with markers (4 s), and 5,000 bands.

### For the owner to decide
None of these breaks a written rule. The first two were settled before `--hide-under` came, and now
they can take a row out of the table.

1. **A gauge under a blocked gate can be left out as dry.** Take a grid with `southwest 0 0`, `cell 1`,
   2 columns and 1 row, the gauge `0.5 0.5 Weir`, and a scan with `site 0 0.5`,
   `sweep elevation 0 beam 1 start 0 length 1 gates 2` and `ray 90 B -30`. The dry gate reaches just
   4 cm into the gauge's cell. Weir reads 0.00, is `100%` seen over that slot, and `--hide-under 0.01`
   leaves it out. Should so small an overlap count as seeing a cell?
2. **A file that's cut short can give a wrong figure with no warning.** Cut sample/river.catchments to
   150 bytes, and run README.md's totals. Upper Otter reads `2.56  100%` and not 0.42, and Tanners Brook
   is gone. Cut it to 5 lines and add `--hide-under 1`, and the only trace is
   `Catchments under 1.00 mm: 1 of 1`. A scale that's cut after `from 5` is accepted too, so 115 mm/h
   gets the color of 5.
3. **One slot with no scan stops `--hide-under` from leaving out anything.** Run README.md's totals
   with `--to 2027-01-07T06:45:00Z --hide-under 5`, and it says `Gauges under 5.00 mm: 0 of 6`. That's
   the safe answer to the open question in NOTES.md, but one lost slot in a day has the same effect.
4. **An option that's given twice keeps its last value, with no warning.** `--gauges a --gauges b` prints
   only b's gauges, and `--catchments` does the same. With `--hide-under`, a row from the first list
   could be taken for a quiet one. Should a repeat be refused?
