# Notes

## Open questions
None.

## Rules that must always hold
1. A missing or blocked gate never changes a cell, and is never taken for zero rain.
2. A cell shows the strongest of the valid gates that cover it, whichever radar they came from.
3. A cell that no valid gate covers is reported and drawn as no data, and no other cell is. With a
   period, that's a cell that none covers in any slot.
4. No data looks clearly different from dry air, and from any rain, however the scale is edited.
5. A rain rate, or a total, gets the color of the band with the largest lower bound that isn't above it.
6. A stronger echo never gives a lower rain rate.
7. The picture and the table agree at every gauge, for totals as for rates.
8. A run never changes a file that holds anything but a PPM picture.
9. A refused run saves nothing and prints no table.
10. The stripes of no data can be seen, whatever its color.
11. A gap never passes for dry weather: each total that has one is marked, in the tables and the
    picture, and no complete total is.
12. Another scan never lowers a total, and neither the scans' order nor a repeated scan changes one.
13. A row that's shown says just what it says without `--hide-under`, and the picture is the same byte
    for byte.
14. Every gauge and catchment is either shown or counted as under AMOUNT, and never both.
15. Raising AMOUNT never brings a row back.
16. A gate under 10 dBZ that's more than 3 km up gives just what `M` would give in its place.
17. Every scan that's given to a run that succeeds is either merged into its slot or counted as outside
    the period.
18. `--hide-under` never leaves out a row that reads `no data`, `off the map` or `at least`.

## Other rules
- A gate covers each cell that it overlaps, and a gauge reads its cell. So a gauge under a blocked gate
  takes the value of the valid gates that reach its cell.
- A gate that only touches a cell's edge, or overlaps it by less than a millimeter, doesn't cover it.
- A gate's distance along the ground is its range times the cosine of the elevation. The Earth's
  curve is ignored. Apart from rule 16, sweeps at every elevation count alike.
- Coordinates run from -100,000 to 100,000 km, elevations are between -90° and 90°, and a beam is
  narrower than 180°.
- One bad file stops the run, and nothing is saved or printed. To go on without that radar, leave its
  file out.
- The files' formats are those in README.md.
- A scan with no `end` line is refused, since it may have been cut short. One with no sweeps, from a
  radar that's down, is accepted.
- The grid, the scale, the gauges and the catchments have no `end` line, so one that's cut short may be
  accepted. A catchment that's cut after a third corner then has the wrong outline.
- A number such as -99 or -999 is refused as a gate, and isn't read as missing or as dry.
- Without a period, scans from different slots are refused.
- A slot, `--from` or `--to` that's outside the years 0 to 9999 in UTC is refused.
- A rate is rounded to 0.01 mm/h before its band is chosen, so the picture agrees with the table.
  Rates aren't capped for hail.
- `-a` and `-b` have to be above 0, and are refused if 100 dBZ would give more than about 9e16 mm/h.
  With a period, that limit is on the sum of that rate over all the slots, whatever the scans hold.
- A cell includes its west and south edges, so a gauge on the grid's east or north edge is off the map.
- Two bands can't have the same lower bound.
- The stripes of no data are a shade of its color, and every band has to stand out from both. With
  `--blend`, so does every blended shade. To stand out is to be at least 64 of 255 apart in red, green
  or blue, and 0.1 apart in Oklab once 5% of white is added for the glare on a screen.
- The check on a scale assumes ordinary color vision.
- The stripes are lighter on a dark color, and darker on a light one. To be seen is to have a WCAG
  contrast ratio of at least 1.15 with their ground.
- Bands are flat unless `--blend` is given.
- `--blend` splits a band into six shades, which get halfway to the next band's color. It leaves the
  first band, the last, and any that's narrower than 0.06 mm/h flat.
- A map is at most 10,000 pixels each way. If it's narrower than its legend, the space beside it is
  drawn as no data.
- Markers may hide the cells around a gauge, and `--bare` shows those cells. The inside of a ring
  always shows the map, even where that cuts into a close neighbor's ring.
- A gauge's number goes to the right of its ring, to the left, above or below, wherever it's whole,
  clear of other numbers, and nearer to its own ring than to any other. If there's no such place, the
  ring has no number, which doesn't affect the table. A larger `--zoom` makes room, except between
  gauges in one cell, which share a ring that has room for two numbers.
- The white space after a picture's `P6` is a space, tab, LF, vertical tab, form feed or CR. The rest
  of the file isn't looked at, so a picture that's cut short is replaced.
- An `--out` that's one of the run's inputs is refused as an input, even if it's empty. One that
  can't be read exits with 3, even if it's empty or a picture.
- `--out` is checked once the inputs are read, and again just before the save.
- Nothing else writes to `--out` during the save. Rule 8 relies on that, since a file that's put there
  after the last check is replaced.
- A scan with no sweeps counts as its slot's scan, though it sees nothing. A period with no scan in it
  isn't refused, and is all no data.
- With a period, a scan is read once for its slot, and again when that slot is merged. It's refused if
  its slot has changed by then. A scan from a pipe can't be read again, so it's held in memory.
- In a catchment's mean, a cell that was never seen counts as 0, which is why it's a lower bound.
- `seen` is 100% only for a complete total, but may be 0% for a lower bound.
- Two catchments may have the same name.
- An outline that passes through itself at one of its own corners is accepted, unless two other sides
  cross there.
- The dots of a gap have the color of no data's ground. One of them touches the cell's middle pixel,
  so it shows inside a gauge's ring.
- `--hide-under` leaves out a row just if its rate, or its complete total, is less than AMOUNT as
  printed. The count's "of" is all the gauges or catchments, including those whose rain isn't known.
- AMOUNT is written in digits, with at most two after a point. So `.5` is accepted, and `5.000`, `+5`
  and `1e2` are refused.
