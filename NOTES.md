# Notes

## Rules that must always hold
1. A gate that's missing or blocked never changes a cell, and is never taken for zero rain. A gate
   under 10 dBZ that's more than 3 km up gives just what a missing one would.
2. A cell shows the strongest of the valid gates that cover it, whichever radar they came from.
3. A cell that no valid gate covers is reported and drawn as no data, and no other cell is. With a
   period, that's a cell that none covers in any slot.
4. However the scale is edited, no data looks clearly different from dry air and from any rain, and its
   stripes can be seen.
5. A rain rate, or a total, gets the color of the band with the largest lower bound that isn't above it.
6. A stronger echo never gives a lower rain rate.
7. The picture and the table agree at every gauge, for totals as for rates.
8. Rain that isn't known never passes for dry weather. Each total that has a gap is marked, in the
   tables and the picture, and no complete total is. `--hide-under` never leaves out a row that reads
   `no data`, `off the map` or `at least`.
9. Another scan never lowers a total, and neither the scans' order nor a repeated scan changes one.
10. Every scan that's given to a run that succeeds is either merged into its slot or counted as outside
    the period.
11. `--hide-under` either shows each gauge and catchment just as it would be without that option, or
    counts it as under AMOUNT, and never both. Raising AMOUNT never brings a row back, and the picture
    is the same byte for byte.
12. A run never changes a file that holds anything but a PPM picture, so long as nothing else writes to
    `--out` during the save.
13. One bad option or file is enough to refuse a run, and a refused run saves nothing and prints no
    table.

## Other rules
These are the ones that neither SPEC.md nor README.md gives.

### Gates, cells and rates
- Coordinates run from -100,000 to 100,000 km, elevations are between -90° and 90°, and a beam is
  narrower than 180°.
- A gate's distance along the ground is its range times the cosine of the elevation, with the Earth's
  curve ignored. Apart from rule 1, sweeps at every elevation count alike.
- A gate that only touches a cell's edge, or overlaps it by less than a millimeter, doesn't cover it.
- A cell includes its west and south edges, so a gauge on the grid's east or north edge is off the map.
- A rate is rounded to 0.01 mm/h before its band is chosen. Rates aren't capped for hail.
- `-a` and `-b` have to be above 0, and are refused if 100 dBZ would give more than about 9e16 mm/h.
  With a period, that limit is on the sum of that rate over all the slots, whatever the scans hold.

### Periods and catchments
- A slot, `--from` or `--to` that's outside the years 0 to 9999 in UTC is refused.
- A scan with no sweeps counts as its slot's scan, though it sees nothing. A period with no scan in it
  isn't refused, and is all no data.
- With a period, a scan's file is read once for its slot, and again when that slot is merged. It's
  refused if its slot has changed by then.
- In a catchment's mean, a cell that was never seen counts as 0, which is why it's a lower bound.
- `seen` is 100% only for a complete total, but may be 0% for a lower bound.
- Two catchments may have the same name.
- An outline that passes through itself at one of its own corners is accepted, unless two other sides
  cross there.

### Leaving out the quiet rows
- AMOUNT is written in digits, with at most two after a point. So `.5` is accepted, and `5.000`, `+5`
  and `1e2` are refused.
- AMOUNT is compared with a row's rain as it's printed. The count's "of" is all the gauges or
  catchments, including those whose rain isn't known.

### The picture
- The stripes of no data are a lighter shade of a dark color, or a darker shade of a light one. To be
  seen is to have a WCAG contrast ratio of at least 1.15 with their ground.
- Every band has to stand out from both the ground and the stripes, and with `--blend`, so does every
  blended shade. To stand out is to be at least 64 of 255 apart in red, green or blue, and 0.1 apart in
  Oklab once 5% of white is added for the glare on a screen.
- `--blend` splits a band into six shades, which get halfway to the next band's color. It leaves the
  first band, the last, and any that's narrower than 0.06 mm/h flat.
- A map is at most 10,000 pixels each way. If it's narrower than its legend, the space beside it is
  drawn as no data.
- The inside of a gauge's ring always shows the map, even where that cuts into a close neighbor's ring.
- A gauge's number goes to the right of its ring, to the left, above or below, wherever it's whole,
  clear of other numbers, and nearer to its own ring than to any other. If there's no such place, the
  ring has no number, which doesn't affect the table. A larger `--zoom` makes room, except between
  gauges in one cell, which share a ring that has room for two numbers.

### Saving
- The white space after a picture's `P6` is a space, tab, LF, vertical tab, form feed or CR. The rest
  of the file isn't looked at, so a picture that's cut short is replaced.
- An `--out` that's one of the run's inputs, or that can't be read, is refused even if it's empty.
- `--out` is checked once the inputs are read, and again just before the save.
