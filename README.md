# radar-mosaic

This command is for a volunteer flood-watch group, which gets scans from three weather radars that
overlap above its river basin. A member gives it the scans for one time, which is called a slot. It
saves a map of the rain as a PPM picture, and prints the rain rate at each of the group's gauges. It can
also add up the rain over a period, at the gauges and over catchments.

Where the radars overlap, the strongest echo wins. A place that no radar saw is striped in the picture
and reads "no data" in the table, so that nobody takes it for a dry one. The main rules are proved one step
at a time, while reading the files, the beams' geometry and joining the steps are only tested.
[A section below](#whats-proved-and-whats-only-tested) says just which is which.

## Mapping one slot
Run this in the project's top folder. It builds the command, and maps the invented basin in sample/:

    stet build
    tmp/main --grid sample/basin.grid --scale sample/rain.scale \
      --gauges sample/river.gauges -o tmp/basin.ppm sample/*.scan

It saves the map as tmp/basin.ppm, and prints this. A dBZ is the unit of an echo's strength. The rows'
numbers match the markers on the map, though a crowded marker may have none:

    2027-01-07 06:00:00 UTC
    Cells with no data: 6,248 of 43,200

    #  gauge             dBZ         mm/h
    1  Mill Weir       56.00       115.31
    2  Otter Bridge    31.00         3.16
    3  Tanners Ford    42.00        15.38
    4  High Reservoir  13.00         0.24
    5  Ridge Farm          -      no data
    6  Estuary             -  off the map

The scans all have to be for the same slot. One bad file stops the run, so to go on without that radar,
leave its file out.

| Option | What it does |
|-|-|
| `-a 300 -b 1.4` | Sets the power law Z = a R^b. The default is Marshall and Palmer's 200 and 1.6. |
| `--blend` | Shades each band toward the next one's color. Without it, the bands are flat. |
| `--zoom 4` | Sets how many pixels wide a cell is. The default is as many as fit in 800, or else 1. |
| `--bare` | Draws only the cells, with no legend and no markers. |
| `--hide-under 5` | Leaves the rows that had less rain out of the tables, as shown below. |

An option that takes a value is refused if it's given twice, even with the same value. `--blend` and
`--bare` may be repeated.

`--out`, or `-o`, may name a new file, an empty one, `/dev/null`, or a PPM picture, which is a file that
begins with `P6` and white space. Its name doesn't matter, and a link is judged by the file that it
leads to. Any other file is left as it was.

It exits with 2 for a bad option or input file, or an `--out` that holds something else. It exits with
3 if the output can't be written, or if `--out` is a folder, a pipe or a file that can't be read.

## Totals over a period
`--from`, `--to` and `--every` ask for totals in mm. In the sample's second slot, one radar is down:

    tmp/main --grid sample/basin.grid --scale sample/rain.scale \
      --gauges sample/river.gauges --catchments sample/river.catchments \
      --from 2027-01-07T06:00:00Z --to 2027-01-07T06:30:00Z --every 15 \
      -o tmp/totals.ppm sample/*.scan sample/0615/*.scan

It prints this:

    2027-01-07 06:00:00 UTC to 2027-01-07 06:30:00 UTC
    Slots with no scan: 0 of 2
    Cells with no data: 6,248 of 43,200
    Cells with a gap: 10,967 of 43,200

    #  gauge                      mm  seen
    1  Mill Weir               45.04  100%
    2  Otter Bridge             1.24  100%
    3  Tanners Ford    at least 3.85   50%
    4  High Reservoir           0.09  100%
    5  Ridge Farm            no data    0%
    6  Estuary           off the map     -

    catchment                 mm  seen
    Upper Otter             0.42  100%
    Tanners Brook  at least 0.22   56%

- **The period** is a whole number of steps of 1 to 60 minutes, and at most 31 days. Its times are
  written as in a scan. Each slot stands for the step that it begins, so `--to` isn't one.
- **Scans** may come in any order. One that's between two slots is refused. One outside the period
  is skipped, though it has to be a good file. If there are any, the summary has a line such as
  `Scans outside the period: 2 of 3`, which counts a file each time it's given.
- **A cell's total** is the sum of its rates, times the step in hours. Each rate is to 0.01 mm/h, as
  it's printed for one slot. After that only the finished figure is rounded, to 0.01 with halves up.
- **A gap** is a slot that didn't see the cell, or had no scan. The total is then a lower bound, marked
  `at least`. A cell that no slot saw has no data.
- **A catchment's total** is the mean of all its cells' unrounded totals. It's a lower bound if any of
  them missed any slot, and no data if none was ever seen. `--catchments` needs a period.
- **`seen`** is the share of slots that were seen, over all the row's cells, rounded down.
- **The picture** reads the scale's bounds as mm, and dots each cell that has a gap with no data's
  color. So a cell is at least 2 pixels wide, and the grid at most 5,000 cells each way.

## Leaving out the quiet rows
`--hide-under AMOUNT` leaves out each gauge and catchment that had less rain than AMOUNT, and counts
them in the summary:

    tmp/main --grid sample/basin.grid --scale sample/rain.scale \
      --gauges sample/river.gauges --catchments sample/river.catchments \
      --from 2027-01-07T06:00:00Z --to 2027-01-07T06:30:00Z --every 15 \
      --hide-under 5 -o tmp/totals.ppm sample/*.scan sample/0615/*.scan

It prints this:

    2027-01-07 06:00:00 UTC to 2027-01-07 06:30:00 UTC
    Slots with no scan: 0 of 2
    Cells with no data: 6,248 of 43,200
    Cells with a gap: 10,967 of 43,200
    Gauges under 5.00 mm: 2 of 6
    Catchments under 5.00 mm: 1 of 2

    #  gauge                    mm  seen
    1  Mill Weir             45.04  100%
    3  Tanners Ford  at least 3.85   50%
    5  Ridge Farm          no data    0%
    6  Estuary         off the map     -

    catchment                 mm  seen
    Tanners Brook  at least 0.22   56%

- **AMOUNT** is in mm/h for one slot, and in mm with a period. It's from 0.01 to 10000, with up to 2
  decimals. A row that reads exactly AMOUNT stays.
- **A row that reads `at least`, `no data` or `off the map` always stays,** since it may have had any
  amount. So if a slot has no scan at all, nothing is left out.
- **The other rows** keep their order and their numbers, and a table with no rows is left out. The
  picture is the same, with all its markers.

## The files
All are text. Blank lines, and lines that start with `#`, are skipped. A place is km east and km north
of any origin that you choose, on a flat map. Distances and angles may have up to 3 decimals, and dBZ
and rain rates up to 2. A line ends at LF, CR LF, CR, a vertical tab, a form feed, U+0085, U+2028 or
U+2029, and the line numbers in messages count them all.

**A scan** is one radar's sweeps, each followed by its rays. A sweep is one turn of the radar, a ray is
one direction in it, and a gate is one reading along a ray:

    slot 2027-01-07T06:00:00Z
    site 32 58
    sweep elevation 0.5 beam 3 start 1 length 0.5 gates 4
    ray 0 12.5 31 M -30
    ray 3 14 B B B
    end

A sweep gives its elevation and its beam's width in degrees, the km along the beam to the near edge of
the first gate, the length of a gate, and how many gates each ray has. A ray gives the azimuth of its
middle, clockwise from north, and then its gates from the radar outward. A gate is `M` for missing,
`B` for blocked, or dBZ from -50 to 100. Dry air is a low value, such as -30. Anything else, such as
-999, is refused. So is a scan with no `end` line, since it may have been cut short. A radar that's down
may send a scan with no sweeps.

A high beam may pass over the rain. So a gate that reads under 10 dBZ, and whose middle is more than
3 km above its radar, counts as missing. Its height is its middle's distance along the beam times the
sine of the elevation, with the Earth's curve ignored. A gate of 10 dBZ or more counts at any height.

**The grid** gives its southwest corner, the side of a cell in km, and up to 10,000 cells each way:

    southwest 0 0
    cell 0.5
    columns 240
    rows 180

**The scale** gives the color of no data, and each band's lower bound in mm/h and color, in any order.
One band has to start at 0, and no two may have the same bound. A scale is refused if a band could be
mistaken for no data.

    no-data #2b2b2e
    from 0 #f6f3ea
    from 0.1 #bfe3f5
    from 10 #f7dc3c

**The gauges** are a place and a name on each line:

    57.2 40.6 Mill Weir

**The catchments** each have a name, and then three or more corners in order, none beyond the grid's
edges. A catchment holds each cell whose middle is on its outline, or inside it by the even-odd rule,
and has to hold at least one. Catchments may overlap, and aren't drawn.

The last corner is joined to the first. An outline is refused if two of its sides cross, which is to
meet at just one point that's an end of neither. Sides may touch or run along each other, and corners
may repeat.

    catchment Tanners Brook
    corner 68 36
    corner 100 38
    corner 106 58
    corner 80 64

## Limits
- A gate covers each cell that it overlaps, and a gauge reads its cell, so a gauge under a blocked gate
  takes the value of the valid gates that reach its cell, even if they're dry.
- A total can be complete though one radar's scan is absent, since a slot has seen a cell if any radar
  did. It may then be far too low, so check the scans' times if any are counted as outside the period.
- An echo that's more than 3 km up counts if it's 10 dBZ or more, though it may be weaker or stronger
  than the rain below.
- The check on a scale assumes ordinary color vision, so a color-blind reader may still take a band for
  no data.
- Markers may hide the cells around a gauge, and `--bare` shows those cells.
- The grid, the scale, the gauges and the catchments have no `end` line, so one that's cut short may be
  accepted. A catchment that's cut after its third corner then has the wrong outline.
- A slip in an outline, such as a wrong corner or a lost `catchment` line, isn't noticed if it makes no
  crossing.
- Nothing else may write to `--out` while the picture is being saved.
- If you send the printed tables to the same file as `--out`, as in `-o map.ppm > map.ppm`, they're lost
  with no warning, and the file holds only the picture.

## What's proved, and what's only tested
A proof holds for every input, in a run that doesn't panic or run out of memory. These are the main
rules, and each one is proved:

- A missing or blocked gate never gives a cell its value.
- A cell holds the strongest of the valid gates that were found to cover it, and is no data just if
  there are none. Finding which gates cover a cell is only tested.
- A gauge whose cell has no data reads "no data", and never a number. That cell is painted as no data.
- A rate gets the color of the band with the largest lower bound that isn't above it.
- A stronger echo never gives a lower rain rate. That the rate is the power law's is only tested.
- A total with a gap always reads `at least`, and `--hide-under` never leaves out a row whose rain isn't
  fully known.
- A run that's refused saves no picture and prints no table.

The proofs are about single steps, and three jobs around those steps are only tested:

- **Reading** the options and the files is only tested, including that no ray, gauge or catchment is
  dropped. Just a ray's gates are proved to be read as written.
- **Joining the steps** is only tested. That covers whether the picture and the tables come from the
  same scans, and from the period, power law, scale and AMOUNT that you gave.
- **Printing** the summary and the tables is only tested, including that each row and count reaches the
  output. So is writing the pixels as a PPM.

The rest of this section gives the details. In each point, what comes first is proved, and the last
sentence names anything that's only tested.

### The rain
- A ray's gates are the words on its line, in order, except that one under 10 dBZ that was found to be
  high up is missing. `M` and `B` are never read as values. Finding which gates are more than 3 km up is
  only tested.
- Another scan never weakens a cell, and the scans' order doesn't matter.
- A period is accepted just if it's one or more whole steps, and at most 31 days. A time is rightly
  placed as one of its slots, between two, or outside it. The scans that are put in slots and those
  counted as outside add up to all that were given. It's only tested that each scan goes to the right
  one of those or is refused, and that a slot's scans are then merged and added once.
- A slot adds its rate to each cell that it saw, and to no other. A cell's total is that sum times the
  step, rounded once with halves up. It's complete if every slot saw the cell, no data if none did, and
  otherwise a lower bound. The counts of slots and cells above the totals are only tested.
- A stronger echo in a slot, or one where there was none, never lowers a cell's total. Two slots add up
  the same in either order. It's only tested that over a whole run, another scan lowers no total, and
  order and repeats change none.
- A catchment's total is the mean of the cells that were found in it, each counted once. It's complete
  just if they all are, and no data just if they all are. Finding its cells, and whether its sides
  cross, is only tested.

### The tables
- For one slot, each gauge gets a row with its own cell's values, and the count of cells with no data is
  exact.
- For a period, each gauge and catchment gets a row with its own total, and only a complete total is a
  plain number. The `seen` column is only tested.
- `--hide-under` leaves out a row just if its rate, or its complete total, is less than AMOUNT. The rows
  that stay are unchanged and in order. They and the count add up to all the rows, and a higher AMOUNT
  brings none back. That the picture stays the same is only tested.

### The picture
- A scale is accepted if it has a band from 0, no two bands with one bound, and no color too like no
  data. Its bands are kept sorted. Judging whether a color looks too like no data is only tested.
- `--blend` keeps each band's own color at its bound, leaves the first and last bands flat, and doesn't
  change no data. The shades in between are only tested, as is that `--blend` isn't needlessly refused.
- In one slot's `--bare` map, each pixel has its own cell's color, with north at the top. A cell that
  was seen differs from both shades of no data by at least 64 of 255 in red, green or blue, with
  `--blend` too. That the eye can see that difference is only tested, and so are the stripes of no data,
  which are tried on every color.
- In a `--bare` map of totals, a complete cell is all the color that was chosen for its total. A cell
  with a gap has that color at its middle, and a dot of no data's touching it. A cell that no slot saw
  is drawn as no data. That the color chosen for a total is its band's is only tested.
- However the markers overlap, one spot in each gauge's cell shows what the bare map does there, for the
  rate or total that's in the table. That this spot is the cell's middle, inside the ring, and so shows
  a gap's dot, is only tested.
- The legend covers none of the map. What it says is only tested, as is that markers stay near their
  gauges, and that each number is whole and beside its own ring.

### Your files
- The tables are only printed once the picture is saved. The exit codes are only tested, as is that a
  crash or a failing disk leaves the old picture or the new one.
- Saving the picture is the only way that a run changes a file. A plain file that's at `--out` just
  before the save is only replaced if it's empty, or begins with `P6` and white space, though one that
  another program puts there during the save itself is still replaced. It's only tested that an input is
  never overwritten, that a new file, an empty one or a picture is accepted, and what happens with
  links, folders and pipes.

### How it's tested
The tests compare the geometry with two models that share no code with it. One samples points in each
gate, on one small grid. The other clips each cell to each beam, and is tried on made-up scenes with
cells of 1 m to 100 km, far-off corners, and up to three radars of three sweeps each. The whole
command runs on those scenes too, and its table, bare picture and usual picture are compared with that
model and with each other. The scenes are also tilted to climb through 3 km, and compared with the same
scans with `M` written in. Totals are tried on made-up periods of up to four slots, and compared with
the sums of what the command prints for each slot alone. `--hide-under` is tried on both, and compared
with the same run without it. A catchment's cells, and whether its sides cross, are compared with a
plain model, and colors with a model of ordinary color vision.

Some indexes and sums aren't proved to be in range, and are checked at run time, as is that the font
can draw the legend's title. If such a check failed, the run would stop with exit code 101.

## Time and memory
Three scans with 11 million gates in all take about 4 seconds on a grid of a million cells. One sweep
on the largest grid takes about 8 seconds and 1.5 GB, and those three scans take about 100 seconds
there.

A period holds one slot's scans in memory at a time, except for any that come through pipes. A day of
288 scans, with 360,000 gates each, takes about 7 seconds and 7 MB on a grid of 90,000 cells, where one
of them takes 7 MB too. The largest grid for totals takes about 4 seconds and 1 GB for one sweep, and
under a second more for each further slot of one sweep.

## The code
Start with `run` in src/main.stet, which is the only module that can change a file.

| Where | What it does |
|-|-|
| src/options.stet, src/setup.stet | They declare the options, check them, and turn them into a `Setup`. |
| src/loading.stet | It reads the input files, and sorts the scans into their slots. |
| src/overwriting.stet | It refuses an `--out` that would replace something that you need. |
| src/runs.stet | It carries out the two kinds of run, for one slot and for a period. |
| src/report.stet, src/tables.stet | They make the summary and the tables. |
| src/input, src/mosaic, src/picture | They parse the files, do the math and paint. None can touch a file. |
| src/end_to_end | It has the tests of the whole command, with a file for each subject. |
| test | Its scripts run the built program on the sample, on a pipe and on the largest inputs. |

A module's own tests are in it, or beside it in a .tests file. `stet prove` proves the claims, and
`stet test --scripts` runs all the tests. NOTES.md has the rules that must always hold, and the finer
ones that this page leaves out.
