# radar-mosaic

Merges one time slot's overlapping radar scans into a map of rain rates. It saves the map as a PPM
picture, and prints the rate at each of your gauges. Where sweeps overlap, the strongest return wins.
What no radar saw is striped in the picture and "no data" in the table, and never looks like dry air.

## Running it
Build it with `stet build`, and try it on the invented basin in sample/:

    tmp/main --grid sample/basin.grid --scale sample/rain.scale \
      --gauges sample/river.gauges -o tmp/basin.ppm sample/*.scan

It prints this, and the numbers match the markers on the map:

    2027-01-07 06:00:00 UTC
    Cells with no data: 6,248 of 43,200

    #  gauge             dBZ         mm/h
    1  Mill Weir       56.00       115.31
    2  Otter Bridge    31.00         3.16
    3  Tanners Ford    42.00        15.38
    4  High Reservoir  13.00         0.24
    5  Ridge Farm          -      no data
    6  Estuary             -  off the map

| Option | What it does |
|-|-|
| `-a 300 -b 1.4` | Sets the power law Z = a R^b. The default is Marshall and Palmer's 200 and 1.6. |
| `--blend` | Shades each band toward the next one's color. |
| `--zoom 4` | Sets how many pixels wide a cell is. The default is as many as fit in 800, or else 1. |
| `--bare` | Draws only the cells, with no legend and no markers. |

It exits with 2 for a bad option or input file, and with 3 if the output can't be written.

## The files
All are text. Blank lines, and lines that start with `#`, are skipped. A place is km east and km north
of any origin that you choose, on a flat map. Distances and angles may have up to 3 decimals, and dBZ
and rain rates up to 2.

**A scan** is one radar's sweeps, each followed by its rays:

    slot 2027-01-07T06:00:00Z
    site 32 58
    sweep elevation 0.5 beam 3 start 1 length 0.5 gates 4
    ray 0 12.5 31 M -30
    ray 3 14 B B B
    end

A sweep gives its elevation and its beam's width in degrees, the km along the beam to the near edge of
the first gate, the length of a gate, and how many gates each ray has. A ray gives the azimuth of its
middle, clockwise from north, and then its gates from the radar outward. A gate is `M` for missing,
`B` for blocked, or dBZ from -50 to 100. Dry air is a low value, such as -30.

**The grid** gives its southwest corner, the side of a cell in km, and up to 10,000 cells each way:

    southwest 0 0
    cell 0.5
    columns 240
    rows 180

**The scale** gives the color of no data, and each band's lower bound in mm/h and color, in any order.
One band has to start at 0. A scale is refused if a band could be mistaken for no data.

    no-data #2b2b2e
    from 0 #f6f3ea
    from 0.1 #bfe3f5
    from 10 #f7dc3c

**The gauges** are a place and a name on each line:

    57.2 40.6 Mill Weir

## What's proved, and what's only tested
These are proved for every input:
- A cell holds the maximum of the valid gates that were found to cover it, and is no data exactly
  when none was. Finding which gates cover a cell is only tested.
- Every value in the mosaic is that of a valid gate, so a missing or blocked one never becomes a value.
- A stronger echo never gives a lower rain rate. That the rate is the power law's is only tested.
- A scale's bands are kept sorted, and a rate gets the band with the largest lower bound not above it.
- The color chosen for a cell with no data is clearly different from the color chosen for any cell
  that was seen: by at least 64 of 255 in red, green or blue. That holds with `--blend` too.
- The cell found for a gauge is the one that it's in. The table's words for a cell with no data are
  "no data", and never a number.

These are only tested: reading the files, the gates' geometry (against points sampled in each gate),
putting cells and gauges in their places in the picture and the table, the blended shades, the legend,
the markers and the PPM's bytes. Tests also check that a crash or a failing disk leaves the old
picture or the new one.

Three scans with 11 million gates in all take about 4 seconds on a grid of a million cells. One sweep
on the largest grid takes about 8 seconds and 1.5 GB.

## The code
src/input reads the files, src/mosaic does the math, and src/picture paints. None of them can touch a
file: only src/main.stet does. NOTES.md has the open questions and the finer rules.
