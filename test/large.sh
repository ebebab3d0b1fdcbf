#!/bin/sh
# Runs the built program, $PROGRAM, on full volume scans, and on the largest grid that it allows.
set -eu
. "$(dirname "$0")/helpers.sh"
scale=$(dirname "$0")/../sample/rain.scale

printf '1 1 Near\n299 299 Far\n' > gauges

# Three radars, with 10.8 million gates between them. No cell falls between two rays.
scan 06 100 100 10 20 > a.scan
scan 06 200 200 10 40 > b.scan
scan 06 150 150 10 B > c.scan
printf 'southwest 0 0\ncell 0.3\ncolumns 1000\nrows 1000\n' > grid
"$PROGRAM" --grid grid --scale "$scale" --gauges gauges -o map.ppm a.scan b.scan c.scan > table
expect_line 'no data: 0 of 1,000,000$'
expect_line 'Near .* 0.65$'
expect_line 'Far .* 11.53$'

# The largest grid, with a cell for each pixel.
scan 06 150 150 1 30 > a.scan
printf 'southwest 0 0\ncell 0.03\ncolumns 10000\nrows 10000\n' > grid
"$PROGRAM" --grid grid --scale "$scale" --gauges gauges -o map.ppm a.scan > table
expect_line 'no data: 0 of 100,000,000$'
expect_line 'Far .* 2.73$'
height=$(head -n 2 map.ppm | sed -n '2s/^10000 //p')
[ "$(wc -c < map.ppm)" -eq $((19 + 3 * 10000 * height)) ]

# That picture can be replaced.
printf 'southwest 0 0\ncell 30\ncolumns 10\nrows 10\n' > small
"$PROGRAM" --grid small --scale "$scale" --bare --zoom 1 -o map.ppm a.scan > table
[ "$(wc -c < map.ppm)" -eq $((13 + 3 * 10 * 10)) ]

# The largest grid takes several seconds, and a scan that arrives at --out meanwhile is kept.
"$PROGRAM" --grid grid --scale "$scale" -o late.scan a.scan > table 2> error &
sleep 1
cp b.scan late.scan
status=0
wait $! || status=$?
cmp b.scan late.scan
[ "$status" -eq 2 ]
[ ! -s table ]
grep -qx "radar-mosaic: --out would overwrite late.scan, which isn't a PPM picture" error
