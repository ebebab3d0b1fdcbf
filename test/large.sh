#!/bin/sh
# Runs the built program, $PROGRAM, on full volume scans, and on the largest grid that it allows.
set -eu
scale=$(dirname "$0")/../sample/rain.scale

# scan EAST NORTH SWEEPS GATE: 360 rays a sweep, each with 1,000 gates of 250 m that all hold GATE.
scan() {
  awk -v east="$1" -v north="$2" -v sweeps="$3" -v gate="$4" 'BEGIN {
    for (i = 0; i < 1000; i++) gates = gates " " gate
    print "slot 2027-01-07T06:00:00Z"
    print "site", east, north
    for (sweep = 0; sweep < sweeps; sweep++) {
      print "sweep elevation", sweep, "beam 1 start 0 length 0.25 gates 1000"
      for (ray = 0; ray < 360; ray++) print "ray " ray gates
    }
    print "end"
  }'
}

expect_line() {
  grep -q -- "$1" table || { echo "expected '$1', but got: $(cat table)"; exit 1; }
}

printf '1 1 Near\n299 299 Far\n' > gauges

# Three radars, with 10.8 million gates between them. No cell falls between two rays.
scan 100 100 10 20 > a.scan
scan 200 200 10 40 > b.scan
scan 150 150 10 B > c.scan
printf 'southwest 0 0\ncell 0.3\ncolumns 1000\nrows 1000\n' > grid
"$PROGRAM" --grid grid --scale "$scale" --gauges gauges -o map.ppm a.scan b.scan c.scan > table
expect_line 'no data: 0 of 1,000,000$'
expect_line 'Near .* 0.65$'
expect_line 'Far .* 11.53$'

# The largest grid, with a cell for each pixel.
scan 150 150 1 30 > a.scan
printf 'southwest 0 0\ncell 0.03\ncolumns 10000\nrows 10000\n' > grid
"$PROGRAM" --grid grid --scale "$scale" --gauges gauges -o map.ppm a.scan > table
expect_line 'no data: 0 of 100,000,000$'
expect_line 'Far .* 2.73$'
height=$(head -n 2 map.ppm | sed -n '2s/^10000 //p')
[ "$(wc -c < map.ppm)" -eq $((19 + 3 * 10000 * height)) ]

# That picture can be replaced.
printf 'southwest 0 0\ncell 30\ncolumns 10\nrows 10\n' > small
"$PROGRAM" --grid small --scale "$scale" --bare --zoom 1 -o map.ppm a.scan > table
[ "$(wc -c < map.ppm)" -eq $((13 + 3 * 10 * 10)) ]

# The largest grid takes several seconds, and a scan that arrives at --out meanwhile is kept.
"$PROGRAM" --grid grid --scale "$scale" -o late.scan a.scan > table 2> error &
sleep 1
cp b.scan late.scan
status=0
wait $! || status=$?
cmp b.scan late.scan
[ "$status" -eq 2 ]
[ ! -s table ]
grep -qx "radar-mosaic: --out would overwrite late.scan, which isn't a PPM picture" error
