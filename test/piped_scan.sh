#!/bin/sh
# Runs the built program, $PROGRAM, with a scan on /dev/stdin, which a simulated machine doesn't have.
set -eu

# row_scan TIME GATES: the gates at even positions each cover one of the grid's four cells.
row_scan() {
  printf 'slot 2027-01-07T%s:00Z\nsite 0 0.5\n' "$1"
  printf 'sweep elevation 0 beam 1 start 0.25 length 0.5 gates 7\nray 90 %s\nend\n' "$2"
}

printf 'southwest 0 0\ncell 1\ncolumns 4\nrows 1\n' > grid
printf 'no-data #2b2b2e\nfrom 0 #f6f3ea\nfrom 1 #6db8ee\nfrom 10 #f7dc3c\n' > scale
printf '0.5 0.5 Weir\n1.5 0.5 Ford\n2.5 0.5 Farm\n3.5 0.5 Mill\n4 0.5 Estuary\n' > gauges
printf 'catchment Upper Otter\ncorner 0 0\ncorner 2 0\ncorner 2 1\ncorner 0 1\n' > catchments
printf 'catchment Brook\ncorner 3 0\ncorner 4 0\ncorner 4 1\ncorner 3 1\n' >> catchments
row_scan 06:00 '40 M 23 M B M -30' > 0600.scan

# The piped scan completes the dry totals, so that they can be left out.
row_scan 06:15 '40 M M M B M -30' | "$PROGRAM" --grid grid --scale scale --gauges gauges \
  --catchments catchments --from 2027-01-07T06:00:00Z --to 2027-01-07T06:30:00Z --every 15 \
  --hide-under .5 -o map.ppm /dev/stdin 0600.scan > table
diff - table <<'END'
2027-01-07 06:00:00 UTC to 2027-01-07 06:30:00 UTC
Slots with no scan: 0 of 2
Cells with no data: 1 of 4
Cells with a gap: 1 of 4
Gauges under 0.50 mm: 1 of 5
Catchments under 0.50 mm: 1 of 2

#  gauge               mm  seen
1  Weir              5.77  100%
2  Ford     at least 0.25   50%
3  Farm           no data    0%
5  Estuary    off the map     -

catchment               mm  seen
Upper Otter  at least 3.01   75%
END
