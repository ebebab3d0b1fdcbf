#!/bin/sh
# Runs the built program, $PROGRAM, on the largest grid and the longest period that totals allow.
set -eu
. "$(dirname "$0")/helpers.sh"
scale=$(dirname "$0")/../sample/rain.scale

totals() {
  "$PROGRAM" --scale "$scale" --gauges gauges --catchments catchments -o map.ppm "$@" > table
}

printf '299 299 Far\n' > gauges

# The largest grid, with one slot of three missing. One catchment is the whole grid, and
# the other is a comb of 10,000 corners, whose every tooth crosses every row.
for hour in 06 07; do scan $hour 150 150 1 30 > $hour.scan; done
printf 'southwest 0 0\ncell 0.06\ncolumns 5000\nrows 5000\n' > grid
printf 'catchment All\ncorner 0 0\ncorner 300 0\ncorner 300 300\ncorner 0 300\n' > catchments
awk 'BEGIN {
  print "catchment Comb"
  for (i = 0; i < 10000; i++) printf "corner %.3f %d\n", i * 0.03 + 0.015, i % 2 * 300
  print "corner 299.985 0"
}' >> catchments
totals --grid grid --from 2027-01-07T06:00:00Z --to 2027-01-07T09:00:00Z --every 60 ./*.scan
expect_line 'a gap: 25,000,000 of 25,000,000$'
for name in Far All Comb; do expect_line "$name .* at least 5.46  *66%$"; done

# The longest period, with a scan for every minute.
mkdir month
awk 'BEGIN {
  for (i = 0; i < 44640; i++) {
    file = "month/" i
    printf "slot 2027-01-%02dT%02d:%02d:00Z\n", i / 1440 + 1, i / 60 % 24, i % 60 > file
    print "site 0 0\nsweep elevation 0 beam 90 start 0 length 500 gates 1\nray 45 30\nend" > file
    close(file)
  }
}'
printf 'southwest 0 0\ncell 30\ncolumns 10\nrows 10\n' > grid
totals --grid grid --from 2027-01-01T00:00:00Z --to 2027-02-01T00:00:00Z --every 1 month/*
expect_line 'no scan: 0 of 44,640$'
for name in Far All; do expect_line "$name  *2031.12  100%$"; done

# That period with a great many gauges, of which all but the last are quiet.
awk 'BEGIN { for (i = 0; i < 100000; i++) print "299 299 Far"; print "-1 -1 Sea" }' > gauges
totals --grid grid --from 2027-01-01T00:00:00Z --to 2027-02-01T00:00:00Z --every 1 \
  --bare --hide-under 2031.13 month/*
expect_line '^Gauges under 2031.13 mm: 100,000 of 100,001$'
expect_line '^Catchments under 2031.13 mm: 2 of 2$'
expect_line '^100001  Sea  *off the map  *-$'
[ "$(wc -l < table)" -eq 9 ]

# Outlines of 100,000 corners: a ragged ring, and a comb whose teeth are all side by side.
printf '299 299 Far\n' > gauges
printf 'southwest 0 0\ncell 1\ncolumns 300\nrows 300\n' > grid
awk 'BEGIN {
  print "catchment Ring"
  for (i = 0; i < 100000; i++) {
    angle = i * 6.283185307 / 100000
    radius = 140 + 5 * sin(i / 100) + i % 7 / 100
    printf "corner %.3f %.3f\n", 150 + radius * sin(angle), 150 + radius * cos(angle)
  }
  print "catchment Comb"
  for (i = 0; i < 100000; i++) printf "corner %.3f %d\n", i * 0.003, i % 2 * 300
  print "corner 299.997 0"
}' > catchments
hour="--grid grid --from 2027-01-07T06:00:00Z --to 2027-01-07T07:00:00Z --every 60 06.scan"
totals $hour
for name in Ring Comb; do expect_line "$name  *2.73  100%$"; done

# One more corner takes the comb's last side across its teeth.
echo 'corner 300 1' >> catchments
status=0
totals $hour 2> error || status=$?
[ "$status" -eq 2 ]
grep -qx 'radar-mosaic: catchments:100002: Comb has two sides that cross' error
