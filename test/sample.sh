#!/bin/sh
# Runs the built program, $PROGRAM, on the sample basin, as README.md does.
set -eu
sample=$(dirname "$0")/../sample

run() {
  "$PROGRAM" --grid "$sample/basin.grid" --scale "$sample/rain.scale" \
    --gauges "$sample/river.gauges" "$@"
}

run -o basin.ppm "$sample"/*.scan > table
diff - table <<'END'
2027-01-07 06:00:00 UTC
Cells with no data: 6,248 of 43,200

#  gauge             dBZ         mm/h
1  Mill Weir       56.00       115.31
2  Otter Bridge    31.00         3.16
3  Tanners Ford    42.00        15.38
4  High Reservoir  13.00         0.24
5  Ridge Farm          -      no data
6  Estuary             -  off the map
END

# Neither the order of the scans nor a repeated one changes the picture.
run -o again.ppm "$sample/cold-tor.scan" "$sample/brack-point.scan" "$sample"/*.scan > /dev/null
cmp basin.ppm again.ppm

# Without the only radar that sees it, a gauge in the rain has no data, and isn't dry.
run -o partial.ppm "$sample/alder-hill.scan" "$sample/cold-tor.scan" > table
grep -q 'Tanners Ford .* no data$' table

totals() {
  run --catchments "$sample/river.catchments" \
    --from 2027-01-07T06:00:00Z --to 2027-01-07T06:30:00Z --every 15 "$@"
}

totals -o totals.ppm "$sample"/*.scan "$sample"/0615/*.scan > table
diff - table <<'END'
2027-01-07 06:00:00 UTC to 2027-01-07 06:30:00 UTC
Slots with no scan: 0 of 2
Cells with no data: 6,248 of 43,200
Cells with a gap: 10,967 of 43,200

#  gauge                      mm  seen
1  Mill Weir               45.04  100%
2  Otter Bridge             1.24  100%
3  Tanners Ford    at least 3.85   50%
4  High Reservoir           0.09  100%
5  Ridge Farm            no data    0%
6  Estuary           off the map     -

catchment                 mm  seen
Upper Otter             0.42  100%
Tanners Brook  at least 0.22   56%
END

# The quiet rows are left out, but not those with a gap, and the picture is the same.
totals --hide-under 5 -o hidden.ppm "$sample"/*.scan "$sample"/0615/*.scan > hidden
cmp totals.ppm hidden.ppm
diff - hidden <<'END'
2027-01-07 06:00:00 UTC to 2027-01-07 06:30:00 UTC
Slots with no scan: 0 of 2
Cells with no data: 6,248 of 43,200
Cells with a gap: 10,967 of 43,200
Gauges under 5.00 mm: 2 of 6
Catchments under 5.00 mm: 1 of 2

#  gauge                    mm  seen
1  Mill Weir             45.04  100%
3  Tanners Ford  at least 3.85   50%
5  Ridge Farm          no data    0%
6  Estuary         off the map     -

catchment                 mm  seen
Tanners Brook  at least 0.22   56%
END

# A scan may come through a pipe, though it can't be read twice as the others are.
cat "$sample/brack-point.scan" | totals -o piped.ppm "$sample"/0615/*.scan /dev/stdin \
  "$sample/alder-hill.scan" "$sample/cold-tor.scan" | diff table -
cmp totals.ppm piped.ppm

# A file that's given another slot's scan between its two readings is refused. The run waits at the
# pipe once it has read that file, so the change comes just then.
cat "$sample/cold-tor.scan" > latest.scan
mkfifo pipe
timeout 60 sh -c 'exec > pipe; cat "$1/0615/cold-tor.scan" > latest.scan; cat "$1/alder-hill.scan"' \
  sh "$sample" &
status=0
totals -o changed.ppm latest.scan pipe > table 2> error || status=$?
wait
[ "$status" -eq 2 ]
[ ! -s table ]
[ ! -e changed.ppm ]
grep -qx "radar-mosaic: latest.scan changed its slot during the run" error
