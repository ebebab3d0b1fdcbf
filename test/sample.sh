#!/bin/sh
# Runs the built program, $PROGRAM, on the sample basin, as README.md does.
set -eu
sample=$(dirname "$0")/../sample

run() {
  "$PROGRAM" --grid "$sample/basin.grid" --scale "$sample/rain.scale" \
    --gauges "$sample/river.gauges" "$@"
}

run -o basin.ppm "$sample"/*.scan > table
diff - table <<'END'
2027-01-07 06:00:00 UTC
Cells with no data: 6,248 of 43,200

#  gauge             dBZ         mm/h
1  Mill Weir       56.00       115.31
2  Otter Bridge    31.00         3.16
3  Tanners Ford    42.00        15.38
4  High Reservoir  13.00         0.24
5  Ridge Farm          -      no data
6  Estuary             -  off the map
END

# Neither the order of the scans nor a repeated one changes the picture.
run -o again.ppm "$sample/cold-tor.scan" "$sample/brack-point.scan" "$sample"/*.scan > /dev/null
cmp basin.ppm again.ppm

# Without the only radar that sees it, a gauge in the rain has no data, and isn't dry.
run -o partial.ppm "$sample/alder-hill.scan" "$sample/cold-tor.scan" > table
grep -q 'Tanners Ford .* no data$' table
