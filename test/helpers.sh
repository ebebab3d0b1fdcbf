# What the large tests share. This file has no #! line, so it isn't run as a test.

# scan HOUR EAST NORTH SWEEPS GATE: prints a scan whose sweeps are 1 degree above each other. Each has
# 360 rays, of 1,000 gates of 250 m that all hold GATE.
scan() {
  awk -v hour="$1" -v east="$2" -v north="$3" -v sweeps="$4" -v gate="$5" 'BEGIN {
    for (i = 0; i < 1000; i++) gates = gates " " gate
    print "slot 2027-01-07T" hour ":00:00Z"
    print "site", east, north
    for (sweep = 0; sweep < sweeps; sweep++) {
      print "sweep elevation", sweep, "beam 1 start 0 length 0.25 gates 1000"
      for (ray = 0; ray < 360; ray++) print "ray " ray gates
    }
    print "end"
  }'
}

# expect_line PATTERN: fails the test unless a line of the file named table matches.
expect_line() {
  grep -q -- "$1" table || { echo "expected '$1', but got: $(cat table)"; exit 1; }
}
