#!/bin/sh
# Runs the built program, $PROGRAM, on a real file.
set -e

cat > practice.json <<'END'
{"home": {"lat": 0, "lon": 0}, "speed_kmh": 60, "day_minutes": 480, "sites": [
  {"name": "Far Hatchery", "at": {"lat": 0, "lon": 1}, "visits": "weekly", "minutes": 60, "quarantined": true},
  {"name": "Far Lake", "at": {"lat": 0, "lon": 1.1}, "visits": "weekly", "minutes": 45}
]}
END
"$PROGRAM" practice.json > out
test "$(grep -c 'Far Lake > Far Hatchery' out)" = 4

# The same file always gives the same calendar.
"$PROGRAM" practice.json | cmp - out

code=0
"$PROGRAM" missing.json 2> err || code=$?
test "$code" = 2
grep -q 'no such file or folder' err

code=0
"$PROGRAM" practice.json > /dev/full 2> err || code=$?
test "$code" = 4
grep -q 'the output is incomplete' err
