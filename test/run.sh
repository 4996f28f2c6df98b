#!/bin/sh
# Runs the built program, $PROGRAM, on a small track. It starts in an empty folder.
set -eu

cat > hill.gpx <<'END'
<gpx><trk><name>Hill</name><trkseg>
  <trkpt lat="42.60" lon="44.6"><ele>2000</ele></trkpt>
  <trkpt lat="42.62" lon="44.6"><ele>2300</ele></trkpt>
</trkseg></trk></gpx>
END

"$PROGRAM" hill.gpx --out cards > summary
grep -q '2.2 km, from 2000 m to 2300 m, with 300 m of ascent and 0 m of descent' summary
grep -q '<title>Hill</title>' cards/hill.svg

code=0
"$PROGRAM" missing.gpx --out cards 2> errors || code=$?
test "$code" = 1
grep -q 'no such file or folder' errors
