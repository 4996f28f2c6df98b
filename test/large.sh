#!/bin/sh
# Runs the built program, $PROGRAM, on far more than a guesthouse would give it.
set -eu

# A million fixes, one a second: 900 km at 1 m/s over hills 400 m high, with jitter, and with a
# rest of 100 seconds' wandering after every 900 m.
awk 'BEGIN {
  print "<gpx><trk><trkseg>"
  for (i = 0; i < 1000000; i++) {
    resting = i % 1000 >= 900
    if (!resting) walked++
    east = resting ? 12 * sin(i) : 0
    hill = walked % 9000
    height = 2000 + (hill < 4500 ? hill : 9000 - hill) * 400 / 4500 + 3 * sin(i * i)
    printf "<trkpt lat=\"%.6f\" lon=\"%.6f\"><ele>%.1f</ele>", 40 + walked / 111195, 44 + east / 82000, height
    printf "<time>2026-07-%02dT%02d:%02d:%02dZ</time></trkpt>\n", 1 + i / 86400, i / 3600 % 24, i / 60 % 60, i % 60
  }
  print "</trkseg></trk></gpx>"
}' > long.gpx

awk 'BEGIN {
  print "kind,name,lat,lon"
  for (i = 0; i < 1000; i++) printf "spring,Spring %d,%.6f,44\n", i, 40 + i * 900 / 111195
}' > landmarks.csv

"$PROGRAM" long.gpx --landmarks landmarks.csv --out cards > summary
grep -q '^  900\.[0-9] km, ' summary
test "$(grep -c '^  climb' summary)" = 100
test "$(grep -c '^  descent' summary)" = 100
test "$(grep -c 'class="sign"' cards/long.svg)" = 1001
for file in summary cards/long.svg; do
  grep -q 'turn around at Spring 7 (spring), 6\.3 km, 2 h out, 1 h 45 back\.' $file
done

# A million fixes, one a second, with a height of 0 for the first 100 of every 400, and a clock that
# is either running or stopped.
for tick in 0 1; do
  awk -v tick=$tick 'BEGIN {
    print "<gpx><trk><trkseg>"
    for (i = 0; i < 1000000; i++) {
      t = i * tick
      printf "<trkpt lat=\"%.6f\" lon=\"44\"><ele>%d</ele>", 40 + i / 111195, i % 400 < 100 ? 0 : 2000
      printf "<time>2026-07-%02dT%02d:%02d:%02dZ</time></trkpt>\n", 1 + t / 86400, t / 3600 % 24, t / 60 % 60, t % 60
    }
    print "</trkseg></trk></gpx>"
  }' > glitches.gpx

  "$PROGRAM" glitches.gpx --out cards > summary$tick 2> warnings$tick
done

mkdir without
grep -v '<ele>0<' glitches.gpx > without/glitches.gpx
"$PROGRAM" without/glitches.gpx --out without | cmp - summary1
cmp without/glitches.svg cards/glitches.svg
test "$(cat warnings1)" = 'hike-cards: glitches.gpx: left out 250,000 stray points'
grep -q 'it counts 4,999 leaps' warnings0

# A million fixes, each a leap from the last, with a clock that's stuck until the last of them.
awk 'BEGIN {
  print "<gpx><trk><trkseg>"
  for (i = 0; i < 1000000; i++) {
    printf "<trkpt lat=\"%.6f\" lon=\"%.6f\"><ele>2000</ele>", 42 + sin(i / 1000), 44 + cos(i / 1000)
    printf "<time>2026-07-01T06:00:0%dZ</time></trkpt>\n", i == 999999
  }
  print "</trkseg></trk></gpx>"
}' > stuck.gpx

"$PROGRAM" stuck.gpx --out cards > summary 2> warnings
grep -q 'it counts 999,999 leaps' warnings

# A million fixes, 500 km out and back on the level, so both ways have all the points that a profile
# can, and their heights rule out no pair.
awk 'BEGIN {
  print "<gpx><trk><trkseg>"
  for (i = 0; i <= 1000000; i++) {
    north = i < 500000 ? i : 1000000 - i
    printf "<trkpt lat=\"%.6f\" lon=\"44\"><ele>2000</ele></trkpt>\n", 40 + north / 111195
  }
  print "</trkseg></trk></gpx>"
}' > back.gpx

"$PROGRAM" back.gpx --landmarks landmarks.csv --out cards > summary 2> warnings
grep -q 'there and back' warnings
grep -q '^  End at 500\.0 km' summary
test "$(grep -c '(spring)' summary)" = 556

"$PROGRAM" back.gpx --as-recorded --landmarks landmarks.csv --out cards > summary 2> warnings
grep -q '^  Quicker to walk on from 500\.0 km' summary
test "$(grep -c '(spring).* on$' summary)" = 1112

# A million fixes that lap a church, and then a walk of 1 km. A stuck clock makes it no rest.
for tick in 0 1; do
  awk -v tick=$tick 'BEGIN {
    print "<gpx><trk><trkseg>"
    for (i = 0; i < 1000000; i++) {
      t = i * tick
      north = i < 999000 ? 20 * sin(i / 20) : i - 999000
      east = i < 999000 ? 20 * cos(i / 20) : 0
      printf "<trkpt lat=\"%.6f\" lon=\"%.6f\"><ele>2000</ele>", 42 + north / 111195, 44 + east / 82000
      printf "<time>2026-07-%02dT%02d:%02d:%02dZ</time></trkpt>\n", 1 + t / 86400, t / 3600 % 24, t / 60 % 60, t % 60
    }
    print "</trkseg></trk></gpx>"
  }' > laps.gpx

  "$PROGRAM" laps.gpx --out cards > summary$tick
done

grep -q '^  9[0-9][0-9]\.[0-9] km, ' summary0
grep -q '^  1\.0 km, ' summary1

# The longest legs and the steepest heights that GPX can describe.
awk 'BEGIN {
  print "<gpx><trk><trkseg>"
  for (i = 0; i < 100001; i++) {
    printf "<trkpt lat=\"%d\" lon=\"0\"><ele>%d</ele></trkpt>\n", i % 2 ? 90 : -90, i % 3 ? 9000 : -500
  }
  print "</trkseg></trk></gpx>"
}' > poles.gpx

"$PROGRAM" poles.gpx --exaggeration 20 --out cards > summary 2> warnings
grep -q 'it counts 100,000 breaks' warnings
grep -q '</svg>' cards/poles.svg
