#!/bin/sh
# Runs the built program, $PROGRAM, on the files in examples/, and checks each exit code.
set -eu
examples=$(dirname "$0")/../examples

expect_exit() {
  expected=$1
  shift
  code=0
  "$PROGRAM" "$@" > out 2> err || code=$?
  test "$code" = "$expected" || { echo "$*: exit code $code, not $expected: $(cat err)"; exit 1; }
}

expect_exit 1 --desk night "$examples"/*.xml
diff - out <<END
As of 2026-11-04T02:40:00Z: 4 new counts, 1 correction, 2 contradictions, 1 repeat.
To check: 2 open, 1 to review.
END
diff - night/published/precincts.csv <<END
contest,county,precinct,status,candidate,votes,percent
Mayor,Alder,Harbor,held,Ada,410,75.93
Mayor,Alder,Harbor,held,Ben,130,24.07
Mayor,Alder,Hillside,reported,Ada,238,37.90
Mayor,Alder,Hillside,reported,Ben,390,62.10
Mayor,Alder,Old Mill,not reported,Ada,,
Mayor,Alder,Old Mill,not reported,Ben,,
END
diff - night/published/precinct-leaders.csv <<END
contest,county,precinct,status,leader,lead,lead_percent,total
Mayor,Alder,Harbor,held,Ada,280,51.85,540
Mayor,Alder,Hillside,reported,Ben,152,24.20,628
Mayor,Alder,Old Mill,not reported,,,,
END

# The same files, one run at a time and newest first, end in the same tables.
expect_exit 1 --desk backward "$examples/2140.xml"
expect_exit 1 --desk backward "$examples/2120.xml"
expect_exit 1 --desk backward "$examples/2100.xml"
diff -r night/published backward/published

# So do three runs at once.
for file in "$examples"/*.xml; do "$PROGRAM" --desk together "$file" > /dev/null & done
wait
diff -r night/published together/published

expect_exit 0 --desk early "$examples/2100.xml"
expect_exit 1 --desk early missing.xml
grep -q 'missing.xml was refused' err
expect_exit 2 "$examples/2100.xml"

# An editor accepts the held count on a copy of the list, and then thinks better of it.
sed '/Harbor.*contradiction/s/,,,$/,accept,night desk,/' night/published/checks.csv > list.csv
expect_exit 1 --desk night --decide list.csv
diff - out <<END
As of 2026-11-04T02:40:00Z: 4 new counts, 2 corrections, 1 contradiction, 1 repeat.
To check: 1 open, 1 to review.
Decisions: 1.
END
sed 's/,accept,/,undo,/' list.csv > undo.csv
expect_exit 1 --desk night --decide undo.csv
diff -r -x decisions.csv night/published backward/published
