#!/bin/sh
# Runs the built program, $PROGRAM, with its sandboxed Python on real files.
set -eu

snapshot() {
  echo "<results time='2020-11-03T$1:00Z' kind='full'><county name='Alder'><contest name='Mayor'>
    <precinct name='P1'><count method='mail'><votes candidate='Ada'>$2</votes></count></precinct>
  </contest></county></results>"
}

snapshot 21:00 10 > old.xml
snapshot 21:05 25 > new.xml
"$PROGRAM" --desk desk new.xml
"$PROGRAM" --desk desk old.xml
grep -q 'Ada,25,100.00' desk/published/counties.csv

code=0
"$PROGRAM" --desk desk missing.xml 2> err || code=$?
test "$code" = 1
grep -q 'missing.xml was refused' err
