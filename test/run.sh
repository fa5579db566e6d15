#!/bin/sh
# Runs the built program, $PROGRAM, in an empty folder.
set -eu

printf 'section,year,Cherub,Urn\nEast,,1,2\n' > counts.csv
"$PROGRAM" counts.csv | grep -q East
"$PROGRAM" --help | grep -q usage
