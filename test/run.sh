#!/bin/sh
# Runs the built program, $PROGRAM, in an empty folder.
set -eu

printf '###\n' > bar
printf '##\n#.\n' > hook
"$PROGRAM" bar hook | grep -q '1 of 3'
"$PROGRAM" --help | grep -q usage
