#!/bin/sh
# Runs the built program, $PROGRAM, in an empty folder.
set -eu

printf '###\n' > bar
printf '##\n#.\n' > hook
"$PROGRAM" bar hook 2>&1 | grep -q Complete
"$PROGRAM" --help | grep -q usage
