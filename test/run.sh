#!/bin/sh
# Runs the built program, $PROGRAM, in an empty folder, on shapes far larger than a talk needs.
set -eu

# Prints a solid rectangle: width, height, and how far it is from the left edge.
rectangle() {
  awk -v width="$1" -v height="$2" -v left="$3" 'BEGIN {
    for (x = 0; x < left + width; x++) row = row (x < left ? "." : "#")
    for (y = 0; y < height; y++) print row
  }'
}

rectangle 32 32 0 > square
rectangle 128 8 30 > bar
"$PROGRAM" square bar -o plan.svg 2> summary
grep -q '^Complete: ' summary
test "$(grep -c "^<use href='#blockbot-module' transform" plan.svg)" = 1024
test "$(tail -n 1 plan.svg)" = '</svg>'

# The same drawings always give the same picture.
"$PROGRAM" square bar 2> summary | cmp - plan.svg

# A show has the same modules throughout, however many drawings it reads.
rectangle 36 24 50 > wide
rectangle 24 36 0 > tall
"$PROGRAM" wide tall tall wide --place --loop -o show.svg 2> summary
grep -q '^Complete: ' summary
test "$(grep -c '^Act ' summary)" = 4
test "$(grep -c "^<use href='#blockbot-module' transform" show.svg)" = 864

# A drawing may have far more than a few modules too many.
rectangle 500 500 0 > huge
"$PROGRAM" huge square --trim --place -o trimmed.svg 2> summary
grep -q '^Complete: ' summary
grep -qx 'Trimmed 248,976 modules from huge\.' summary
test "$(grep -c "^<use href='#blockbot-module' transform" trimmed.svg)" = 1024

# However large a shape is, --place soon finds that it needn't move.
rectangle 500 500 7 > aside
timeout 60 "$PROGRAM" huge aside --place -o still.svg 2> summary
grep -qx 'Act 1, huge to aside shifted by (-7, 0): 0 moves in 0 trips\.' summary

# A plan that's stuck still has a picture.
rectangle 1 1 0 > here
rectangle 1 1 5 > there
code=0
"$PROGRAM" here there > stuck.svg 2> summary || code=$?
test "$code" = 1
grep -q '^o\.\.\.\.+$' summary
grep -q '>Stuck after ' stuck.svg

# A drawing isn't replaced by way of a link to it.
ln -s there link
code=0
"$PROGRAM" here there -o link 2> summary || code=$?
test "$code" = 2
test "$(cat there)" = '.....#'

# Nor is one that comes later in a show.
code=0
"$PROGRAM" here here there -o link 2> summary || code=$?
test "$code" = 2
test "$(cat there)" = '.....#'

# Nor one that's outside the show, however it's named.
rectangle 2 2 0 > spare
ln -s spare shortcut
for option in '-o spare' -ospare --out=spare '-o shortcut' "-o ../${PWD##*/}/spare"; do
  code=0
  "$PROGRAM" here here $option 2> summary || code=$?
  test "$code" = 2
  rectangle 2 2 0 | cmp - spare
done

# A huge file is seen to be no drawing without being read whole.
truncate -s 100G video
timeout 20 "$PROGRAM" here here -o video 2> summary
"$PROGRAM" here here 2> summary | cmp - video

# Ten million byte-order marks are ignored too, and don't hold up a file that's no drawing.
yes "$(printf '\357\273\277')" | head -n 10000000 | tr -d '\n' > marked
cat here >> marked
timeout 20 "$PROGRAM" here marked 2> summary | cmp - video
code=0
timeout 20 "$PROGRAM" here here -o marked 2> summary || code=$?
test "$code" = 2
truncate -s 100G marked
timeout 20 "$PROGRAM" here here -o marked 2> summary
cmp marked video

# A pipe or a device is only written to, and only once.
mkfifo pipe
timeout 20 cat pipe > piped &
timeout 20 "$PROGRAM" here here -o pipe 2> summary
wait
cmp piped video
"$PROGRAM" here here -o /dev/stdout 2> summary | cmp - video
"$PROGRAM" here here -o /dev/null 2> summary
