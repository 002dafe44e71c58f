#!/bin/sh
# A printed map never gets the key in its place, or after it. That takes a real standard output.
set -eux

"$PROGRAM" --seed 7 -o map.svg --key key.svg

for key in sheet.svg /dev/stdout; do
  status=0
  "$PROGRAM" --seed 7 --key $key > sheet.svg 2> errors.txt || status=$?
  test $status = 2
  grep -q 'names the file that the map is printed to' errors.txt
  cmp sheet.svg map.svg
done

# Either sheet may be printed, if the other goes elsewhere.
"$PROGRAM" --seed 7 --key beside-file.svg > sheet.svg
cmp sheet.svg map.svg
cmp beside-file.svg key.svg
"$PROGRAM" --seed 7 --key beside-pipe.svg | cmp - map.svg
cmp beside-pipe.svg key.svg
"$PROGRAM" --seed 7 -o sheet.svg --key /dev/stdout | cmp - key.svg

# Saving the map replaces the file that standard output leads to, so the key would go nowhere.
status=0
"$PROGRAM" --seed 7 -o sheet.svg --key /dev/stdout > sheet.svg || status=$?
test $status = 2
cmp sheet.svg map.svg
