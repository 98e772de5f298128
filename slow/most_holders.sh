#!/bin/sh
# Takes a role from the most holders that README.md promises, in each shape. With still more, that's
# refused and changes nothing. It takes about six minutes. Start it in an empty folder, with
# PROGRAM and PORT set.
set -e
for shape in "480 14 99 200 204" "700 100 19 60 204" "2000 100 0 0 204" "700 14 99 200 413"; do
  "$(dirname "$0")/../test/many_holders.py" $shape
done
