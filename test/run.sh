#!/bin/sh
# Tries the built program, $PROGRAM, in an empty folder.
set -eu

printf '#\n\n#\n' > post.txt
"$PROGRAM" post.txt | grep -qx '2 cubes'
"$PROGRAM" --help | grep -q usage
