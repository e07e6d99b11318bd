#!/bin/sh
# Tries the built program, $PROGRAM, in an empty folder.
set -eu

printf '#\n\n#\n' > post.txt
"$PROGRAM" post.txt --printer 1x1x1 | grep -q '2 pieces, 1 joint'
"$PROGRAM" --help | grep -q usage
