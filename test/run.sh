#!/bin/sh
# Runs the built program, $PROGRAM, in an empty folder.
set -eu

"$PROGRAM" LEMON MELON > printed.svg
"$PROGRAM" LEMON MELON -o saved.svg
cmp printed.svg saved.svg
grep -q '<svg ' saved.svg

code=0
"$PROGRAM" '猫' 2> err || code=$?
test "$code" = 2
grep -q 'the font has no' err

code=0
"$PROGRAM" "$(printf 'caf\351')" 2> err || code=$?
test "$code" = 2
grep -q "phrase 1 isn't UTF-8" err
