#!/bin/sh
# The largest inputs. First, a paragraph of about 300 letters becomes its mirror image, an anagram.
set -eu

. "$(dirname "$0")/paragraph.sh"

"$PROGRAM" "$text" "$mirrored" -o large.svg

# There's one shape for each letter, and none of them ever fades.
test "$(grep -c '^<path ' large.svg)" -eq "$letters"
test "$(grep -c 'attributeName="opacity"' large.svg)" -eq 0
test "$(tail -n 1 large.svg)" = '</svg>'

# Two letters trade places across 120,000 spaces, which is about as long as an argument can be.
gap=$(printf '%120000s' '')
"$PROGRAM" --width 200000 "a${gap}b" "b${gap}a" -o far.svg
test "$(grep -c '^<path ' far.svg)" -eq 2
test "$(grep -c 'attributeName="opacity"' far.svg)" -eq 0

# A report on phrases of 10,000 characters takes under a second, even at the slowest width.
first=$(printf '%5000s' '' | sed 's/ /a /g')
other=$(printf '%5000s' '' | sed 's/ /b /g')
code=0
timeout 1 "$PROGRAM" --check --width 9998 "$first" "$first" "$other" > report.txt || code=$?
test "$code" = 3
test "$(head -n 1 report.txt)" = '1 to 2: anagram (5000)'
test "$(sed -n 3p report.txt)" = "  spare: ${first% }"

# For a puzzler, the paragraph is also an anagram of its mirror image in capitals.
"$PROGRAM" --puzzle "$text" "$capitals" -o puzzle.svg
test "$(grep -c '^<path ' puzzle.svg)" -eq "$letters"
test "$(grep -c 'attributeName="opacity"' puzzle.svg)" -eq 0
