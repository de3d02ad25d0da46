#!/bin/sh
# The largest inputs. First, a paragraph of about 300 letters becomes its mirror image, an anagram.
set -eu

text="It was the best of times, it was the worst of times, it was the age of wisdom, it was the age \
of foolishness, it was the epoch of belief, it was the epoch of incredulity, it was the season of \
Light, it was the season of Darkness, it was the spring of hope, it was the winter of despair, we \
had everything before us, we had nothing before us"
mirrored=$(printf '%s\n' "$text" | awk '{ for (i = length; i > 0; i--) printf "%s", substr($0, i, 1) }')

"$PROGRAM" "$text" "$mirrored" -o large.svg

# There's one shape for each letter, and none of them ever fades.
letters=$(printf '%s' "$text" | tr -d ' ' | wc -c)
test "$(grep -c '^<path ' large.svg)" -eq "$letters"
test "$(grep -c 'attributeName="opacity"' large.svg)" -eq 0
test "$(tail -n 1 large.svg)" = '</svg>'

# Two letters trade places across 120,000 spaces, which is about as long as an argument can be.
gap=$(printf '%120000s' '')
"$PROGRAM" --width 200000 "a${gap}b" "b${gap}a" -o far.svg
test "$(grep -c '^<path ' far.svg)" -eq 2
test "$(grep -c 'attributeName="opacity"' far.svg)" -eq 0
