#!/bin/sh
# The boldest pen has the largest boxes, and a long paragraph gets a plan with those too.
set -eu

. "$(dirname "$0")/paragraph.sh"

"$PROGRAM" --pen 18 --puzzle "$text" "$capitals" -o bold.svg
test "$(grep -c '^<path ' bold.svg)" -eq "$letters"
grep -q 'stroke-width="18"' bold.svg
