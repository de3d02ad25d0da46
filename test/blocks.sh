#!/bin/sh
# Trading two blocks of repeated words takes at most twice as long as a shuffled paragraph.
set -eu

paragraph="Four score and seven years ago our fathers brought forth on this continent, a new nation, \
conceived in Liberty, and dedicated to the proposition that all men are created equal. Now we are \
engaged in a great civil war, testing whether that nation, or any nation so conceived and so \
dedicated, can long endure. We are met on a great battle-field of that war. We have come to dedicate \
a portion of that field, as a final resting place"

# Saves out.svg, and prints the milliseconds of CPU that it took, which other work hardly affects.
cpu_ms() {
  ("$PROGRAM" "$@" -o out.svg && times > times.txt)
  awk -F '[ms ]+' 'NR == 2 { printf "%d", 1000 * (60 * ($1 + $3) + $2 + $4) }' times.txt
}

# Sets the limit for phrases of this many characters.
time_a_shuffle() {
  text=$(printf '%s' "$paragraph" | head -c "$1")
  shuffled=$(printf '%s\n' "$text" | awk '{
    for (i = NF; i > 0; i--) {
      seed = (seed * 421 + 1663) % 7875
      j = 1 + int(seed * i / 7875)
      printf "%s ", $j
      $j = $i
    }
  }')
  limit=$((2 * $(cpu_ms "$text" "$shuffled")))
}

repeat() { awk -v n="$1" -v text="$2" 'BEGIN { while (n--) printf "%s", text }'; }

# trade COUNT A B SECONDS: the loop may play for SECONDS, which is a tenth longer than it did when
# every change was planned with the full search.
trade() {
  first=$(repeat "$1" "$2"; repeat "$1" "$3")
  second=$(repeat "$1" "$3"; repeat "$1" "$2")
  took=$(cpu_ms "$first" "$second")
  plays=$(grep -m 1 -o 'dur="[0-9]*' out.svg | cut -d '"' -f 2)
  printf '%s of "%s" and "%s": %s ms of %s, plays for %s s\n' "$1" "$2" "$3" "$took" "$limit" "$plays"
  test "$took" -le "$limit"
  test "$plays" -le "$4"
  test "$(grep -c '^<path ' out.svg)" -eq "$(printf '%s' "$first" | tr -d ' \n' | wc -c)"
}

# Short and long words, narrow and wide letters, and lines that wrap or are broken by hand.
time_a_shuffle 120
trade 12 'aaaa ' 'bbbb ' 32
trade 20 'ha ' 'no ' 29
trade 6 'TICK TOCK\n' 'hush now\n' 31

time_a_shuffle 200
trade 20 'aaaa ' 'bbbb ' 51
trade 14 'mmmmmm ' 'iiiiii ' 37
trade 25 'yes ' 'NO! ' 46

time_a_shuffle 250
trade 25 'aaaa ' 'bbbb ' 72
trade 32 'yes ' 'NO! ' 86

time_a_shuffle 400
trade 33 'Lemon ' 'Fruit ' 104
trade 40 'aaaa ' 'bbbb ' 175
trade 100 'a ' 'b ' 101
trade 21 'TICK TOCK\n' 'hush now\n' 96
trade 13 'she loves me\n' 'SHE LOVES ME NOT\n' 105
trade 100 'a\n' 'b\n' 57
