# A paragraph of about 300 letters and two of its anagrams, for the scripts that source this file.
text="It was the best of times, it was the worst of times, it was the age of wisdom, it was the age \
of foolishness, it was the epoch of belief, it was the epoch of incredulity, it was the season of \
Light, it was the season of Darkness, it was the spring of hope, it was the winter of despair, we \
had everything before us, we had nothing before us"
mirrored=$(printf '%s\n' "$text" | awk '{ for (i = length; i > 0; i--) printf "%s", substr($0, i, 1) }')
capitals=$(printf '%s' "$mirrored" | tr 'a-z' 'A-Z')

# How many letters each of them has.
letters=$(printf '%s' "$text" | tr -d ' ' | wc -c)
