#!/bin/sh
# Runs the built program on scripts that are thousands of times longer than a real bulletin.
set -eu
. "$(dirname "$0")/helpers.sh"

# Takes a file's name, an opening, some lines to repeat 100,000 times, and any closing. The opening
# starts on line 3, the reader takes a second a word, and the programme has half an hour.
write_script() {
  awk -v opening="$2" -v lines="$3" -v closing="${4-}" 'BEGIN {
    print "@presenter A 60\n@start 18:00:00\n" opening
    for (n = 0; n < 100000; n++) print lines
    print closing "\n@finish 18:30:00"
  }' > "$1"
}

# Takes the exit code, the sheet's last line, a script and any options. It leaves the sheet in the
# file `sheet`, and the prompter copy in `copy`.
expect_run() {
  exit_code=$1 verdict=$2
  shift 2
  start=$(date +%s)
  expect_exit "$exit_code" "$PROGRAM" "$@" --prompter copy > sheet
  echo "$1 took $(( $(date +%s) - start )) s"
  [ "$(tail -n 1 sheet)" = "$verdict" ]
}

# Takes how often a pattern has to match, the pattern and a file.
expect_count() {
  count=$(grep -o -- "$2" "$3" | wc -l)
  [ "$count" -eq "$1" ] || { echo "$3 has '$2' $count times, not $1" >&2; exit 1; }
}

write_script stories '' '@story S\nA: 21 {hint}'
expect_run 1 'OVERRUN of 198,200 seconds.' stories

# One row of clips. When the first 20,000 are killed, the rest keep their introduction.
write_script row '@story S\nA: Look' '@clip 0:01'
expect_run 1 'OVERRUN of 98,201 seconds.' row
kills=$(awk 'BEGIN { for (line = 5; line < 20005; line++) print "--kill", line }')
expect_run 1 'OVERRUN of 78,201 seconds.' row $kills
expect_count 20000 'saves 0:01.0 - S$' sheet
expect_count 1 'A: Look' copy

# One paragraph, and then three whose directions are all wrapped, around names and colons.
write_script paragraph '@story S\nA:' 'one [long] paragraph'
expect_run 1 'OVERRUN of 198,200 seconds.' paragraph
write_script names_in_directions '@story S\nA: [x' 'B: one\nlong] paragraph [x' ']'
expect_run 1 'OVERRUN of 98,200 seconds.' names_in_directions
write_script colons '@story S\nA: [x' 'x] one: é [x' ']'
expect_run 1 'OVERRUN of 198,200 seconds.' colons
write_script far_colon '@story S\nA: a [x\nx] A [x' 'x] [x' ']: b'
expect_run 0 'Fits, with 1,798 seconds to fill.' far_colon

# One story of optional passages, with room for 180 of them.
write_script passages '@story S' 'A: Look\n@optional 1\n@clip 0:09\n@end'
expect_run 0 'On time.' passages

# Retimed from its middle, the next 180 come back.
expect_run 0 'On time.' passages --from 200004 --at 18:00:00
expect_count 180 '^  back in' sheet
expect_count 49820 '^  priority' sheet
expect_count 180 CLIP copy

# Killing the first of those makes room for one more.
expect_run 0 'On time.' passages --from 200004 --at 18:00:00 --kill 200006
expect_count 1 '^  line 200006, saves 0:10.0 - S (and its passage)$' sheet
expect_count 49819 '^  priority' sheet
expect_count 180 CLIP copy

# A title that every story shares is refused, and the last of them is reached by its line.
write_script one_title '' '@story S\nA: word'
expect_run 1 'OVERRUN of 98,200 seconds.' one_title
expect_run 0 'On time.' one_title --from 200002 --at 18:29:59
expect_exit 2 "$PROGRAM" one_title --from S --at 18:00:00 2> error
expect_count 1 'lines 4, 6, .*, 200002 are' error

# One paragraph of 200,000 sums, of which half are spelled and half stay as they're written.
write_script sums '@story S\nA:' '£1m-2m [x] £1000s'
expect_run 1 'OVERRUN of 998,200 seconds.' sums
expect_run 1 'OVERRUN of 998,200 seconds.' sums --spell-figures
expect_count 100000 'one million to two million pounds \[x\] £1000s' copy

# Paragraphs of ranges of measures and of times, and then one range that long.
write_script measures '@story S\nA:' '1250-1350 km'
expect_run 1 'OVERRUN of 1,398,200 seconds.' measures
write_script times '@story S\nA:' '11.30am-1.15'
expect_run 1 'OVERRUN of 598,200 seconds.' times
write_script one_range '@story S\nA: 9am' '{x}-9am'
expect_run 1 'OVERRUN of 298,202 seconds.' one_range

# Each of the first 10,000 rows loses its first clip, which holds a passage, and its last passage.
row='A: Look\n@clip 0:01\n@optional 1\n@clip 0:01\n@end\n@clip 0:01'
write_script rows '@story S' "$row"'\n@optional 2\n@clip 0:01\nThanks\n@end'
expect_run 1 'OVERRUN of 298,200 seconds.' rows
kills=$(awk 'BEGIN { for (at = 5; at < 100005; at += 10) print "--kill", at, "--kill", at + 6 }')
expect_run 1 'OVERRUN of 298,200 seconds.' rows $kills
expect_count 10000 'saves 0:02.0 - S (and its passage)$' sheet
expect_count 10000 '^  back in' sheet

# That script is recognized when its lines end in carriage returns, and its first is in Latin-1.
{ printf '// Zo\353\n'; cat rows; } | tr '\n' '\r' > mac
cp mac before
expect_exit 2 "$PROGRAM" rows --prompter mac
cmp mac before
