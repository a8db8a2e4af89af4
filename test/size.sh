#!/bin/sh
# Runs the built program on scripts that are thousands of times longer than a real bulletin.
set -eu

# Takes an opening, some lines to repeat 100,000 times, the exit code, the sheet's last line
# and any closing.
check() {
  awk -v opening="$1" -v lines="$2" -v closing="${5-}" 'BEGIN {
    print "@presenter A 60\n@start 18:00:00\n" opening
    for (n = 0; n < 100000; n++) print lines
    print closing "\n@finish 18:30:00"
  }' > script
  start=$(date +%s)
  code=0
  "$PROGRAM" script --prompter copy > sheet || code=$?
  echo "took $(( $(date +%s) - start )) s"
  [ "$code" = "$3" ]
  [ "$(tail -n 1 sheet)" = "$4" ]
}

check '' '@story S\nA: 21 {hint}' 1 'OVERRUN of 198,200 seconds.'
check '@story S\nA: Look' '@clip 0:01' 1 'OVERRUN of 98,201 seconds.'

# The first 20,000 of those clips are killed, and the rest keep their introduction.
kills=$(awk 'BEGIN { for (line = 5; line < 20005; line++) print "--kill", line }')
"$PROGRAM" script --prompter copy $kills > sheet || [ $? = 1 ]
[ "$(grep -c 'saves 0:01.0 - S$' sheet)" -eq 20000 ]
[ "$(tail -n 1 sheet)" = 'OVERRUN of 78,201 seconds.' ]
grep -q 'A: Look' copy

check '@story S\nA:' 'one [long] paragraph' 1 'OVERRUN of 198,200 seconds.'
check '@story S\nA: [x' 'B: one\nlong] paragraph [x' 1 'OVERRUN of 98,200 seconds.' ']'
check '@story S\nA: [x' 'x] one: é [x' 1 'OVERRUN of 198,200 seconds.' ']'
check '@story S\nA: a [x\nx] A [x' 'x] [x' 0 'Fits, with 1,798 seconds to fill.' ']: b'
check '@story S' 'A: Look\n@optional 1\n@clip 0:09\n@end' 0 'On time.'

# Retimed from the middle of that story, its next 180 passages come back.
"$PROGRAM" script --prompter copy --from 200004 --at 18:00:00 > sheet
[ "$(grep -c '^  back in' sheet)" -eq 180 ]
[ "$(grep -c '^  priority' sheet)" -eq 49820 ]
[ "$(grep -c CLIP copy)" -eq 180 ]

# Killing the first of those makes room for one more.
"$PROGRAM" script --prompter copy --from 200004 --at 18:00:00 --kill 200006 > sheet
grep -q '^  line 200006, saves 0:10.0 - S (and its passage)$' sheet
[ "$(grep -c '^  priority' sheet)" -eq 49819 ]
[ "$(grep -c CLIP copy)" -eq 180 ]

# A title that 100,000 stories share is refused, and the last of them is reached by its line.
check '' '@story S\nA: word' 1 'OVERRUN of 98,200 seconds.'
"$PROGRAM" script --from S --at 18:00:00 2> error || [ $? = 2 ]
grep -q 'lines 4, 6, .*, 200002 are' error
"$PROGRAM" script --from 200002 --at 18:29:59 > sheet
[ "$(tail -n 1 sheet)" = 'On time.' ]

# One paragraph of 200,000 sums, of which half are spelled and half stay as they're written.
check '@story S\nA:' '£1m-2m [x] £1000s' 1 'OVERRUN of 998,200 seconds.'
"$PROGRAM" script --prompter copy --spell-figures > sheet || [ $? = 1 ]
[ "$(grep -o 'one million to two million pounds \[x\] £1000s' copy | wc -l)" -eq 100000 ]

# Paragraphs of 100,000 ranges of measures and of times, and then one range that long.
check '@story S\nA:' '1250-1350 km' 1 'OVERRUN of 1,398,200 seconds.'
check '@story S\nA:' '11.30am-1.15' 1 'OVERRUN of 598,200 seconds.'
check '@story S\nA: 9am' '{x}-9am' 1 'OVERRUN of 298,202 seconds.'

# Each of 10,000 rows loses its first clip, which makes a passage stay, and its last passage.
row='A: Look\n@clip 0:01\n@optional 1\n@clip 0:01\n@end\n@clip 0:01'
check '@story S' "$row"'\n@optional 2\n@clip 0:01\nThanks\n@end' 1 'OVERRUN of 298,200 seconds.'
kills=$(awk 'BEGIN { for (at = 5; at < 100005; at += 10) print "--kill", at, "--kill", at + 6 }')
"$PROGRAM" script --prompter copy $kills > sheet || [ $? = 1 ]
[ "$(grep -c 'saves 0:02.0 - S (and its passage)$' sheet)" -eq 10000 ]
[ "$(grep -c '^  back in' sheet)" -eq 10000 ]
[ "$(tail -n 1 sheet)" = 'OVERRUN of 298,200 seconds.' ]

# That script is recognized when its lines end in carriage returns, and its first is in Latin-1.
{ printf '// Zo\353\n'; cat script; } | tr '\n' '\r' > mac
cp mac before
"$PROGRAM" script --prompter mac > sheet 2> error || [ $? = 2 ]
cmp mac before
