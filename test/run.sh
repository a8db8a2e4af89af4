#!/bin/sh
# Runs the built program on the README's example, and on what the simulated machine can't show.
set -eu
project=$(dirname "$0")/..
. "$project/test/helpers.sh"
cp "$project/examples/evening.txt" script

# The sheet is the one that the README shows.
expect_exit 1 "$PROGRAM" script --prompter copy > sheet
sed -n '/^    The Evening News/,/^    OVERRUN/p' "$project/README.md" | sed 's/^    //' | diff - sheet

# So is the first section of the retimed one.
expect_exit 1 "$PROGRAM" script --from Prices --at 18:01:55 > retimed
sed -n '/^    18:01:55 to/,/^    Fits/p' "$project/README.md" | sed 's/^    //' > section
sed -n 3,8p retimed | diff section -

# And of the one with a kill.
expect_exit 1 "$PROGRAM" script --kill 18 > killed
sed -n '/^## Killing/,/^    Fits/p' "$project/README.md" | sed -n '/^    18:00:00 to/,$s/^    //p' > section
sed -n 3,12p killed | diff section -

# The prompter copy is saved despite the overrun, and has none of the drops.
grep -q 'Siobhan {shiv-AWN} Reid' copy
expect_exit 1 grep -iE 'shopkeeper|inflation|otter' copy

# The script isn't overwritten through a link, or when it's the standard input.
ln -s script link
expect_exit 2 "$PROGRAM" script --prompter link
expect_exit 2 "$PROGRAM" - --prompter script < script
cmp script "$project/examples/evening.txt"
expect_exit 1 "$PROGRAM" - --prompter copy < script > redirected
diff sheet redirected

[ ! -c /dev/full ] || expect_exit 3 "$PROGRAM" script > /dev/full
