#!/bin/sh
# Runs the built program on the examples, and on what the simulated machine can't show.
set -eu
project=$(dirname "$0")/..
. "$project/test/helpers.sh"
cp "$project/examples/evening.txt" script

# The README shows its script as it is.
sed -n '/^    @presenter/,/^    @finish/p' "$project/README.md" | sed 's/^    //' > shown
diff shown "$project/examples/lunchtime.txt"

# Takes options for that script. The README has to show that command, with all that it prints.
expect_as_shown() {
  expect_exit 0 "$PROGRAM" "$project/examples/lunchtime.txt" "$@" > printed
  awk -v command="    \$ tmp/main examples/lunchtime.txt $*" '
    $0 == "" { is_output = 0 }
    is_output { print substr($0, 5) }
    $0 == command { is_output = 1 }
  ' "$project/README.md" | diff - printed
}

mkdir -p tmp
expect_as_shown --prompter tmp/prompter.txt
expect_as_shown --from Prices --at 13:00:40
expect_as_shown --kill 6

# The longer example's sheet, and its first section when it's retimed and when it has a kill.
expect_exit 1 "$PROGRAM" script --prompter copy > sheet
diff - sheet <<'END'
The Evening News

18:00:00 to 18:02:10 (Break: Adverts)
Story   Written    Kept  Latest start  If uncut
Floods   2:21.7  1:59.3      18:00:02  17:59:35
Prices   0:12.4  0:08.0      18:02:02  18:01:57
As written it's 25 seconds over. Drop:
  priority 1, line 28, saves 0:04.4 - Prices: Background
  priority 2, line 20, saves 0:22.4 - Floods: Shopkeeper (clip and introduction)
Fits, with 2 seconds to fill.

18:03:40 to 18:04:40 (Finish)
Story    Written     Kept  Latest start  If uncut
Otters    0:27.7  dropped      18:03:39  18:03:11
Weather   1:00.8   1:00.8      18:03:39  18:03:39
As written it's 29 seconds over. Drop:
  priority 1, line 36, saves 0:27.7 - Otters (clip and introduction)
OVERRUN of 1 second.
END

expect_exit 1 "$PROGRAM" script --from Prices --at 18:01:55 > retimed
sed -n 3,8p retimed > section
diff - section <<'END'
18:01:55 to 18:02:10 (Break: Adverts)
Story   Written    Kept  Latest start  If uncut       Due
Prices   0:12.4  0:12.4      18:01:57  18:01:57  18:01:55
Changes from the plan:
  back in, line 28 - Prices: Background
Fits, with 2 seconds to fill.
END

expect_exit 1 "$PROGRAM" script --kill 18 > killed
sed -n 3,12p killed > section
diff - section <<'END'
18:00:00 to 18:02:10 (Break: Adverts)
Story   Written    Kept  Latest start  If uncut
Floods   0:43.7  0:43.7      18:01:13  18:01:13
Prices   0:12.4  0:12.4      18:01:57  18:01:57
Killed:
  line 18, saves 1:38.0 - Floods: Flood report (clip and introduction)
Changes from the plan:
  back in, line 20 - Floods: Shopkeeper
  back in, line 28 - Prices: Background
Fits, with 73 seconds to fill.
END

# The prompter copy is saved despite the overrun, and has none of the drops.
grep -q 'Siobhan {shiv-AWN} Reid' copy
expect_exit 1 grep -iE 'shopkeeper|inflation|otter' copy

# The script isn't overwritten through a link, or when it's the standard input.
ln -s script link
expect_exit 2 "$PROGRAM" script --prompter link
expect_exit 2 "$PROGRAM" - --prompter script < script
cmp script "$project/examples/evening.txt"
expect_exit 1 "$PROGRAM" - --prompter copy < script > redirected
diff sheet redirected

[ ! -c /dev/full ] || expect_exit 3 "$PROGRAM" script > /dev/full
