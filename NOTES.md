# Notes
README.md explains the terms, and gives the main rules and the known limits. They aren't repeated
under "Other rules".

## Rules that must always hold
1. Directions and pronunciation hints never add reading time.
2. Speech over pictures counts once, as whichever lasts longer.
3. A clip never loses its introduction, and an introduction never loses its clip.
4. Only optional passages are dropped, by priority, and never one that there's room for.
5. If I start a story by its latest start, I make the next fixed time. A second later, I don't.
6. I'm never told that we fit when we don't. What's left over is stated in whole seconds.
7. The prompter copy has everything that's kept, in order, and nothing that's dropped.
8. A presenter's name in capitals with its colon, or a `//` note after a space, is never timed or
   prompted as speech.
9. Spelling the figures never changes how long a paragraph takes to read.
10. When I retime, what's over is never timed, dropped or prompted again, and a passage that has
    begun is never cut off, except by rule 11. Rules 3 to 7 hold for what's left.
11. With a good script, place and time, I can kill any clip. A killed clip is never timed or
    prompted, and nor is anything still to come of an optional passage whose clips are all killed.
    Rules 3 to 7 hold for what remains, so no other clip loses its introduction.
12. The prompter copy never replaces a script.

## Other rules
### Timing
- A break never moves, so neither an overrun nor spare time carries into the next segment.
- "On time" means that the segment ends within its last second. Time to fill is rounded down.
- Each paragraph is timed to the microsecond, rounded down. "Due" allows for that, so three thirds
  of a second make a whole one. Lengths are shown to the nearest tenth.
- A fixed time is within twelve hours of its segment's start, and may be after midnight.

### Drops
- If a later priority has to go anyway, and that leaves room for an earlier one, the earlier one
  stays.
- Among passages of one priority, the longest that fits is kept first, and of two that are equally
  long, the earlier. It doesn't search for the combination that leaves the least to fill.
- An optional passage that takes no time is never dropped.
- Optional passages don't nest, and part of a voice-over can't be optional. To make a whole story
  optional, mark everything below its `@story`.
- An optional introduction to a clip that has to stay, or that's in another passage, is refused. So
  if a row's first clip is optional, the rest have to be in its passage. Otherwise a later one can
  be optional by itself.

### Retiming
- `--from` takes a title exactly as it's written. Digits alone are always a line's number, so a
  story called `1984` has to be given by its line.
- If a reader's name has a line to itself, that's the paragraph's first line, so `--from` takes it
  and refuses the one below. A name with no paragraph after it isn't a place. A paragraph of
  directions or punctuation is one, and so is an `@optional` with nothing in it.
- `--at` is written as a script's times are. A mistake in the script is reported first, then a bad
  place, and then a bad time.
- A passage has begun if any of it that takes time is above the place. Words always count, however
  fast they're read. Directions, punctuation and a clip of 0:00 don't.
- A story is shown with `(rest)` even if nothing lies between its `@story` and the place. One with
  nothing left keeps its line on the sheet and its heading, as an empty story does.
- A passage can be `back in` if anything of it is left, even a direction. One of which nothing is
  left is neither a drop nor a change.
- A dropped story is due when the next one is.

### Kills
- `--kill` takes a line's number in digits alone. A line that isn't a `@clip` is refused even above
  the place.
- A clip above the place counts as played, so the kill of a passage's later clips leaves the words
  after them, even if every one of its clips was given to `--kill`.
- When a whole row is killed, so is whatever lies between its introduction and its last clip. Each
  kill saves its clip and what goes just above it, so the introduction counts toward the first.
- The line of a killed passage's last clip ends in `(and its passage)` alone, even if the passage
  held nothing else or the introduction counts toward it.
- What remains is marked as it would be if the killed lines were deleted. So a clip that's now the
  first after an introduction has to stay if that has been read.
- The whole passage of a row's first remaining clip is held if deleting just the killed clips would
  get the script refused. That's when a later clip of the row is outside that passage, or something
  of another passage lies between it and the introduction, even if that goes with the kills.
- A story is only `killed` if not even a direction remains. If all that remains is dropped, it's
  `dropped`.

### Words
- A word is a run of letters, with any apostrophes, so "twenty-five" and "U.S." are two words each.
  So is "per cent". Each of & + = @ and any currency sign is one. Abbreviations aren't expanded.
- Three or more of + and = with no word between them are a divider, and take no time.
- A paragraph with no letter or figure outside its brackets, such as `[ROLL VT].`, `---` or `===`,
  takes no time and isn't an introduction. If it has punctuation it needs a presenter, so `---` is
  refused above a story's first name, and is "ANNA: ---" on the prompter below it.
- A direction with a letter or a digit straight after it stands for a space, even inside a word or
  a figure, so `over[CAM 2]now` is two words. A hint never does.
- An 's, 'd, 'll or 've straight after a hint or a direction belongs to the word before, as in
  `Nguyen {nwen}'s`. So does a dash straight after a hint, as in `Sukhoi {soo-KHOY}-35`. Any other
  space beside a hint or a direction counts as it's written.
- An apostrophe joins a figure to the word beside it, so `players'£5m` is timed a word short. With a
  direction after that apostrophe, spelling would add the word, and so by rule 9 `--spell-figures`
  leaves the paragraph as it's written.

### Figures
- Figures are in British English: 105 is "one hundred and five", and 5% is "five per cent". 1/2 is
  just "one" and "two".
- A figure with a leading zero, or with more than fifteen digits, is read a digit at a time.
- A dash between figures is "to", and one before a figure and after a space is "minus".
- °, % and the words that README.md lists also keep a range's first end from being a year, as in
  `1250-1300°C`, but only across a dash with no spaces. So `1250 to 1300 miles` begins with a year.
  At that first end, and before those words, whole hundreds are said as in "fifteen hundred metres".
- bn and tn count after any number or fraction, with or without a space, but not in a postcode such
  as `BN1`. k and m count only straight after a sum, so `2m` is "two m".
- Where a dash joins two amounts in one currency, and the second has k, m, bn, tn or the word for
  it, the currency is said once, last, whether or not the sign is repeated. Otherwise `£5-10` has it
  once and `£5-£10` twice. A dash with spaces may be a pause, so `£50 - £60m` is "fifty pounds -
  sixty million pounds".
- A fraction is part of its sum, so `£2½m` is "two and a half million pounds", and `£½m` is "half a
  million pounds". One that follows a decimal, or that's a percentage, isn't.
- A sum that runs straight into any other letters, such as `£1000s` or `$5b`, stays as it's written
  under `--spell-figures`, and so does a range that ends in one, such as `£500m-1b`. It's timed as
  its figures, its sign and those letters, so `$5b` is three words.
- 6.30 is a decimal, unless am or pm follows it or the other end of its dash. A range's second time
  with no am or pm of its own is said as it would be with a colon, so `9am-5.00` ends in "five
  o'clock".
- A time in a range is in figures: an hour up to 23, with or without minutes. So `9am-noon`,
  `9am-50`, `9am-5th` and `9am-10km` have no "to".

### Scripts
- A line that starts with capitals and a colon has to name a presenter, and so a misspelled name is
  refused. To have "BREAKING: …" read out, put the presenter's name in front of it.
- A colon between two digits is a time's, so a name that ends in a digit needs a space after its
  colon if a figure follows, and is refused without one.
- Hints and directions hide neither a name nor a note, however many lines they're wrapped over. So
  `[CAM 2] BEN:` names the reader, and `[CAM 2]// or 3` is refused.
- A misplaced name is refused even above its `@presenter` line, and whatever hints, directions,
  spaces or line breaks lie between it and its colon. It's a whole word unless it goes on from a
  letter, so `O'BEN:` is speech and `Thanks-BEN:` isn't.
- A line that has only a name and part of a wrapped direction is refused, unless the name's colon
  follows that direction.
- A hint or a direction may run over any number of lines, but not past a blank one or one that
  begins with @.
- A marker in the middle of a line is refused, unless it's in brackets in a paragraph.
- A script is UTF-8. A tab or a no-break space is read, and printed, as a space. Characters that
  can't be seen, such as a byte-order mark, are ignored at the start of a line and before a name.
- Only a script's first mistake is reported. A stray bracket or marker may be reported at an earlier
  line of its paragraph.

### The prompter copy
- It keeps hints and directions, spaced as they were written, and leaves out the heading of a story
  that's wholly dropped.
- `--spell-figures` writes the words that were timed. A hint or a direction inside an amount comes
  after it, so `£3 [GFX] million` is "three million pounds [GFX]". So does one before the am or pm
  of a range's first time.
- It replaces an existing file, unless a line of that begins with a marker. So it never replaces a
  script or a part of one, even one that was piped in. That file may be in UTF-8, UTF-16 or Latin-1,
  and its lines may end in LF, CR, VT, FF, U+0085, U+2028 or U+2029.
