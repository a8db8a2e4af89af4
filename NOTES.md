# Notes

## Rules that must always hold
1. Directions and pronunciation hints never add reading time.
2. Speech over pictures counts once, as whichever lasts longer.
3. A clip never loses its introduction, and an introduction never loses its clip.
4. Only optional passages are dropped, by priority, and never one that there's room for.
5. If I start a story by its latest start, I make the next fixed time. A second later, I don't.
6. I'm never told that we fit when we don't. What's left over is stated in whole seconds.
7. The prompter copy has everything that's kept, in order, and nothing that's dropped.
8. A presenter's name in capitals with its colon, or a `//` note after a space, is never timed or
   prompted as speech.
9. Spelling the figures never changes how long a paragraph takes to read.
10. When I retime, what's over is never timed, dropped or prompted again, and a passage that has
    begun is never cut off, except by rule 13. Rules 3 to 7 hold for what's left.
11. A killed clip is never timed or prompted. Rules 3 to 7 hold for what remains.
12. The prompter copy never replaces a script.
13. Nothing still to come of an optional passage is timed or prompted once all its clips are killed.
14. With a good script, place and time, any clip can be killed, and no other clip loses its
    introduction.

## Other rules
Timing
- A break never moves, so neither an overrun nor spare time carries into the next segment.
- "On time" means that the segment ends within its last second. Time to fill is rounded down.
- Each paragraph is timed to the microsecond, rounded down. Lengths are shown to the nearest tenth.
- A fixed time is within twelve hours of its segment's start, and may be after midnight.

Drops
- If a later priority has to go anyway, and that leaves room for an earlier one, the earlier one
  stays.
- Pictures and their speech stay or go as one, so part of a voice-over can't be optional.
- Among passages of one priority, the longest that fits is kept first, and of two that are equally
  long, the earlier. It doesn't search for the combination that leaves the least to fill.
- An optional passage that takes no time is never dropped.
- Optional passages don't nest. To make a whole story optional, mark everything below its `@story`.

Clips
- A clip's introduction is the last paragraph, or pictures with speech over them, before the clip in
  the same story. A paragraph needs a letter or a figure outside its brackets to count, so
  `[ROLL VT].`, `---` and `===` don't.
- Marking a clip optional takes its introduction too, with whatever lies between them. An optional
  introduction to a clip that has to stay, or that's in another passage, is refused.
- Words that refer back to a dropped clip stay unless they're inside its `@optional`, and so do the
  earlier paragraphs of a long introduction.
- Clips in a row share an introduction. A later one can be optional by itself, but if the first is
  optional, the rest have to be in its passage.

Retiming
- `--from` takes a story's title exactly as it's written, with any unseen characters. Digits alone
  are always a line's number, so a story called `1984` has to be given by its line.
- If a reader's name has a line to itself, that's the paragraph's first line, so `--from` takes it
  and refuses the one below.
- A paragraph of directions or punctuation is a place like any other, and so is an `@optional` with
  nothing in it. A name with no paragraph after it isn't.
- `--at` is written as a script's times are. A mistake in the script is reported first, then a bad
  place, and then a bad time.
- A passage has begun if any of it that takes time is above the place, even an introduction above
  its `@optional`. Words always count, however fast they're read. Directions, punctuation and a
  clip of 0:00 don't.
- A row ends in `(rest)` whenever the place is below its `@story` line, even if nothing lies
  between them. A story with nothing left keeps its row and its heading, as an empty story does.
- A passage has something left, and so can be `back in`, even if that's only a direction.
- `Due` allows for the microsecond that each paragraph may have lost, so three thirds of a second
  make a whole one. A dropped story is due when the next one is.

Kills
- A clip can be killed even once its introduction has been read, or its passage has begun.
- An introduction goes when every clip that shares it is killed, and so does whatever lies between
  it and the last of them. Each kill saves its clip and what goes just above it, so the introduction
  counts toward the first. What's above the place is over, and saves nothing.
- When a passage goes with its clips, what follows the last of them counts toward that one. Its line
  ends in `(and its passage)`, even if the passage held nothing else. Any other kill's ends in
  `(clip and introduction)` if the introduction counts toward it, and so not once that's been read.
- What remains is marked as it would be if the killed lines were deleted. So a clip that's now the
  first after an introduction takes that into its passage, and has to stay if it has been read.
- If deleting just the killed clips would get a row refused, the whole passage of its first
  remaining clip stays, as if it weren't optional. That's when a later clip of the row is outside
  that passage, or something of another passage lies between it and the introduction, even if that
  goes with the kills.
- A clip that's killed above the place counts as played, so its passage doesn't go with its other
  clips, and the words after them stay.
- A story is only `killed` if not even a direction remains. If all that remains is dropped, it's
  `dropped`. A passage of which nothing remains is neither a drop nor a change.
- A line is given in digits alone. One that isn't a `@clip` is refused even above the place.

Words
- A word is a run of letters, with any apostrophes, so "twenty-five" and "U.S." are two words each.
  So is "per cent". Each of & + = @ and any currency sign is one. Abbreviations aren't
  expanded.
- An apostrophe joins a figure to the word beside it, so `players'£5m` is timed a word short. With a
  direction after that apostrophe, spelling would add the word, and so by rule 9 `--spell-figures`
  leaves the paragraph as it's written.
- Three or more of + and = with no word between them are a divider, and take no time. Nor does a
  paragraph with no letter or figure.
- A direction with a letter or a digit straight after it stands for a space, so `over[CAM 2]now` is
  two words. A hint never does.
- An 's, 'd, 'll or 've straight after a hint or a direction belongs to the word before, as in
  `Nguyen {nwen}'s`. So does a dash straight after a hint, as in `Sukhoi {soo-KHOY}-35`. Any other
  space beside a hint or a direction counts as it's written.
- Figures are in British English: 105 is "one hundred and five", and 5% is "five per cent".
- Four digits from 1100 to 2099 with no comma are a year, unless they have a currency sign, °, %,
  bn or tn, or one of the words that README.md lists. A range's first end only shares those across a
  dash with no spaces, so `1250 to 1300 miles` begins with a year. "Degrees" and "per cent" don't
  count when they're written as words.
- A figure with a leading zero, or with more than fifteen digits, is read a digit at a time.
- A dash between figures is "to", and one before a figure and after a space is "minus". One after a
  unit's letters is a hyphen, so `1250kg-1300kg` has no "to".
- Ordinals, decades, decimals, percentages, degrees, clock times, ½ ⅓ ⅔ ¼ ¾, and sums in £, $ or €
  (with k, m, bn or tn) are expanded as they're said, though `-1°C`, `£10-12.50`, `½ a million` and
  `1000s` are worded badly. 1/2 is just "one" and "two".
- Where a dash joins two amounts in one currency, and the second has k, m, bn, tn or the word for
  it, the currency is said once, last, whether or not the sign is repeated. Otherwise `£5-10` has it
  once and `£5-£10` twice.
- A dash with spaces doesn't join two sums, since it may be a pause. So `£50 - £60m` is "fifty
  pounds - sixty million pounds".
- A fraction is part of its sum, so `£2½m` is "two and a half million pounds", and `£½m` is "half a
  million pounds". One that follows a decimal, or that's a percentage, isn't.
- bn and tn count after any number or fraction, with or without a space, but not in a postcode such
  as `BN1`. k and m count only straight after a sum, so `2m` is "two m".
- A sum that runs straight into any other letters, such as `£1000s` or `$5b`, stays as it's written
  under `--spell-figures`, and so does a range that ends in one, such as `£500m-1b`. It's timed as
  its figures, its sign and those letters, so `$5b` is three words.
- Where a dash with no spaces joins two times, and either has am or pm, it's "to" and both are read
  as times. Otherwise 6.30 is a decimal, unless am or pm follows it or the other end of its dash.
- A time there is in figures: an hour up to 23, with or without minutes. So `9am-noon`, `9am-50`,
  `9am-5th` and `9am-10km` have no "to". A second time with no am or pm of its own is said as it
  would be with a colon, so `9am-5.00` ends in "five o'clock".
- Other kinds of figure, such as `1 000` and a score of `2-1`, are read by these same rules, so they
  may be timed a few words out, and worded badly.

Scripts and files
- A line that starts with capitals and a colon has to name a presenter, and so a misspelled name is
  refused. To have "BREAKING: …" read out, put the presenter's name in front of it. A line that
  begins `Ben:` or `Ben (42) told us:` is refused too, if BEN is a presenter.
- A paragraph of punctuation needs a presenter, so `---` is refused above a story's first name, and
  is "ANNA: ---" on the prompter below it.
- A colon between two digits is a time's, so a name that ends in a digit needs a space after its
  colon if a figure follows, and is refused without one.
- Directions before a name or its colon don't hide it, however many lines they're wrapped over.
- A misplaced name is refused even above its `@presenter` line, and whatever hints, directions,
  spaces or line breaks lie between it and its colon. It's a whole word unless it goes on from a
  letter, so `O'BEN:` is speech and `Thanks-BEN:` isn't.
- A line that has only a name and part of a wrapped direction is refused, unless the name's colon
  follows that direction.
- Hints and directions don't hide a note, so a line such as `[CAM 2]// or 3` is refused.
- A hint or a direction may run over any number of lines, but not past a blank one or one that
  begins with @.
- A marker in the middle of a line is refused, unless it's in brackets in a paragraph. Characters
  that can't be seen, such as a byte-order mark, are ignored at the start of a line and before a
  name.
- A script is UTF-8. Only its first mistake is reported, and then nothing is written. A stray
  bracket or marker may be reported at an earlier line of its paragraph.
- A tab or a no-break space is read, and printed, as a space.
- The prompter copy keeps hints and directions, spaced as they were written. It names the reader of
  every paragraph, has a cue for each clip and picture sequence, and leaves out the heading of a
  story that's wholly dropped.
- The prompter copy replaces an existing file, unless a line of that begins with a marker. So it
  never replaces a script or a part of one, even one that was piped in. That file may be in UTF-8,
  UTF-16 or Latin-1, and its lines may end in LF, CR, VT, FF, U+0085, U+2028 or U+2029.
- `--spell-figures` writes the words that were timed. A hint or a direction inside an amount comes
  after it, so `£3 [GFX] million` is "three million pounds [GFX]". So does one before the am or pm
  of a range's first time. A paragraph whose time would change stays as it's written.
