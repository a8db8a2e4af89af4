# Reviews

## 2027-01-09, at 6091ffb
Three bugs, none of them in the drops, latest starts, retiming or kills.

### What was tried
- 20,000 random scripts that cross midnight, with kills and retiming, against a model written for
  this review. The exit codes, refused kills, drops, changes, total savings, verdicts and the items
  on the prompter copy all agreed.
- 40,000 paragraphs of jumbled figures, brackets, names and unseen characters, under
  `--spell-figures`. None panicked. About 120 figures were also read by eye.
- Odd values for `--kill`, `--from` and `--at`. The example cut short at every byte, given twice, and
  in other encodings and line endings. The program's own output as its script.
- Saving the prompter copy through links, and to a pipe, a device, a folder and a script.
- 100,000 stories with 33,000 kills and a retiming, which took 0.7 s.

### Bugs
**1. A script whose lines end in a bare carriage return is overwritten.** That's the old Mac form,
which the program won't read, so its owner may well convert it on the way in:

    tr '\n' '\r' < examples/evening.txt > mac.txt
    tr '\r' '\n' < mac.txt | tmp/main - --prompter mac.txt

It should exit with 2 and leave mac.txt alone, as it does for a script in UTF-16. NOTES.md says that
the copy "never replaces a script or a part of one, even one that was piped in". It replaced mac.txt
with the prompter copy, with no warning, and so every marking and dropped passage was lost. The
file's first line has to be something other than a marker, such as the example's note.

**2. A measure or a sum from 1100 to 2099 is read as a year, and timed short.**

    @presenter ANNA 60
    @start 18:00:00
    @story S
    ANNA: It is 1250 miles
    @finish 18:00:05

It should say "OVERRUN of 4 seconds", as it does for `1,250 miles`, since NOTES.md says that four
digits aren't a year if "they're money or a measure". It said "On time", and `--spell-figures` wrote
"twelve fifty miles". `1250kg` and `1250 dollars` go the same way. Even with a unit that it knows,
`1250-1300°C` is "twelve fifty to one thousand three hundred degrees Celsius".

**3. Two kinds of figure that README.md lists are worded wrongly.** NOTES.md says that degrees and
sums "are expanded as they're said". Put these in the script above, and use `--spell-figures`:

| Written | Should be | Was |
|-|-|-|
| `-1°C` | minus one degree Celsius | minus one degrees Celsius |
| `£10-12.50` | ten to twelve pounds fifty, or the like | ten to twelve point five zero pounds |

`1°` and `£4.50-5` go the same way, though `£10.50-12.50` is right. The range is also timed long.

### For the owner to decide
Each of these follows README.md or NOTES.md, but could hurt on air. All were run.

1. **A kill can bring back words about the clip that won't play.** README.md tells writers to put
   "That was her report" inside the clip's `@optional`. That protects it from a drop, but not from
   a kill. With these lines and five seconds, the plan drops all of them:

       ANNA: Here is Jo.
       @optional 1
       @clip 0:20
       That was her report.
       @end

   Kill the clip, and the passage is `back in`, with only "That was her report" on the prompter.
   Should the rest of a killed clip's passage go too, or at least be flagged?
2. **Once the introduction has been read, those words can't even be dropped.** Kill that clip and
   retime from it at three seconds, and there's an overrun of 2 seconds. With the clip's line
   deleted, the words are dropped and it fits. NOTES.md says both that "the rest of the passage
   stays" and that what remains is marked as if the line were deleted, and here they disagree.
3. **An ordinary row of clips can't lose its first.** Take "Here are the goals", a clip that has to
   stay, and two more with an `@optional` each. Killing the first is refused, even with `--from` at
   that clip. To get a sheet, the gallery has to kill a good clip too, or edit the script.
4. **A kill can take far more than its line says.** Where 45 seconds of pictures with speech over
   them lead into a clip of 0:10, killing the clip takes the pictures too. The sheet has "saves
   0:55.0" and the clip's title, and doesn't mention the pictures.
5. **A kill above the place is forgotten, so an introduction can end up with no clip.** Take an
   introduction, a killed clip and an optional one. Retime from the optional clip with the same
   `--kill`, and it may be dropped, though the introduction was read and nothing has played.
6. **A killed clip's directions can stay.** Kill the second clip of a row, and a `[ROLL UNITED]`
   just above it is still on the prompter.
7. **A break that ends early can't be retimed.** In the example, `--from Otters --at 18:03:39` is
   refused, since that's a second before its segment starts.
8. **A name that's slightly wrong is read out with no warning,** at the last reader's pace. `Benn:`,
   `BEN in Truro:` and a mid-line `BEN (V/O):` all are.
9. **Some everyday figures are worded badly.** `a £5 note` is "a five pounds note", `2-1` is "two to
   one", and `6.30 to 7.30pm` begins "six point three zero". A minus after `/` or a single quote
   isn't timed or spelled, as in `23°F/-5°C`.
10. **`--prompter` replaces any file that has no markers,** such as a story that isn't marked yet.

## 2027-01-09, at 533377d
A second look, where the review above didn't go. Five small bugs, all in reading words and titles.
None loses data. No code has changed since that review, so its three still stand.

### What was tried
- 10,000 paragraphs, each plain, with hints and directions between its words, and then rewrapped at
  random with CRLF and notes. The times and the words on the prompter never changed.
- 40,000 copies of the example with lines added, moved or deleted, under random kills and places.
  About 6,900 were accepted. None panicked, and no refusal wrote anything.
- 82,000 numbers, ordinals, years and clock times against a speller written for this review. All
  agreed, and so did their total time. About 150 other figures and wrapped lines were read by eye.
- Titles with wide, joined and unseen characters. Options in any order and given twice, and file
  names that aren't UTF-8. 120 runs saving one prompter copy at once, which left it whole.
- 50,000 segments with 20,000 kills, 2,000 presenters, a million digits, and 200,000 directions
  inside one sum. Each took under a second.

### Bugs
Put each input in this script, in place of its words unless it is a marker:

    @presenter ANNA 60
    @presenter BEN 60
    @start 18:00:00
    @story S
    ANNA: Open 9am-5pm
    @finish 18:00:05

**1. A range of times is mistimed if its first end has am or pm.** As it stands, that script should
say "OVERRUN of 1 second", as it does for `9am to 5pm`. README.md lists clock times and ranges, and
NOTES.md says that a dash between figures is "to". It said "On time", and `--spell-figures` wrote
"nine am-five pm". `9.30am-5.30pm` goes the same way, though `9-5pm` is right.

NOTES.md also makes 6.30 a time if am or pm "follows the other end of its dash". These are timed
long:

| Written | Should be | Was |
|-|-|-|
| `11.30am-1.15` | eleven thirty am to one fifteen | eleven thirty am-one point one five |
| `6.30-7:30pm` | six thirty to seven thirty pm | six point three zero to seven thirty pm |

**2. An ordinary sentence is refused if its line begins with a presenter's name and a bracket.**

    ANNA: One man,
    Ben (42) told us: never again.

That should be nine words of ANNA's, as it is on one line. NOTES.md only refuses a line that starts
with capitals and a colon, and README.md ends its list with "That's all that is caught". It exited
with 2 and "write this presenter's name as BEN:", which would give the words to the wrong reader.
`Over to` with `Ben: he has more` on the next line is refused too. A test asks for that one, but
neither page mentions it, and README.md gives `Over to Ben:` as speech.

**3. `--from` doesn't take a title as the sheet prints it, if it has an unseen direction mark.** Text
that's pasted from the web can have one. Write `@story Gaza` with U+200E after it, and the sheet
prints just `Gaza`. NOTES.md says that `--from Gaza --at 18:00:01` should then work, but it exited
with 2 and `no story is called "Gaza"`. If two stories are called `Headlines` and the second has the
mark, their rows read the same, so `--from Headlines` should be refused. It retimed from the first
with no warning.

**4. Some fractions and plurals are worded wrongly, and timed a word long.** README.md lists ½ and
decades, and NOTES.md says that they "are expanded as they're said". Under `--spell-figures`:

| Written | Should be | Was |
|-|-|-|
| `½ a million` | half a million | a half a million |
| `½ an hour` | half an hour | a half an hour |
| `a ½ hour` | a half hour | a a half hour |
| `1000s of people` | thousands of people, or left as `£1000s` is | one thousands of people |

**5. A marker in brackets is refused on a marker's line.** Add `@clip 0:10 Rescue [was @clip 0:30]`.
It should be a clip of 0:10, since NOTES.md refuses a marker in the middle of a line "unless it's in
brackets". It exited with 2 and "@clip has to be at the start of a line". The same brackets are
accepted in a paragraph.

### For the owner to decide
All were run, and none is against README.md or NOTES.md.

1. **Retiming from a drop's own line can put its clip on air with no introduction.** The example's
   sheet drops Otters as "line 36". Give `--from 36 --at 18:03:40`, and the introduction above that
   line counts as read, though it was never on the prompter. The clip is `back in`, the new copy has
   it with no words, and the overrun grows from 1 second to 26. Should that be refused or flagged?
2. **A break's return time is taken for its length.** With `@break 18:02:10 18:03:40` in the
   example, the break lasts eighteen hours, and the overrun becomes "Fits, with 21,441 seconds to
   fill", with exit code 0. Should a break's length have a limit?
3. **A camera direction keeps a dropped story on the prompter.** Begin a story with `[CAM 2]` on its
   own line, as the example's first does, and then an introduction and an optional clip. Drop or
   kill the clip, and the row says `0:00.0`, not `dropped` or `killed`. The heading and `[CAM 2]`
   are still prompted.
4. **Spelling can change a figure's meaning.** `between £3 and £4m` is "between three pounds and four
   million pounds", and `£3 to 4 million` is "three pounds to four million". A line of a list such
   as `-200 jobs go` is "minus two hundred jobs go".
5. **More everyday figures are worded badly or timed short.** `US$5bn` is "US five billion dollars",
   `A$20` is "A twenty dollars", and `the '00s` is "the 'zero zeros". `9 January` has no "the" or
   "of". `20℃` and `20ºC` look like `20°C`, but have no "degrees".
6. **`--prompter out > out` loses the sheet with no warning.** The file ends up with only the copy.
