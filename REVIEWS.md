# Reviews

## 2027-01-09, at 6091ffb
Three bugs, none of them in the drops, latest starts, retiming or kills.

### What was tried
- 20,000 random scripts that cross midnight, with kills and retiming, against a model written for
  this review. The exit codes, refused kills, drops, changes, total savings, verdicts and the items
  on the prompter copy all agreed.
- 40,000 paragraphs of jumbled figures, brackets, names and unseen characters, under
  `--spell-figures`. None panicked. About 120 figures were also read by eye.
- Odd values for `--kill`, `--from` and `--at`. The example cut short at every byte, given twice, and
  in other encodings and line endings. The program's own output as its script.
- Saving the prompter copy through links, and to a pipe, a device, a folder and a script.
- 100,000 stories with 33,000 kills and a retiming, which took 0.7 s.

### Bugs
**1. A script whose lines end in a bare carriage return is overwritten.** That's the old Mac form,
which the program won't read, so its owner may well convert it on the way in:

    tr '\n' '\r' < examples/evening.txt > mac.txt
    tr '\r' '\n' < mac.txt | tmp/main - --prompter mac.txt

It should exit with 2 and leave mac.txt alone, as it does for a script in UTF-16. NOTES.md says that
the copy "never replaces a script or a part of one, even one that was piped in". It replaced mac.txt
with the prompter copy, with no warning, and so every marking and dropped passage was lost. The
file's first line has to be something other than a marker, such as the example's note.

**2. A measure or a sum from 1100 to 2099 is read as a year, and timed short.**

    @presenter ANNA 60
    @start 18:00:00
    @story S
    ANNA: It is 1250 miles
    @finish 18:00:05

It should say "OVERRUN of 4 seconds", as it does for `1,250 miles`, since NOTES.md says that four
digits aren't a year if "they're money or a measure". It said "On time", and `--spell-figures` wrote
"twelve fifty miles". `1250kg` and `1250 dollars` go the same way. Even with a unit that it knows,
`1250-1300°C` is "twelve fifty to one thousand three hundred degrees Celsius".

**3. Two kinds of figure that README.md lists are worded wrongly.** NOTES.md says that degrees and
sums "are expanded as they're said". Put these in the script above, and use `--spell-figures`:

| Written | Should be | Was |
|-|-|-|
| `-1°C` | minus one degree Celsius | minus one degrees Celsius |
| `£10-12.50` | ten to twelve pounds fifty, or the like | ten to twelve point five zero pounds |

`1°` and `£4.50-5` go the same way, though `£10.50-12.50` is right. The range is also timed long.

### For the owner to decide
Each of these follows README.md or NOTES.md, but could hurt on air. All were run.

1. **A kill can bring back words about the clip that won't play.** README.md tells writers to put
   "That was her report" inside the clip's `@optional`. That protects it from a drop, but not from
   a kill. With these lines and five seconds, the plan drops all of them:

       ANNA: Here is Jo.
       @optional 1
       @clip 0:20
       That was her report.
       @end

   Kill the clip, and the passage is `back in`, with only "That was her report" on the prompter.
   Should the rest of a killed clip's passage go too, or at least be flagged?
2. **Once the introduction has been read, those words can't even be dropped.** Kill that clip and
   retime from it at three seconds, and there's an overrun of 2 seconds. With the clip's line
   deleted, the words are dropped and it fits. NOTES.md says both that "the rest of the passage
   stays" and that what remains is marked as if the line were deleted, and here they disagree.
3. **An ordinary row of clips can't lose its first.** Take "Here are the goals", a clip that has to
   stay, and two more with an `@optional` each. Killing the first is refused, even with `--from` at
   that clip. To get a sheet, the gallery has to kill a good clip too, or edit the script.
4. **A kill can take far more than its line says.** Where 45 seconds of pictures with speech over
   them lead into a clip of 0:10, killing the clip takes the pictures too. The sheet has "saves
   0:55.0" and the clip's title, and doesn't mention the pictures.
5. **A kill above the place is forgotten, so an introduction can end up with no clip.** Take an
   introduction, a killed clip and an optional one. Retime from the optional clip with the same
   `--kill`, and it may be dropped, though the introduction was read and nothing has played.
6. **A killed clip's directions can stay.** Kill the second clip of a row, and a `[ROLL UNITED]`
   just above it is still on the prompter.
7. **A break that ends early can't be retimed.** In the example, `--from Otters --at 18:03:39` is
   refused, since that's a second before its segment starts.
8. **A name that's slightly wrong is read out with no warning,** at the last reader's pace. `Benn:`,
   `BEN in Truro:` and a mid-line `BEN (V/O):` all are.
9. **Some everyday figures are worded badly.** `a £5 note` is "a five pounds note", `2-1` is "two to
   one", and `6.30 to 7.30pm` begins "six point three zero". A minus after `/` or a single quote
   isn't timed or spelled, as in `23°F/-5°C`.
10. **`--prompter` replaces any file that has no markers,** such as a story that isn't marked yet.
