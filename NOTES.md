# Notes

## Open questions
SPEC.md is a brief, so the script's markings are this program's own. These are the choices that the
owner is most likely to want to change.

- **What is a clip's introduction?** Here it's the paragraph, or the pictures with speech over them,
  just before the clip in the same story. Marking a clip optional takes its introduction too. An
  optional introduction to a clip that has to stay, or that's in another passage, is refused.
- **Which way do priorities run?** Priority 1 is the first to go.
- **Does a low priority go even when that doesn't help?** No. If a later priority has to go anyway,
  and that leaves room for an earlier one, the earlier one stays.
- **Can part of a voice-over be optional?** No. Pictures and their speech stay or go as one.
- **Whose English?** British: 105 is "one hundred and five", and 5% is "five per cent".

## Rules that must always hold
1. Directions and pronunciation hints never add reading time.
2. Speech over pictures counts once, as whichever lasts longer.
3. A clip never loses its introduction, and an introduction never loses its clip.
4. Only optional passages are dropped, by priority, and never one that there's room for.
5. If I start a story by its latest start, I make the next fixed time. A second later, I don't.
6. I'm never told that we fit when we don't. What's left over is stated in whole seconds.
7. The prompter copy has everything that's kept, in order, and nothing that's dropped.
