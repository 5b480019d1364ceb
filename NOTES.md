# Notes

## Open questions
- **What do the church's files look like?** The spec names no mixer and no format. The three kinds of
  file are plain text that a volunteer can type, and no mixer's own export is read.
- **Does a mute cut a pre-fader feed?** Mixers differ. Here it does, and a feed that the mute doesn't
  cut is written `pre-mute`. Writing `pre-fader` for such a feed would hide a leak.
- **How low is silent?** Only `off` is. A private channel at -90 dB is still a leak. A wanted voice
  at -90 dB counts as heard, unless the sheet has a line such as `Too quiet below: -40`.
- **Is every loop listed on its own?** A few crossed sends can make millions. Enough are listed that
  every cable and send that is part of any loop is shown in one.

## Rules that must always hold
1. Lowering a control never silences a feed tapped before it.
2. Every reported leak comes with an unbroken path from source to output in that scene.
3. A private channel never reaches an output that mustn't hear it without being reported.
4. A wanted voice is reported missing exactly when no open path carries it, and the point that is
   named really stops it.
5. Any open path that returns to its own start is reported as a loop, and nothing else is.
6. A voice that arrives by two paths is reported as doubled, with both of them.
7. A misspelled name or a line that can't be understood stops the check. It never gives an all-clear.
