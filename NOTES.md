# Notes

## Rules that must always hold
README.md defines the words that these use: *open*, *wet*, *dry*, *wanted*, *safe*, *own channels* and
*return*.

1. Lowering a control never silences a feed tapped before it.
2. A source never reaches an output that mustn't hear it without being reported as a leak, and every
   reported leak comes with an unbroken path from source to output in that scene. Marking something as an
   effect never hides one.
3. Closing the point named for a leak never takes a source, or its last dry path, from an output that
   must or may hear it, unless the report says so, and then it lists exactly what is lost. For a source
   that is away, that holds both as the scene stands and on its return. The point is on the leak's path,
   and is safe whenever any point on that path is.
4. A wanted voice is reported missing exactly when no open path carries it, and as effect only exactly
   when only wet ones do, so a scene is `ok` only if every wanted voice has an open dry path. A control
   that is named really stops it. Two places that are named are only the sides of a gap, and the sound may
   get further. The first is the source's own channel, if it has exactly one. Where only effects lead
   across, only those that it's cabled to by a dry path count.
5. Opening the controls named for a voice that is missing or effect only gives it an open dry path, and
   makes exactly the new leaks that its entry lists, wet or dry. It opens a loop that isn't open now
   exactly when the entry says so.
6. A scene never fails because someone who is away can't be heard.
7. A voice that arrives by two dry paths is reported as doubled, with both of them. So is an effect that
   some source reaches, if it arrives by two paths that go through no further effect.
8. Any open path that returns to its own start is reported as a loop, and nothing else is. Marking
   something as an effect never hides one.
9. Each line of the sheet holds in every scene that it is for, and in no other. That goes for `Away:`
   lines too, which change nothing in a trace.
10. A misspelled name or a line that can't be understood stops the check. It never gives an all-clear.
    So does a send whose level is digits alone and isn't zero, since that could be a second bus.
11. A check exits with 0 only if every scene that was asked for was read, had rules to check and is well,
    and its report leaves out no finding. `NO RULES` says that everyone is away exactly when the scene has
    a `must hear` rule.

## Other rules
- Whatever goes into a socket comes out of all of its cables. So each input of a stage box, and each
  side of a stereo pair that is to be checked apart, needs its own name.
- Sound ends at an output. Feedback through the air, and a microphone that picks up a loudspeaker,
  aren't followed.
- A cable that is written twice is one cable. A name, a scene's heading, a mute, a fader or a send
  that is given twice is a mistake.
- A send can go to a channel, a bus or a socket. Only a cable can go to an output.
- A name in cables.txt can't have `,`, `:` or `->` in it, or begin with `#` or `[`. Accents count.
- A scene with a comma in its name gets the rules at the top of the sheet. A heading that spells its
  name is a mistake, even if it could be read as a list of other scenes.
- A level has at most two decimal places and no exponent, and `-inf` means `off`.
- "Must" against "must not" is a mistake, even for a source that is away. `Away:` isn't a rule, so a sheet
  with nothing but `Away:` lines is a mistake too.
- Each source's return is judged alone, as if anyone else who is away were still away. What it opens
  protects only that source.
- Where the sheet says nothing about a source and an output, only doubling is reported.
- Each source and output gets one finding at most: a leak outranks doubling, and doubling outranks
  being too quiet. At most two paths are shown, so check again after a fix.
- The same files always give the same blocked path. If no cable or send could carry a missing voice,
  both sides of the gap are named, and either may be at or past an effect. If only wet paths could,
  neither is, so an own channel that is itself an effect doesn't count.
- A source *reaches* an effect, and an effect reaches an output, by any open path, even one through
  another effect. So `Also through` lists an effect that is fed from a bus and returns to that bus.
- An effect isn't a source: the sheet can't name it, and it can't be traced.
- A leak "gets through" at the first feed on its path that leads to none of the outputs that must or
  may hear that source, wet or dry. If that feed isn't safe (see README.md) and another on the
  path is, the first safe one is named. Both times, a feed from a channel or a bus is preferred to an
  earlier cable.
- A loop is reported even if no source feeds it, and whatever its level.
- The first mistake in any file stops the run, even if only another scene was asked for. So does a
  sheet with no rules, or a folder with no scenes.
- A heading in the sheet has to name a scene that is read. So `[Vigil]` with only Vigil.rtf is a
  mistake, like any misspelled name.
- A file that is a link to somewhere outside the folder can't be read, and so stops the run.
