# Sunday Sound Patch Check

`patchcheck` checks a church's sound system before the service. You write down the cables, the mixer's
saved scenes, and who must be heard where. It follows every microphone through them, and tells you if a
private microphone gets out, if a voice is missing or doubled, or if the mixer feeds back into itself. For
each problem it shows where to look. It only reads your files, and never changes them or the mixer.

If you're new, read [Your first check](#your-first-check) and [What each finding
means](#what-each-finding-means), and then look over the [Limits](#limits). The rest is for looking things
up.

## Your first check
Build the program once, in the folder that has this file:

    stet release -o out/patchcheck

Then make a folder called church beside it, with the three plain text files below.

**church/cables.txt** names all of the equipment, and says what is plugged into what. Microphones and
instruments are *sources*, and the places where people listen are *outputs*. A *socket* is anything that
only passes sound on, such as one stage-box input, a splitter or an amplifier.

    mics: Pastor, Talkback
    sources: Keyboard
    sockets: Stage 1, Hall amp
    channels: Ch 1, Ch 2, Ch 3
    buses: Main, Ears, Stream mix
    outputs: Hall, Earpieces, Stream

    Pastor -> Stage 1 -> Ch 1
    Keyboard -> Ch 2
    Talkback -> Ch 3
    Main -> Hall amp -> Hall
    Ears -> Earpieces
    Stream mix -> Stream

**church/scenes/Sermon.txt** is one of the mixer's saved scenes, and each other scene gets a file beside
it. Under each channel or bus, write its mute, its fader and its sends. A level is in dB, or `off`.

    [Ch 1]
    fader: -5
    send: Main
    send: Stream mix, pre-fader, -10

    [Ch 2]
    muted: yes
    send: Main

    [Ch 3]
    fader: off
    send: Ears, pre-fader
    send: Stream mix, pre-fader

**church/sheet.txt** says who must be heard where, and who mustn't. Lines at the top are for every scene,
and lines under a heading are for the scene that it names.

    Only Earpieces may hear: Talkback

    [Sermon]
    Hall, Stream must hear: Pastor
    Hall must hear: Keyboard

Now check the folder. Type the line that begins with `$`, without the `$`, and you'll see the rest:

    $ out/patchcheck check church
    Sermon: 2 problems (checked 3 must hear, 2 must not hear)

      LEAK: Stream hears Talkback, but must not (sheet.txt:1)
        Gets through at: the send from Ch 3 to Stream mix (scenes/Sermon.txt:13)
        Path: Talkback -> Ch 3 (pre-fader) -> Stream mix -> Stream
          the fader of Ch 3 is off, but Ch 3 feeds Stream mix from before that

      MISSING: Hall must hear Keyboard, but doesn't (sheet.txt:5)
        Stops at: the mute of Ch 2, which is on
        Blocked path: Keyboard -> Ch 2 -> Main -> Hall amp -> Hall

The talkback's fader is down, but its send to the stream is taken from before the fader, so the people at
home can hear it. The keyboard is muted. A note such as `scenes/Sermon.txt:13` gives the file and the line.

To see everywhere that one source goes in one scene, trace it:

    $ out/patchcheck trace church Sermon Pastor
    Pastor in Sermon:

      Hall: heard
        Path: Pastor -> Stage 1 -> Ch 1 -> Main -> Hall amp -> Hall

      Earpieces: not heard
        Stops at: Ch 1, which feeds only Main, Stream mix
        No cable or send leads from there to Ears, which is fed by only Ch 3

      Stream: heard
        Path: Pastor -> Stage 1 -> Ch 1 (pre-fader) -> Stream mix -> Stream

Fix each problem on the mixer, make the same change in the file, and check again after each fix. Here,
delete the last line of Sermon.txt, and change `muted: yes` to `muted: no`. You can name a scene to check
just that one:

    $ out/patchcheck check church Sermon
    Sermon: ok (checked 3 must hear, 2 must not hear)

The folder example/ has a larger church, which you can try with `out/patchcheck check example`.

## What each finding means
A *voice* is one source in one output, such as the pastor in the hall. It's *wanted* if the sheet says that
the output must hear the source, and the source isn't [away](#when-someone-is-away).

| Finding | What it means | What to do |
|-|-|-|
| `LEAK` | An output hears a source that it mustn't. | Close the cable or send after `Gets through at`. First read `Closing it also silences`, if it's there. |
| `MISSING` | A wanted voice isn't heard at all. | Open the controls after `Stops at` and `And at`, or add the cable or send that is missing. First read any line that begins `Opening this also`. |
| `EFFECT ONLY` | A wanted voice is only heard through an [effect](#effects), such as a reverb. | Do the same as for a missing voice. |
| `TOO QUIET` | The faders and sends on a wanted voice's path add up to less than the sheet's `Too quiet below`. | Look at the controls after `Turned down at`. |
| `DOUBLED` | An output hears a source or an effect by more than one path. | Close one of the two paths, which part at `Splits into` and `And`. |
| `LOOP` | Sound can come back to where it started, and feed back. | Close one of the cables or sends after `Through`. |
| `NO RULES` | There is nothing to check this scene against. Either the sheet doesn't say who must or must not be heard in it, or everyone who must be heard is away. | Add a rule for the scene to the sheet. |
| `Not checked` | Something in scenes/ isn't a .txt file, so it wasn't read. | Save it as a .txt file, or move it out if it isn't a scene. |

If a name is misspelled or a line can't be understood, nothing is checked, and a message gives the file
and the line.

`patchcheck` exits with 0 if all is well, 1 if `check` found problems, 2 if a file or the command has a
mistake, and 3 if the report couldn't be written.

## More about the files
All of the files are plain UTF-8 text. Capitals and extra spaces don't matter, and a line that begins with
`#` is a comment.

### Scenes
A channel or bus is unmuted at 0 dB with no sends, and a send is post-fader at 0 dB, unless the file says
otherwise. Write one send to a line. In a send, a level of digits alone is a mistake unless it's zero,
since `send: Aux 1, 2` could mean two buses. For the level, write `+2` or `2 dB`.

A *group* is a DCA or a mute group, whose mute and fader act on each member. A subgroup that carries sound
is a bus.

    [group: Band]
    members: Ch 2, Ch 3
    fader: off

What silences a send or a cable depends on where it's tapped. A cable from a channel or a bus can name its
tap too, as in `Main, pre-fader -> Stream`. A path is *open* if no mute, fader or send on it silences it.

| Tap | A mute, its own or a group's | A fader, its own or a group's |
|-|-|-|
| `post-fader` | silences it | lowers it |
| `pre-fader` | silences it | has no effect |
| `pre-mute` | has no effect | has no effect |

A check of all scenes lists each subfolder of scenes/, and each file there that isn't a .txt file, as
`Not checked`, and then exits with 1. Hidden files, whose names begin with a dot, are ignored. A check of
one scene isn't affected by any of these, or by another scene that has no rules.

### The sheet
There are four kinds of rule, and an optional limit on how quiet a wanted voice may be. A heading can list
several scenes, and its lines add to those at the top.

    Too quiet below: -40
    Only Earpieces may hear: Talkback

    [Sermon, Prayer]
    Hall, Stream must hear: Pastor
    Earpieces must not hear: Pastor
    Nobody may hear: Keyboard

A scene whose first line counts 0 must hear and 0 must not hear gets `NO RULES`, which is listed first. Its
loops and doubled voices are still reported, and it can still be traced.

### Effects
A line such as this in cables.txt marks channels, buses or sockets as effects. Other lines have to name
them, above or below it. There can be several such lines, and reports list effects in their order.

    buses: Reverb, Delay
    effects: Reverb, Delay

A path is *wet* if it goes through an effect, and otherwise *dry*. Leaks and loops count every open path,
wet or dry. A wanted voice needs a dry path, and `Too quiet below` is compared with that one. If only wet
paths are open, `EFFECT ONLY` shows a shortest one, and then the same advice as for a missing voice.

A source is `DOUBLED` only by its dry paths, so a voice can go both to Main and through Reverb to Main. An
effect that some source reaches is judged like a source, on the paths from it that go through no further
effect, as in `DOUBLED: Stream hears Reverb by more than one path`. Several paths into an effect are fine.

**An insert isn't an effect.** The whole voice goes through a compressor or an equalizer, so write it as a
socket ahead of its channel, as in `Pastor -> Compressor -> Ch 1`. If you marked it, the voice would have
no dry path.

**A stereo instrument is two sources,** such as `Keys left` and `Keys right`. Each has its own channel, and
the sheet names both. One source that went to both channels would be `DOUBLED`.

### When someone is away
Add one line to sheet.txt, and take it out when they're back. Leave the other lines that name them.

    Away: Drums, Choir

Above the first heading it's for every scene, and under a heading it's for those scenes alone. It can come
before or after the lines that it affects. Several such lines add up, and naming a source again is
harmless. Any name but a source's, or no name, is a mistake.

A source that is away isn't `MISSING`, `EFFECT ONLY` or `TOO QUIET`, and its `must hear` rules aren't
counted. An empty microphone still picks up the room, so it can still be a `LEAK` or `DOUBLED`, and its
`must not hear` rules are counted. A scene's first line ends with everyone who is away in it:

    Worship: ok (checked 2 must hear, 2 must not hear; away: Choir, Drums)

## More about the advice
### Where to close a leak
A cable or send is *safe* if, with it alone closed, every output still hears each source that it hears now
and that the sheet says it must or may hear in that scene, and still by a dry path if it has one now.
Levels play no part, other than `off`. The point named for a leak is a safe one whenever its `Path` has
one. Otherwise the report says what closing it would cost:

        Gets through at: the cable from Main to Hall (cables.txt:8)
        Closing it also silences: Pastor in Hall, Choir in Hall

A source's *own channels* are the channels and buses that it's cabled to, directly or through sockets. A
source that is away is protected twice: as the scene stands, and as on its *return*, with every mute and
fader that acts on its own channels opened. A group's control opens for all of its members, and all other
controls stay as they are. A voice that is lost either way makes the point unsafe, and is listed once.

### What to open for a missing voice
A *new leak* is a source reaching an output that mustn't hear it and doesn't hear it now, by a wet path or
a dry one. It may be the missing voice's own source. A closed mute, fader or send is *risky* if opening it
alone makes a new leak, and opening a group's control acts on all of its members.

The report chooses the dry path with the fewest risky controls, and of those, the one with the fewest
closed controls. It names all of that path's closed controls. If opening them together makes new leaks, it
lists exactly those, and if that opens a loop that isn't open now, anywhere in the mixer, it says so:

        Stops at: the send from Ears to Main (scenes/Sermon.txt:6), which is off
        Opening this also leaks: Talkback in Hall, Talkback in Stream
        Opening this also makes a loop
        Blocked path: Pastor -> Ch 1 -> Ears -> Main -> Hall

### When a cable or send is missing
If no cable or send could carry the voice, the entry names the two sides of the gap:

        Stops at: Ch 1, which feeds only Ears
        No cable or send leads from there to Main, which is fed by nothing

If the source has exactly one own channel, `Stops at` names that. Otherwise it names where the source's
cables branch or run out. **These are only the sides of a gap, and the sound may get further.** The files
can't say where a missing cable or send belonged, so look along the whole way between the two.

If every path that is wired is wet, the second line has other words. Here only the own channels that the
source is cabled to by a dry path count, and the wet path may leave before the channel that is named:

        Stops at: Ch 1, which feeds only Reverb
        Only effects lead from there to Main, which is fed by only Ch 2, Reverb

### What a trace shows
An output with an open dry path is `heard`, and shows dry paths only. A last line, such as `Also through:
Reverb, Delay`, lists any effects that the source reaches and that reach that output. An output with only
wet paths open is `heard only through an effect`, and one with no open path is `not heard`.

If an output must hear the source and has no open dry path, the trace gives the same advice as a check. Any
other output that is `not heard` shows the path with the fewest closed controls, wet or dry, with no
warning. A trace takes no notice of who is away.

## Limits
### What can hide a problem
- The files are taken as written, and have to be typed, since no mixer's own export is read. A send that is
  left out isn't checked, and nor is a leak through it. An empty or cut-off scene, a microphone with no
  cable and a group with no members aren't mistakes. So a scene can be `ok` only because something was
  left out of it.
- A copied or renamed scene that no heading names gets only the rules at the top of the sheet, so it can be
  `ok` while a private voice gets out.
- A scene that is saved beside scenes/, and not in it, is never mentioned.
- A mute cuts a pre-fader feed. If your mixer's doesn't, write that feed as `pre-mute`, or a leak through
  it will be hidden.
- `send: Aux 1, 0` is one send at 0 dB, even if there is a bus called `Aux 0` or `0`.
- Only `off` is silent. A private channel at -90 dB is still a leak, and a wanted voice at -90 dB counts as
  heard unless the sheet has a line such as `Too quiet below: -40`.
- Crossed loops are listed only until every cable and send of any loop is shown. Three buses that all feed
  each other make five loops, of which three are listed, so check again after breaking them.

### What the advice doesn't cover
- `trace` doesn't mark a private source, so its `Stops at` isn't advice to open anything. It may name the
  very control that keeps that source private.
- Each entry's advice is judged alone, so follow one and then check again. Two points that are each safe
  may not be safe together, and a leak may have another path. Opening the controls of two entries may make
  a leak or a loop that neither warns of.
- A voice that the sheet doesn't speak of isn't protected, so closing a leak's point may silence it with no
  warning.
- If you silence someone who is away by turning off their send, or by muting a bus further on, closing a
  leak's point can cut off their return with no warning.
- Loops, and controls that only leak together, don't change the choice of path for a missing voice. They
  get their warning, but another path might have needed none.
- A group's mute or fader counts once, however many of its members are on the way. The counts are exact if
  a scene has up to 8 closed group mutes and faders, not counting groups in which no member is wired to
  another, by cables and sends that are open or closed. With more, the path may have more risky or closed
  controls than it needs. It still has no risky one if any path has none, opening its controls still brings
  the voice back, and the warnings are still exact.

### What can be reported though nothing is wrong
- A reverb unit with two return channels is `DOUBLED` if the unit is marked as the effect. Mark the two
  returns instead.
- A hidden direction mark, as in a pasted phone number, is refused even in a comment. Type the line again.
- A subfolder of scenes/ whose name ends in .txt is taken for a scene that can't be read, and stops every
  check.

### What can be slow
Each time here is for 20 scenes. A *small* mixer has 48 channels and 16 buses, and a *large* one has 128
and 48. A large one usually takes under a second, with no effects or with 16. It can take far longer if
every voice is missing:
- A small mixer then takes under a second, or up to three with 100 closed groups. The slowest case that was
  found takes seven: every microphone goes through a chain of all 64 channels and buses, which was built so
  that every mix of 8 closed groups has to be tried.
- The slowest case that was timed on a large mixer took 95 seconds. Every bus was muted and had a closed
  send to every other, and every source was wanted in 47 outputs and forbidden in one.
- Looking for new loops is slowest where every bus has a send to every other, and one group mutes them all.
  That took 0.3 seconds on a small mixer, and up to 40 on a large one.

## What's proved, and what's tested
These are proved for every run of `check` that finishes.

**The folder and the sheet** (src/setups.stet, src/sheet_meaning.stet)
- Every .txt file in scenes/ that isn't hidden becomes a scene, which is read from that file and has
  all of the cables, and exactly the effects, that were read from cables.txt. No source or output is an
  effect.
- A scene's rules are exactly those above the first heading and under the headings that name it, with
  "may" giving way to "must" and "must not". Its limit is the strictest `Too quiet below` among them.
- The sources that are away in a scene are exactly those on the `Away:` lines above the first heading
  and under the headings that name it. Those lines change no rule.
- `Only X may hear` forbids every other output, and `Nobody may hear` forbids them all.
- Once a mistake is noticed in a file, or a file can't be read, the exit code is 2 and no report is
  printed.

**The report and the exit code** (src/main.stet, src/diagnoses.stet, src/report_meaning.stet)
- Exit code 0 means that at least one scene was checked, and that each scene that was asked for is `ok`.
  If all scenes were asked for, it also means that everything in scenes/ that isn't hidden was read. Exit
  code 1 means that this isn't so. With either, each of those scenes' reports was printed whole.
- A scene is `ok` exactly when its report has no entry, and every entry is of a real problem.
- Each source that leaks, or is missing, effect only, doubled or too quiet, gets an entry for every output
  where that happens. So does a doubled effect.
- Each cable and send of any open loop is shown in some `LOOP`.
- A scene with no wanted voice and no "must not" rule gets `NO RULES` as its first entry. It says that
  everyone is away exactly when the scene has a `must hear` rule.
- A scene is `ok` only if every wanted voice has an open dry path.
- Marking effects hides no leak and no loop.
- A source that is away is never `MISSING`, `EFFECT ONLY` or `TOO QUIET`. It is a `LEAK` or `DOUBLED`
  exactly when it would be anyway, and every other source has the same problems as it would anyway.

**Each entry** (src/checks.stet, src/leak_points.stet, src/losses.stet, src/stops.stet, src/risks.stet,
src/loops.stet, src/scene_changes.stet)
- A source that has an open path to an output that mustn't hear it is always a `LEAK`, and nothing else
  is. The paths printed for it are unbroken and open.
- The point printed for a leak is on its `Path`, and is safe if any point on that path is. `Closing it
  also silences` lists exactly the voices that would lose their last open path, or their last dry one, to
  an output that must or may hear them. Both cover voices that are heard now, and those that are away and
  would be heard on their return. So closing the point never cuts off a return that isn't listed.
- A wanted voice is `MISSING` exactly when it has no open path, and `EFFECT ONLY` exactly when it has
  only wet ones, of which one is printed. For both, the `Blocked path` is dry and is wired from the source
  to the output, and the controls printed are exactly the closed ones on it. The sound gets to the channel
  or bus where the first one acts, and opening them all gives the voice an open dry path.
- Opening those controls makes exactly the new leaks that are listed with them, and none if there is no
  list. It makes a new loop exactly when the entry says so. Both hold for any number of groups. It may
  also double a voice, with no warning.
- `No cable or send leads` is printed only if the source isn't wired to the output at all, and `Only
  effects lead` only if it is, but always through an effect. The first place named is wired from the
  source, and the second to the output. With `Only effects lead`, both are by dry paths. If the source
  has exactly one own channel (by a dry path, with `Only effects lead`), that is the first place.
- A voice that isn't a leak is `DOUBLED` exactly when it has more than one open dry path, and two of them
  are printed. Going round a loop doesn't count as another path. The same holds for an effect that some
  source reaches, and no other effect is reported.
- Any other wanted voice is `TOO QUIET` exactly when the faders and sends on its dry path add up to less
  than the limit.
- Lowering a fader, or muting, never silences a cable or send that is tapped before it.

**Where the proofs stop.** These are only tested:
- Splitting a file into lines and names, matching a name to its place or its scene, reading a level
  (and refusing digits alone in a send), and turning cables.txt and each scene's own file into places,
  effects, cables, sends and settings. The proofs take these as they come.
- That every mistake is noticed, that a good folder is accepted, and reading the command line.
- The phrases for a name, a cable, a send, a control, a path, a gap and a list of voices. The proofs
  say which of them an entry holds, and not that it is spelled rightly or has the right line number.
- Which point is preferred when several or none are safe, which controls are risky, which blocked path
  has the fewest risky and closed controls, where a side of a gap is put when it isn't an only own
  channel, and that a path is a shortest one.
- The order of entries, of lost voices and of new leaks, that none is repeated, the counts and the names
  of those away in a scene's first line, what is printed between scenes, and the lines `Not checked`,
  `Splits into`, `And`, `Through`, `Turned down at` and `… from before that`. So are `trace`, including
  that it ignores who is away, and whether a leak's second path is shown.
- That a run finishes, and doesn't crash. Indexes, and a few of the program's own assumptions, are
  checked as it runs. If one failed, it would exit with 101.

Besides examples, thousands of made-up churches, with and without effects and sources that are away, are
checked and traced, and compared with a slow model that tries every path. The example is spoiled with
each stray letter, or a stray line, in every place.

The first check in this file is run as it's shown. The built program is run on a large mixer, and on a small
one with every voice missing. The slower cases above were only timed by hand.
