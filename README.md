# Sunday Sound Patch Check

`patchcheck` follows every microphone through a church's cables and saved mixer scenes. It reports
private channels that leak, voices that are missing, doubled or only heard through an effect, and loops,
and names the point to fix.

Build it with `stet release -o out/patchcheck`, and try it on the folder example/:

    out/patchcheck check example                  # every scene
    out/patchcheck check example Worship          # one scene
    out/patchcheck trace example Sermon Keyboard  # where one source goes, and where it stops

The first of those begins:

    Sermon: 4 problems (checked 5 must hear, 2 must not hear)

      LEAK: Stream hears Talkback, but must not (sheet.txt:2)
        Gets through at: the send from Ch 6 to Stream mix (scenes/Sermon.txt:15)
        Path: Talkback -> Ch 6 (pre-fader) -> Stream mix -> Laptop -> Stream
          the fader of Ch 6 is off, but Ch 6 feeds Stream mix from before that

A cable or send is *safe* if, with it alone closed, every output still hears each source that it hears
now and that the sheet says it must or may hear in that scene, and still by a dry path (see
[Effects](#effects)) if it has one now. For a source that is [away](#when-someone-is-away), the same has
to hold on its return. The point named for a leak is a safe one whenever its `Path` has one. Otherwise the
report says what closing it would cost:

        Gets through at: the cable from Main to Hall (cables.txt:8)
        Closing it also silences: Pastor in Hall, Choir in Hall

A voice that the sheet doesn't speak of isn't protected: closing the point may silence it with no
warning. Levels play no part, other than `off`. Close one point and then check again, since two
points that are each safe may not be safe together, and a leak may have another path.

A *new leak* is a source reaching an output that mustn't hear it and doesn't hear it now. It may be the
missing voice itself. A closed mute, fader or send is *risky* if opening it alone makes a new leak, and
opening a group's control acts on all of its members. A missing voice is explained along the dry path
with the fewest risky controls, and of those, the one with the fewest closed controls. All of them are
named, and if opening them together makes new leaks, the report lists exactly those:

        Stops at: the send from Ears to Main (scenes/Sermon.txt:6), which is off
        Opening this also leaks: Talkback in Hall, Talkback in Stream
        Blocked path: Pastor -> Ch 1 -> Ears -> Main -> Hall

If opening them together would open a loop that isn't open now, anywhere in the mixer, the entry has one
more line, just above `Blocked path`:

        Opening this also makes a loop

`trace` does the same for an output that must hear the source. For any other output, it shows the path
with the fewest closed controls, wet or dry, and gives no warning. The advice has three
limits:
- Loops, and controls that only leak together, don't change the choice of path. They get their warning,
  but another path might have needed none.
- Each entry's advice is judged alone. Following two entries may make a leak or a loop that neither warns
  of, so follow one and then check again.
- A group's mute or fader counts once, however many of its members are on the way. The counts are exact
  if a scene has up to 8 closed group mutes and faders, not counting groups in which no member is wired
  to another, by cables and sends that are open or closed. With more, the path may have more risky or
  closed controls than it needs. It still has no risky one if any path has none, opening its controls
  still brings the voice back, and the warnings are still exact.

If no cable or send could carry the voice, the entry names the two sides of the gap:

        Stops at: Ch 1, which feeds only Ears
        No cable or send leads from there to Main, which is fed by nothing

A source's *own channels* are the channels and buses that it's cabled to, directly or through sockets. If it
has exactly one, `Stops at` names that. Otherwise it names where the source's cables branch or run out. **These
are only the sides of a gap, and the sound may get further.** The files can't say where a missing cable or
send belonged, so look along the whole way between the two.

`patchcheck` exits with 0 if all is well, 1 if `check` found problems, 2 if a file or the command has a
mistake, and 3 if the report couldn't be written. It never changes a file.

A check of all scenes lists each subfolder of scenes/, and each file there that isn't a .txt file, as
`Not checked`, and then exits with 1. Hidden files, whose names begin with a dot, are ignored. A check
of one scene isn't affected by any of these, or by another scene that has no rules. But a subfolder whose
name ends in .txt is taken for a scene that can't be read, and stops every check.

## The folder
All of the files are plain UTF-8 text. Capitals and extra spaces don't matter, and a line that
begins with `#` is a comment.

**cables.txt** names everything, and says what is plugged into what. A socket is anything that only
passes sound on, such as one stage-box input, a splitter or an amplifier.

    mics: Pastor, Talkback
    sources: Keyboard
    sockets: Stage 1, Hall amp
    channels: Ch 1, Ch 2, Ch 3
    buses: Main, Ears
    outputs: Hall, Earpieces, Stream, Recorder

    Pastor -> Stage 1 -> Ch 1
    Keyboard -> Ch 2
    Talkback -> Ch 3
    Main -> Hall amp -> Hall
    Ears -> Earpieces
    Main, pre-fader -> Stream

**scenes/NAME.txt** is one saved scene, such as scenes/Sermon.txt. A level is in dB, or `off`. A
channel or bus is unmuted at 0 dB with no sends, and a send is post-fader at 0 dB, unless the file
says otherwise. So a send that is left out of the file isn't checked, and nor is a leak through it.

    [Ch 1]
    fader: -5
    muted: no
    send: Main
    send: Ears, pre-fader, -10

    [group: Band]
    members: Ch 2, Ch 3
    fader: off

Write one send to a line. In a send, a level of digits alone is a mistake unless it's zero, since
`send: Aux 1, 2` could mean two buses. For the level, write `+2` or `2 dB`.

A group here is a DCA or a mute group: its mute and fader act on each member. A subgroup that
carries sound is a bus. What silences a send or a cable depends on where it's tapped:

| Tap | A mute, its own or a group's | A fader, its own or a group's |
|-|-|-|
| `post-fader` | silences it | lowers it |
| `pre-fader` | silences it | has no effect |
| `pre-mute` | has no effect | has no effect |

**sheet.txt** says who must be heard where. Lines above the first heading are for every scene, and a
heading can list several scenes. `Too quiet below` is optional, and is compared with the sum of the
faders and sends on a wanted voice's dry path.

    Only Earpieces may hear: Talkback
    Too quiet below: -40

    [Sermon]
    Hall, Stream must hear: Pastor
    Recorder must not hear: Pastor
    Nobody may hear: Keyboard

A scene whose first line counts 0 must hear and 0 must not hear has a problem, which is listed first.
Its loops and doubled voices are still reported, and it can still be traced.

      NO RULES: the sheet doesn't say who must or must not be heard in this scene

## When someone is away
Add one line to sheet.txt, and take it out when they're back. Leave the other lines that name them.

    Away: Drums, Choir

Above the first heading it's for every scene, and under a heading it's for those scenes alone. It can
come before or after the lines that it affects. Several such lines add up, and naming a source again is
harmless. Any name but a source's, or no name, is a mistake.

A source that is away isn't a wanted voice. It isn't `MISSING`, `EFFECT ONLY` or `TOO QUIET`, and its
`must hear` rules aren't counted. A scene's first line ends with everyone who is away in it:

    Worship: ok (checked 2 must hear, 2 must not hear; away: Choir, Drums)

An empty microphone still picks up the room, so it can still be a `LEAK` or `DOUBLED`, and its `must not
hear` rules are counted. `trace` takes no notice of who is away. A scene whose only rules are to hear those
who are away has nothing to check, so it still has a problem:

      NO RULES: everyone who must be heard in this scene is away

The point named for a leak protects a source that is away twice: as the scene stands, and as on its
*return*, with every mute and fader that acts on its own channels opened. A group's control opens for all
of its members. A voice that is lost either way makes the point unsafe, and is listed once. **Other closed
controls, including sends that are off, stay closed.** So if you silence someone by turning off their send,
or by muting a bus further on, closing the point can cut off their return with no warning.

## Effects
A line such as this in cables.txt marks channels, buses or sockets as effects. Other lines have to name
them, above or below it. There can be several such lines, and reports list effects in their order.

    buses: Reverb, Delay
    effects: Reverb, Delay

A path is *wet* if it goes through an effect, and otherwise *dry*. Leaks and loops count every open
path, wet or dry, and so do risky controls and new leaks.

A source is `DOUBLED` only by its dry paths, so a voice can go both to Main and through Reverb to Main.
An effect that some source reaches is judged like a source, on the paths from it that go through no
further effect, as in `DOUBLED: Stream hears Reverb by more than one path`. Several paths into an effect
are fine.

A wanted voice needs a dry path. If only wet ones are open, the report shows a shortest, and then the
same advice as for a missing voice:

      EFFECT ONLY: Hall must hear Singer, but only gets it through an effect (sheet.txt:1)
        Path: Singer -> Ch 2 -> Reverb -> Main -> Hall
        Stops at: the send from Ch 2 to Main (scenes/Worship.txt:3), which is off
        Blocked path: Singer -> Ch 2 -> Main -> Hall

If every path that is wired is wet, the advice names both sides of the gap. Here only the own channels that
the source is cabled to by a dry path count, and the wet path may leave before the one that is named:

        Stops at: Ch 1, which feeds only Reverb
        Only effects lead from there to Main, which is fed by only Ch 2, Reverb

In a `trace`, an output with an open dry path is `heard`, and shows dry paths only. A last line, such as
`Also through: Reverb, Delay`, lists any effects that the source reaches and that reach that output. An
output with only wet paths open is `heard only through an effect`, and gets advice only if it must hear
the source.

**An insert isn't an effect.** The whole voice goes through a compressor or an equalizer, so write it as
a socket ahead of its channel, and don't mark it. Marked, it would leave the voice with no dry path.

    sockets: Compressor
    Pastor -> Compressor -> Ch 1

**A stereo instrument is two sources,** each with its own channel, and the sheet names both. One source
that went to both channels would be `DOUBLED`.

    sources: Keys left, Keys right
    Keys left -> Ch 2
    Keys right -> Ch 3

## Limits
- The files are taken as written. An empty or cut-off scene, a microphone with no cable and a group with
  no members aren't mistakes, so a scene can be `ok` only because something was left out of it.
- A mute cuts a pre-fader feed. If your mixer's doesn't, write that feed as `pre-mute`, or a leak
  through it will be hidden.
- `send: Aux 1, 0` is one send at 0 dB, even if there is a bus called `Aux 0` or `0`.
- Only `off` is silent. A private channel at -90 dB is still a leak, and a wanted voice at -90 dB counts
  as heard unless the sheet has a line such as `Too quiet below: -40`.
- Crossed loops are listed only until every cable and send of any loop is shown. Three buses that all
  feed each other make five loops, of which three are listed, so check again after breaking them.
- No mixer's own export is read. The files have to be typed.

## What's proved, and what's tested
These are proved for every run of `check` that finishes. A path is *open* if no mute, fader or send on
it silences it. A voice is *wanted* in an output that must hear it, unless its source is away.

**The folder and the sheet** (src/setups.stet, src/sheet_meaning.stet)
- Every .txt file in scenes/ that isn't hidden becomes a scene, which is read from that file and has
  all of the cables, and exactly the effects, that were read from cables.txt. No source or output is an
  effect.
- A scene's rules are exactly those above the first heading and under the headings that name it, with
  "may" giving way to "must" and "must not". Its limit is the strictest `Too quiet below` among them.
- The sources that are away in a scene are exactly those on the `Away:` lines above the first heading
  and under the headings that name it. Those lines change no rule.
- `Only X may hear` forbids every other output, and `Nobody may hear` forbids them all.
- Once a mistake is noticed in a file, or a file can't be read, the exit code is 2 and no report is
  printed.

**The report and the exit code** (src/main.stet, src/report_meaning.stet)
- Exit code 0 means that at least one scene was checked, and that each scene that was asked for is `ok`.
  If all scenes were asked for, it also means that everything in scenes/ that isn't hidden was read. Exit
  code 1 means that this isn't so. With either, each of those scenes' reports was printed whole.
- A scene is `ok` exactly when its report has no entry, and every entry is of a real problem.
- Each source that leaks, or is missing, effect only, doubled or too quiet, gets an entry for every output
  where that happens. So does a doubled effect.
- Each cable and send of any open loop is shown in some `LOOP`.
- A scene with no wanted voice and no "must not" rule gets `NO RULES` as its first entry. It says that
  everyone is away exactly when the scene has a `must hear` rule.
- A scene is `ok` only if every wanted voice has an open dry path.
- Marking effects hides no leak and no loop.
- A source that is away is never `MISSING`, `EFFECT ONLY` or `TOO QUIET`. It is a `LEAK` or `DOUBLED`
  exactly when it would be anyway, and every other source has the same problems as it would anyway.

**Each entry** (src/checks.stet, src/causes.stet, src/losses.stet, src/risks.stet, src/loops.stet)
- A source that has an open path to an output that mustn't hear it is always a `LEAK`, and nothing else
  is. The paths printed for it are unbroken and open.
- The point printed for a leak is on its `Path`, and is safe if any point on that path is. `Closing it
  also silences` lists exactly the voices that would lose their last open path, or their last dry one, to
  an output that must or may hear them. Both cover voices that are heard now, and those that are away and
  would be heard on their return. So closing the point never cuts off a return that isn't listed.
- A wanted voice is `MISSING` exactly when it has no open path, and `EFFECT ONLY` exactly when it has
  only wet ones, of which one is printed. For both, the `Blocked path` is dry and is wired from the source
  to the output, and the controls printed are exactly the closed ones on it. The sound gets to the channel
  or bus where the first one acts, and opening them all gives the voice an open dry path.
- Opening those controls makes exactly the new leaks that are listed with them, and none if there is no
  list. It makes a new loop exactly when the entry says so. Both hold for any number of groups. It may
  also double a voice, with no warning.
- `No cable or send leads` is printed only if the source isn't wired to the output at all, and `Only
  effects lead` only if it is, but always through an effect. The first place named is wired from the
  source, and the second to the output. With `Only effects lead`, both are by dry paths. If the source
  has exactly one own channel (by a dry path, with `Only effects lead`), that is the first place.
- A voice that isn't a leak is `DOUBLED` exactly when it has more than one open dry path, and two of them
  are printed. Going round a loop doesn't count as another path. The same holds for an effect that some
  source reaches, and no other effect is reported.
- Any other wanted voice is `TOO QUIET` exactly when the faders and sends on its dry path add up to less
  than the limit.
- Lowering a fader, or muting, never silences a cable or send that is tapped before it.

**Where the proofs stop.** These are only tested:
- Splitting a file into lines and names, matching a name to its place or its scene, reading a level
  (and refusing digits alone in a send), and turning cables.txt and each scene's own file into places,
  effects, cables, sends and settings. The proofs take these as they come.
- That every mistake is noticed, that a good folder is accepted, and reading the command line.
- The phrases for a name, a cable, a send, a control, a path, a gap and a list of voices. The proofs
  say which of them an entry holds, and not that it is spelled rightly or has the right line number.
- Which point is preferred when several or none are safe, which controls are risky, which blocked path
  has the fewest risky and closed controls, where a side of a gap is put when it isn't an only own
  channel, and that a path is a shortest one.
- The order of entries, of lost voices and of new leaks, that none is repeated, the counts and the names
  of those away in a scene's first line, what is printed between scenes, and the lines `Not checked`,
  `Splits into`, `And`, `Through`, `Turned down at` and `… from before that`. So are `trace`, including
  that it ignores who is away, and whether a leak's second path is shown.
- That a run finishes, and doesn't crash. Indexes, and a few of the program's own assumptions, are
  checked as it runs. If one failed, it would exit with 101.

Besides examples, thousands of made-up churches, with and without effects and sources that are away, are
checked and traced, and compared with a slow model that tries every path. The example is spoiled with
each stray letter, or a stray line, in every place.

The built program is run on 20 scenes of 128 channels and 48 buses, which takes under a second, with no
effects or with 16. With every voice missing, that can take far longer: the slowest case that was timed
by hand took 95 seconds (see REVIEWS.md). With 48 channels and 16 buses and every voice missing, 20
scenes take under a second, or up to three with 100 closed groups. The slowest case that was found at
that size takes seven: every microphone goes through a chain of all 64 channels and buses, which was
built so that every mix of 8 closed groups has to be tried. Looking for new loops is slowest where every
voice is missing, every bus has a send to every other, and one group mutes them all. There 20 scenes took
0.3 seconds with 48 channels and 16 buses, and up to 40 with 128 and 48.
