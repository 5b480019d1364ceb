# Sunday Sound Patch Check

`patchcheck` follows every microphone through a church's cables and saved mixer scenes. It reports
private channels that leak, voices that are missing or doubled, and loops, and names the point to fix.

Build it with `stet release -o out/patchcheck`, and try it on the folder example/:

    out/patchcheck check example                  # every scene
    out/patchcheck check example Worship          # one scene
    out/patchcheck trace example Sermon Keyboard  # where one source goes, and where it stops

The first of those begins:

    Sermon: 4 problems (checked 5 must hear, 2 must not hear)

      LEAK: Stream hears Talkback, but must not (sheet.txt:2)
        Gets through at: the send from Ch 6 to Stream mix (scenes/Sermon.txt:15)
        Path: Talkback -> Ch 6 (pre-fader) -> Stream mix -> Laptop -> Stream
          the fader of Ch 6 is off, but Ch 6 feeds Stream mix from before that

A cable or send is *safe* if, with it alone closed, every output still hears each source that it hears
now and that the sheet says it must or may hear in that scene. The point named for a leak is a safe
one whenever its `Path` has one. Otherwise the report says what closing it would cost:

        Gets through at: the cable from Main to Hall (cables.txt:8)
        Closing it also silences: Pastor in Hall, Choir in Hall

A voice that the sheet doesn't speak of isn't protected: closing the point may silence it with no
warning. Levels play no part, other than `off`. Close one point and then check again, since two
points that are each safe may not be safe together, and a leak may have another path.

`patchcheck` exits with 0 if all is well, 1 if `check` found problems, 2 if a file or the command has a
mistake, and 3 if the report couldn't be written. It never changes a file.

## The folder
All of the files are plain UTF-8 text. Capitals and extra spaces don't matter, and a line that
begins with `#` is a comment.

**cables.txt** names everything, and says what is plugged into what. A socket is anything that only
passes sound on, such as one stage-box input, a splitter or an amplifier.

    mics: Pastor, Talkback
    sources: Keyboard
    sockets: Stage 1, Hall amp
    channels: Ch 1, Ch 2, Ch 3
    buses: Main, Ears
    outputs: Hall, Earpieces, Stream, Recorder

    Pastor -> Stage 1 -> Ch 1
    Keyboard -> Ch 2
    Talkback -> Ch 3
    Main -> Hall amp -> Hall
    Ears -> Earpieces
    Main, pre-fader -> Stream

**scenes/NAME.txt** is one saved scene, such as scenes/Sermon.txt. A level is in dB, or `off`. A
channel or bus is unmuted at 0 dB with no sends, and a send is post-fader at 0 dB, unless the file
says otherwise.

    [Ch 1]
    fader: -5
    muted: no
    send: Main
    send: Ears, pre-fader, -10

    [group: Band]
    members: Ch 2, Ch 3
    fader: off

A group here is a DCA or a mute group: its mute and fader act on each member. A subgroup that
carries sound is a bus. What silences a send or a cable depends on where it's tapped:

| Tap | A mute, its own or a group's | A fader, its own or a group's |
|-|-|-|
| `post-fader` | silences it | lowers it |
| `pre-fader` | silences it | has no effect |
| `pre-mute` | has no effect | has no effect |

**sheet.txt** says who must be heard where. Lines above the first heading are for every scene, and a
heading can list several scenes. `Too quiet below` is optional, and is compared with the sum of the
faders and sends on a wanted voice's path.

    Only Earpieces may hear: Talkback
    Too quiet below: -40

    [Sermon]
    Hall, Stream must hear: Pastor
    Recorder must not hear: Pastor
    Nobody may hear: Keyboard

## What's proved, and what's tested
These are proved for every scene, once its files have been read:
- Lowering or muting a control never closes a path that is tapped before it.
- Every leak that is found breaks a rule of the sheet, and has an unbroken, open path from its source
  to its output. If such a path exists, the leak is found.
- The losses worked out for each cable and send are exactly the voices that are heard where they must
  or may be, and that have no open path there without it.
- The point chosen for a leak is on its path, and has no losses if any point on that path has none.
- A wanted voice is found missing exactly when it has no open path.
- A voice that is found doubled has two different open paths. One that is heard, and isn't found
  doubled or leaking, has a path with no way round any part of it.
- Every loop that is found is open and returns to its start, and each cable and send of any open
  loop is in one that is found.

The rest is only tested: reading the files, listing the sources and outputs to check, choosing the
point where a signal stops, choosing among a leak's points when several or none are safe, passing the
losses to that choice and printing them in order, adding up levels, that going round a loop isn't
counted as doubling, and the wording of the report. Besides examples, thousands of made-up churches
are compared with a slow model that tries every path. The built program is run on 20 scenes of 128
channels and 48 buses, which takes about a second. With leaks in every scene, it takes two or three.
