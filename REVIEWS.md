# Reviews

## 2027-01-08, at abcab66
Two bugs were found. Neither gives a wrong all-clear.

### What was tried
- About 19,000 random folders with taps, groups, loops, effects and `Away:` lines, against a separate
  model that lists every path. Findings, counts, leak points, losses, advice, new leaks, loops, exit
  codes and each trace's verdicts all agreed.
- Yoruba names in both Unicode forms, names that look like keywords, odd scene names, CR LF, byte-order
  marks, UTF-16, hidden line breaks in comments, 37 spellings of a level, and malformed `Away:` lines.
- File names that aren't UTF-8, links, a pipe, subfolders, empty and cut-off scenes, and the folder
  given as `.`, `..` and a link.
- Up to 20 scenes of 128 channels and 48 buses, with crossed buses and every voice missing.

### Bug 1: a leak's point cuts off someone who is away and muted, with no warning
cables.txt:

    mics: Drums, Talkback
    channels: Ch 1, Ch 2
    buses: Band
    outputs: Earpieces, Stream
    Drums -> Ch 1
    Talkback -> Ch 2
    Band -> Earpieces
    Band -> Stream

sheet.txt:

    Stream must hear: Drums
    Only Earpieces may hear: Talkback
    Away: Drums

scenes/Worship.txt:

    [Ch 1]
    muted: yes
    send: Band
    [Ch 2]
    send: Band

**Right answer:** the leak's entry has `Closing it also silences: Drums in Stream`, or a warning like it.
README.md says of a source that is away, "The point named for a leak still protects it, ready for its
return", and muting his channel is just what the ticket says they do when the drummer is away. (README.md's
definition of *safe* covers only what is heard now, so it promises less than that sentence does.)

**What `check` did:** it gave no warning, which it does give with `muted: no`.

    LEAK: Stream hears Talkback, but must not (sheet.txt:2)
      Gets through at: the cable from Band to Stream (cables.txt:8)
      Path: Talkback -> Ch 2 -> Band -> Stream

With that cable taken out, the scene is `ok`. When the drummer is back and unmuted, he is `MISSING` from
the stream.

It also passes over a harmless point. Add a bus Ears, replace `Band -> Earpieces` with `Ears -> Earpieces`
and `Band -> Ears`, and give Ch 2 `send: Ears`. With `muted: no` it names the send from Ch 2 to Band, which
costs nobody. With `muted: yes` it names the drums' only cable to the stream.

### Bug 2 (minor): a subfolder whose name ends in .txt stops every check
Copy example/, add an empty folder scenes/old.txt, and run `check` on the copy, for all scenes or for
Worship alone.

**Right answer:** README.md says that "each subfolder of scenes/" is listed as `Not checked`, with exit
code 1, and that a check of one scene "isn't affected by any of these". So Worship alone exits with 0.

**What it did:** both print only `…/scenes/old.txt: it's a folder`, and exit with 2. A test in
src/mistakes.tests expects that refusal, so it may be README.md that is wrong.

### For the owner to decide
Each was seen, and is either documented or could fairly be wanted.
1. **An empty or cut-off scene can be `ok`.** Take bug 1's folder and empty Worship.txt: it exits with 0.
   Without the `Away:` line it would fail with `MISSING`. A scene that is cut off before a leaking send
   passes too. Should a scene with no settings be refused?
2. **Adding `Away:` can make a good scene fail.** With only `Stream must hear: Drums`, the scene is `ok`.
   Add `Away: Drums`, and it exits with 1 and says that "the sheet doesn't say who must or must not be
   heard", which isn't so. The ticket says that a scene never fails because someone who is away can't be
   heard. This is an open question in NOTES.md.
3. **Advice for a missing voice can make feedback, with no warning.** Ch 1 sends to Ears, Main sends to
   Ears, and the send from Ears to Main is off. The report says to open that send, and the next check finds
   `LOOP: Ears -> Main -> Ears`. Only new leaks are warned of.
4. **A leak's point can silence a voice that the sheet doesn't speak of.** If the pastor also goes through
   Band and has no rule, bug 1's cable is named with no word of him.
5. **Buses named by bare numbers can hide a leak.** With `buses: 1, 2`, the line `send: 1, 2` is read as
   one send to bus 1 at +2 dB. If both buses were meant, a leak through bus 2 gets an all-clear.
6. **Two defaults lean towards `ok`.** A mute is taken to cut a pre-fader send, which hides a leak on a
   mixer where it doesn't. A wanted voice at -90 dB is heard, unless the sheet has `Too quiet below`.
7. **A very large folder can take a minute and a half.** That was 20 scenes of 128 channels and 48 buses,
   with every bus muted, and every source wanted in 47 outputs and forbidden in one. It took 17 s, and 95 s
   when each bus also had a closed send to every other. With 48 channels and 16 buses it took 0.7 s, so a
   church is unlikely to notice.

## 2027-01-08, at c7059ac
This review looked where the one above didn't. It found one more bug, which gives no wrong all-clear. The
code hasn't changed, so bugs 1 and 2 are still open, and the numbers here go on from those above.

### What was tried
- 10,000 random folders with real levels, against a separate model of lines that are only tested: `Turned
  down at`, `Splits into`, `… from before that`, `Also through`, second and shortest paths, line numbers
  and the order of findings. About 600 voices were exactly at the `Too quiet below` limit. All agreed.
- The same folders through the release build, and through the program as it was before `Away:` and, for
  those with no effects, before effects (rules 16 and 19). The reports were the same.
- Where each side of a gap is put, with splitters, subgroups and a cable missing after the mixer.
- Mistaken command lines, 15 odd folder names, a full or closed output, 36,000 Unicode characters in an
  output's name, and emoji and direction marks in comments.
- cables.txt and sheet.txt cut at every byte, each file's text twice, a copied scene, a folder inside
  another, a scene replaced during 500 checks, and the report written into scenes/.
- 20 scenes with thousands of leaks, loops, doubled or quiet voices, or a recording output for each
  channel. The slowest took 0.3 s with 48 channels and 16 buses, and 8 s with 128 and 48. A folder of
  1,500 scenes took 0.6 s.

### Bug 3: a missing voice "stops at" a splitter that it gets through
cables.txt:

    mics: Pastor
    sockets: Splitter, Stage 1
    channels: Ch 1
    buses: Main, Ears
    outputs: Hall, Earpieces, Recorder
    Pastor -> Splitter -> Stage 1 -> Ch 1
    Splitter -> Recorder
    Main -> Hall
    Ears -> Earpieces

sheet.txt is `Hall, Earpieces must hear: Pastor`, and scenes/Sermon.txt lacks only `send: Main`:

    [Ch 1]
    send: Ears

**Right answer:** `Stops at: Ch 1, which feeds only Ears`, as it says once the recorder's cable is taken
out. SPEC.md says that it "names the point where a wanted signal stops", and rule 4 in NOTES.md says "The
point that is named really stops it". The splitter stops nothing.

**What `check` and `trace` did:** they send the volunteer to the splitter, and the entry never names Ch 1.

    MISSING: Hall must hear Pastor, but doesn't (sheet.txt:1)
      Stops at: Splitter, which feeds only Stage 1, Recorder
      No cable or send leads from there to Main, which is fed by nothing

The next entry of that trace is `Earpieces: heard`, by `Pastor -> Splitter -> Stage 1 -> Ch 1 -> Ears ->
Earpieces`. A break further on is named too early as well. In example/, change `Main -> Hall amp -> Hall`
to `Main -> Hall amp`, and each voice in Worship stops at its own channel, as in `Stops at: Ch 2, which
feeds only Main, Ears, Stream mix`, though it gets to Hall amp. There the second line does point to Hall.

The finding and the exit code are right, and so is the proved part: both places are on their own side of
the gap. If that is all that the owner wants, then rule 4 and the words `Stops at` promise too much.

### For the owner to decide
Each was seen, and is either documented or could fairly be wanted. The first three can hide a leak.

8. **A copied scene loses its own rules, and is `ok`.** In example/, copy Worship.txt to `Worship (1).txt`
   and unmute Ch 1. The hall and the stream now hear the pastor in the vestry, and it says `Worship (1): ok
   (checked 0 must hear, 2 must not hear)`. One line at the top of the sheet is enough to prevent `NO
   RULES`. Should a scene that no heading names be pointed out, where the sheet has headings?
9. **A private microphone with no cable counts as checked.** Delete `Talkback -> Ch 6` from example/.
   Sermon's leak goes from the report, which still counts `2 must not hear`. A scene with no other problem
   is `ok`, unless some output must hear that microphone.
10. **A scene saved beside scenes/, and not in it, is never mentioned.** If no heading names it, a check of
    all scenes can exit with 0. Only files inside scenes/ get `Not checked`.
11. **`trace` doesn't mark a private source.** A leak reads `Stream: heard`, like any good path. Where it's
    rightly kept out, it reads `Stops at: the send from Ch 2 to Main …, which is off`, in the same words as
    advice for a missing voice, and opening that send makes a leak.
12. **Two entries' advice can make a leak that neither lists.** One says to open Ears to Main for the
    pastor, and the other to open Ch 2 to Ears for the talkback. With both open, the hall hears the
    talkback. README.md says to check again after each fix, but the report doesn't.
13. **A direction mark in a comment stops every check.** A phone number pasted from a phone's contacts can
    have these invisible marks round it. The message gives the line, and says to type it again.
