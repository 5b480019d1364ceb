# Reviews

## 2027-01-08, at abcab66
Two bugs were found. Neither gives a wrong all-clear.

### What was tried
- About 19,000 random folders with taps, groups, loops, effects and `Away:` lines, against a separate
  model that lists every path. Findings, counts, leak points, losses, advice, new leaks, loops, exit
  codes and each trace's verdicts all agreed.
- Yoruba names in both Unicode forms, names that look like keywords, odd scene names, CR LF, byte-order
  marks, UTF-16, hidden line breaks in comments, 37 spellings of a level, and malformed `Away:` lines.
- File names that aren't UTF-8, links, a pipe, subfolders, empty and cut-off scenes, and the folder
  given as `.`, `..` and a link.
- Up to 20 scenes of 128 channels and 48 buses, with crossed buses and every voice missing.

### Bug 1: a leak's point cuts off someone who is away and muted, with no warning
cables.txt:

    mics: Drums, Talkback
    channels: Ch 1, Ch 2
    buses: Band
    outputs: Earpieces, Stream
    Drums -> Ch 1
    Talkback -> Ch 2
    Band -> Earpieces
    Band -> Stream

sheet.txt:

    Stream must hear: Drums
    Only Earpieces may hear: Talkback
    Away: Drums

scenes/Worship.txt:

    [Ch 1]
    muted: yes
    send: Band
    [Ch 2]
    send: Band

**Right answer:** the leak's entry has `Closing it also silences: Drums in Stream`, or a warning like it.
README.md says of a source that is away, "The point named for a leak still protects it, ready for its
return", and muting his channel is just what the ticket says they do when the drummer is away. (README.md's
definition of *safe* covers only what is heard now, so it promises less than that sentence does.)

**What `check` did:** it gave no warning, which it does give with `muted: no`.

    LEAK: Stream hears Talkback, but must not (sheet.txt:2)
      Gets through at: the cable from Band to Stream (cables.txt:8)
      Path: Talkback -> Ch 2 -> Band -> Stream

With that cable taken out, the scene is `ok`. When the drummer is back and unmuted, he is `MISSING` from
the stream.

It also passes over a harmless point. Add a bus Ears, replace `Band -> Earpieces` with `Ears -> Earpieces`
and `Band -> Ears`, and give Ch 2 `send: Ears`. With `muted: no` it names the send from Ch 2 to Band, which
costs nobody. With `muted: yes` it names the drums' only cable to the stream.

### Bug 2 (minor): a subfolder whose name ends in .txt stops every check
Copy example/, add an empty folder scenes/old.txt, and run `check` on the copy, for all scenes or for
Worship alone.

**Right answer:** README.md says that "each subfolder of scenes/" is listed as `Not checked`, with exit
code 1, and that a check of one scene "isn't affected by any of these". So Worship alone exits with 0.

**What it did:** both print only `…/scenes/old.txt: it's a folder`, and exit with 2. A test in
src/mistakes.tests expects that refusal, so it may be README.md that is wrong.

### For the owner to decide
Each was seen, and is either documented or could fairly be wanted.
1. **An empty or cut-off scene can be `ok`.** Take bug 1's folder and empty Worship.txt: it exits with 0.
   Without the `Away:` line it would fail with `MISSING`. A scene that is cut off before a leaking send
   passes too. Should a scene with no settings be refused?
2. **Adding `Away:` can make a good scene fail.** With only `Stream must hear: Drums`, the scene is `ok`.
   Add `Away: Drums`, and it exits with 1 and says that "the sheet doesn't say who must or must not be
   heard", which isn't so. The ticket says that a scene never fails because someone who is away can't be
   heard. This is an open question in NOTES.md.
3. **Advice for a missing voice can make feedback, with no warning.** Ch 1 sends to Ears, Main sends to
   Ears, and the send from Ears to Main is off. The report says to open that send, and the next check finds
   `LOOP: Ears -> Main -> Ears`. Only new leaks are warned of.
4. **A leak's point can silence a voice that the sheet doesn't speak of.** If the pastor also goes through
   Band and has no rule, bug 1's cable is named with no word of him.
5. **Buses named by bare numbers can hide a leak.** With `buses: 1, 2`, the line `send: 1, 2` is read as
   one send to bus 1 at +2 dB. If both buses were meant, a leak through bus 2 gets an all-clear.
6. **Two defaults lean towards `ok`.** A mute is taken to cut a pre-fader send, which hides a leak on a
   mixer where it doesn't. A wanted voice at -90 dB is heard, unless the sheet has `Too quiet below`.
7. **A very large folder can take a minute and a half.** That was 20 scenes of 128 channels and 48 buses,
   with every bus muted, and every source wanted in 47 outputs and forbidden in one. It took 17 s, and 95 s
   when each bus also had a closed send to every other. With 48 channels and 16 buses it took 0.7 s, so a
   church is unlikely to notice.
